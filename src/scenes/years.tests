// Steps for the scenes that run over several seasons. Each season's windows are 1 April to 15 May
// and 16 May to 30 June. A session doesn't last from one to the next, so people log in again.
import time
import server/scenarios { Reply, TestClient, move_clock }
import ./replies { path_of }
import ./steps { Days, add_group, add_survey, log_in }

pub const just_skylark = `["skylark"]`

pub fn season_of(year: Int, species: Str = `["skylark","coot"]`) -> Text {
  (
    `{"name":"YEAR","species":SPECIES,"early":{"first":"YEAR-04-01","last":"YEAR-05-15"},`
      + `"late":{"first":"YEAR-05-16","last":"YEAR-06-30"}}`
  )
    .replace("YEAR", "{year}")
    .replace("SPECIES", species)
}

// The first day of each of that season's windows.
pub fn days_of(year: Int) -> Days { Days { early: "{year}-04-01", late: "{year}-05-16" } }

// Sets the server's clock to a time in UTC, and logs Olga in.
pub fn olga_on(date: Str, time_of_day: Str = "12:00") -> TestClient {
  move_clock((time.parse("{date}T{time_of_day}:00Z") else panic("that's a time")) - Clock.now())
  log_in("olga")
}

pub fn open_next(organizer: TestClient, survey: Str, body: Str) -> Reply {
  organizer.post("{survey}/next-season", body)
}

pub fn id_of(survey: Str) -> Str { survey.trim_prefix("/surveys/") }

// Sets up 2026, with 30 farms and a target of 3, and 10 lakes and a target of 1. It's then 20 June.
// Returns Olga, the survey, and the farms and the lakes in their orders.
pub fn first_season() -> (TestClient, Text, List<Text>, List<Text>) {
  olga = olga_on("2026-06-20")
  survey = add_survey(olga, season_of(2026))
  farms = add_group(olga, survey, "farmland", size: 30, target: 3)
  (olga, survey, farms, add_group(olga, survey, "lake", size: 10, target: 1))
}

// Sets up 2026 with one group, of ten farms. It's then 20 June. Returns Olga, the survey, and the
// farms in their order.
pub fn ten_farms(species: Str, target: Int) -> (TestClient, Text, List<Text>) {
  olga = olga_on("2026-06-20")
  survey = add_survey(olga, season_of(2026, species))
  (olga, survey, add_group(olga, survey, "farmland", size: 10, target))
}

// Opens this year's season on its 20 June, and returns Olga and the new survey.
pub fn next_season(
  survey: Str,
  year: Int,
  species: Str = `["skylark","coot"]`,
) -> (TestClient, Text) {
  olga = olga_on("{year}-06-20")
  (olga, path_of(open_next(olga, survey, season_of(year, species))))
}
