// Runs the built server on the largest group, sample and species list, and kills it partway. Then
// it loads the most groups that a survey may have, and adds the most species once each is counted.
// It has a volunteer with the largest counts leave, after respelling every species in them. Last,
// it opens the next season of a national map, and asks for its trend.
//
// This starts in an empty folder, with the program's path in PROGRAM and its address in URL.
import error
import exec
import json { Json }
import settings
import tasks
import time
import web

const group_sizes = [20_000, 20_000, 10_000]
const species_count = 1_000
const group_count = 5_000

data Login is Json { name: Text, password: Text }
data Window is Json { first: time.Date, last: time.Date }
data Survey is Json { name: Text, early: Window, late: Window, species: List<Text> }
data Square is Json { code: Text, latitude: F64, longitude: F64 }
data Group is Json { region: Text, habitat: Text, target: Int, squares: List<Square> }
data Visit is Json { outcome: Text, date: time.Date, counts: Map<Text, Int> }

const organizer = Login { name: "olga", password: "a long password" }
const everywhere = `{"latitude":52,"longitude":0,"range_km":20000}`

fn start() -> exec.Child {
  program = settings.program("PROGRAM") else panic("PROGRAM isn't set")
  options = exec.Start {
    output: :pipe,
    error: :inherit,
    overrides: exec.any_environment(),
    settings: [
      exec.EnvVar { name: "ORGANIZER_NAME", value: "olga" },
      exec.EnvVar { name: "ORGANIZER_PASSWORD", value: "a long password" },
    ],
  }

  :started(server) = exec.start(program, options) else panic("the server didn't start")
  if Exec.stream(server, :output)?.next() is none { panic("the server didn't start") }
  server
}

fn post(client: web.Client, path: Url, body: json.Whole) -> json.Tree {
  client.post_json<json.Tree>(path, body)
}

fn put(client: web.Client, path: Url, body: json.Whole) {
  _ = client.request(path, web.Request { method: "PUT", body: :bytes("application/json", body) })
}

fn signed_in(path: Url, login: Login) -> web.Client {
  url = settings.url("URL") else panic("URL isn't set")
  var client = web.Client { site: web.site(url) }
  client.auth =
    web.bearer_from_secret(post(client, path, json.encode(login)).at("token").text(), url)
  client
}

fn days_from(today: time.Date, days: Int) -> time.Date {
  today.plus_days(days) else panic("it's near today")
}

fn add_small_group(olga: web.Client, survey: Str, number: Int) -> u16? {
  squares: List<Square> = [Square { code: "{number}", latitude: 52.0, longitude: 0.0 }]
  body = json.encode(Group { region: "Region {number}", habitat: "farm", target: 1, squares })
  request = web.Request { method: "POST", body: :bytes("application/json", body) }
  olga.send("/surveys/{survey}/groups", request).status()
}

fn load_most_groups(olga: web.Client, survey: Str) {
  for number in 0..=group_count {
    expected: u16 = if number < group_count { 201 } else { 409 }
    if add_small_group(olga, survey, number) != expected { panic("the limit on groups is wrong") }
  }

  results = olga.get_json<json.Tree>("/surveys/{survey}/results")
  if results.at("map_squares").int() != group_count { panic("a group isn't in the results") }
}

// Each group's gap then names all but one of the species, which makes the longest report.
fn add_most_species(olga: web.Client, survey: Str, full: Survey) {
  put(olga, "/surveys/{survey}", json.encode(Survey { ..full, species: copy full.species[..1] }))
  visit = json.encode(Visit { outcome: "counted", date: full.early.last, counts: Map() })
  _ = tasks.map_index(group_count, max_tasks: 16, number => {
    put(olga, "/surveys/{survey}/squares/{number}/visits/early", visit)
  })

  put(olga, "/surveys/{survey}", json.encode(full))
  results = olga.request("/surveys/{survey}/results", web.Request { max_body: 1 << 30 })
  last_gap = `"species":` + json.encode(full.species[1..]) + `}]}`
  if not results.body.ends_with(last_gap) { panic("the added species aren't all named") }
}

fn first_offered(volunteer: web.Client, survey: Str) -> Text? {
  offer = post(volunteer, "/surveys/{survey}/offer", `{}`)
  offer.at("squares").item(0).at("square").at("code").opt_text()
}

fn respell_every_species(olga: web.Client, survey: Str, was: Survey) {
  before = olga.get_json<json.Tree>("/surveys/{survey}/results")
  species = was.species.map(name => name.upper_ascii())
  put(olga, "/surveys/{survey}", json.encode(Survey { ..was, species }))

  after = olga.get_json<json.Tree>("/surveys/{survey}/results")
  for at, name in species {
    figures = after.at("species").item(at)
    if figures.at("name").text() != name
        or figures.at("total").float() != before.at("species").item(at).at("total").float() {
      panic("a species didn't keep its birds under its new spelling")
    }
  }
}

// Together, this many squares with the largest counts are too much to free in one change.
const heavy_squares = 400

// Bo counts on every square but one, which is Ann's for the taking once he has left.
fn leave_with_largest_counts(olga: web.Client, ann: web.Client, today: time.Date, species: [Text]) {
  early = Window { first: days_from(today, -9), last: days_from(today, -1) }
  late = Window { first: today, last: days_from(today, 9) }
  survey = post(olga, "/surveys", json.encode(Survey { name: "Leaving", early, late, species }))
    .at("id")
    .text()
  squares =
    List.filled_by(heavy_squares + 1, i => Square { code: "{i}", latitude: 52.0, longitude: 0.0 })
  group = Group { region: "Fens", habitat: "farm", target: squares.size, squares }
  _ = post(olga, "/surveys/{survey}/groups", json.encode(group))

  bo = signed_in("/join", Login { name: "bo", password: "a third long password" })
  put(ann, "/surveys/{survey}/reach", everywhere)
  put(bo, "/surveys/{survey}/reach", everywhere)

  counts = Map.of(species, name => (name, 1_000_000))
  for done in 0..squares.size {
    code = first_offered(bo, survey) else panic("a square is still vacant")
    put(bo, "/surveys/{survey}/squares/{code}/claim", `{}`)
    if done == heavy_squares { break }
    for (period, date) in [("early", early.last), ("late", late.first)] {
      visit = Visit { outcome: "counted", date, counts: copy counts }
      put(bo, "/surveys/{survey}/squares/{code}/visits/{period}", json.encode(visit))
    }
  }

  respell_every_species(olga, survey, Survey { name: "Respelled", early, late, species })
  _ = bo.request("/me", web.Request { method: "DELETE" })
  for _ in 0..300 {
    if first_offered(ann, survey) is not none { return }
    _ = tasks.sleep(100ms)
  }

  panic("a volunteer who has left still holds a square")
}

fn date_in(year: Int, month: Int, day: Int) -> time.Date {
  time.Date.of(year, month, day) else panic("that's a date")
}

fn season_of(year: Int) -> Survey {
  Survey {
    name: "National",
    early: Window { first: date_in(year, 4, 1), last: date_in(year, 5, 15) },
    late: Window { first: date_in(year, 5, 16), last: date_in(year, 6, 30) },
    species: List.filled_by(50, i => "bird {i}"),
  }
}

// Returns the codes of the sample.
fn load_national_map(olga: web.Client, survey: Str) -> List<Text> {
  var sample = List<Text>()
  for number in 0..13 {
    squares =
      List.filled_by(20_000, i => Square { code: "{number}-{i}", latitude: 52.0, longitude: 0.0 })
    group = Group { region: "Region {number}", habitat: "farm", target: 300, squares }
    id = post(olga, "/surveys/{survey}/groups", json.encode(group)).at("id").text()
    page = olga.get_json<json.Tree>("/surveys/{survey}/groups/{id}/squares?limit=300")
    for item in page.at("items").items() { sample.push(item.at("square").at("code").text()) }
  }

  sample
}

fn count_everywhere(olga: web.Client, survey: Str, season: Survey, sample: [Text], birds: Int) {
  _ = tasks.map_index(sample.size, max_tasks: 16, at => {
    for (period, date) in [("early", season.early.first), ("late", season.late.first)] {
      visit = Visit {
        outcome: "counted",
        date,
        counts: Map.of(season.species, name => (Text(name), birds)),
      }

      put(olga, "/surveys/{survey}/squares/{sample[at]}/visits/{period}", json.encode(visit))
    }
  })
}

fn within_ten_seconds(request: fn() -> json.Tree fails error.Error) -> json.Tree {
  started = Clock.monotonic()
  reply = request()
  if Clock.monotonic() - started > 10s { panic("an answer took over 10 seconds") }
  reply
}

// Nobody can claim a square in a season that's over, so src/scenes/next_season.tests has the kept
// squares.
fn compare_national_seasons(olga: web.Client) {
  earlier = post(olga, "/surveys", json.encode(season_of(2020))).at("id").text()
  sample = load_national_map(olga, earlier)
  count_everywhere(olga, earlier, season_of(2020), sample, 4)

  body = json.encode(season_of(2021))
  later =
    within_ten_seconds(() => post(olga, "/surveys/{earlier}/next-season", body)).at("id").text()
  count_everywhere(olga, later, season_of(2021), sample, 5)

  trend = within_ten_seconds(() => olga.get_json<json.Tree>("/surveys/{later}/trend"))
  last = trend.at("species").item(49)
  if trend.at("map_squares_covered").int() != 260_000
      or last.at("change_percent").float() != 25.0
      or last.at("squares_found").int() != 3_900 {
    panic("the national trend is wrong")
  }
}

fn main() {
  var server = start()
  olga = signed_in("/login", organizer)
  ann = signed_in("/join", Login { name: "ann", password: "another long password" })

  today = time.date(Clock.now())
  early = Window { first: days_from(today, -9), last: today }
  late = Window { first: days_from(today, 1), last: days_from(today, 9) }
  species = List.filled_by(species_count, i => "bird {i.zero_pad(95)}")
  survey = post(olga, "/surveys", json.encode(Survey { name: "Largest", early, late, species }))
    .at("id")
    .text()

  for number, size in group_sizes {
    squares = List.filled_by(size, i => Square {
      code: "{number}{i.zero_pad(31)}",
      latitude: 52.0 + F64(i / 250) / 111.0,
      longitude: F64(i % 250) / 69.0,
    })

    group = Group { region: "Region {number}", habitat: "farm", target: size, squares }
    _ = post(olga, "/surveys/{survey}/groups", json.encode(group))
  }

  put(ann, "/surveys/{survey}/reach", everywhere)
  offer = post(ann, "/surveys/{survey}/offer", `{}`)
  code = offer.at("squares").item(0).at("square").at("code").text()

  _ = exec.stop(server, :kill, 0s)
  server = start()
  if post(ann, "/surveys/{survey}/offer", `{}`) != offer { panic("the offer was reshuffled") }

  put(ann, "/surveys/{survey}/squares/{code}/claim", `{}`)
  visit = Visit {
    outcome: "counted",
    date: today,
    counts: Map.of(species, name => (name, 1_000_000)),
  }

  put(ann, "/surveys/{survey}/squares/{code}/visits/early", json.encode(visit))

  results = olga.get_json<json.Tree>("/surveys/{survey}/results")
  if results.at("species").item(species_count - 1).at("total").float() != 2e10 {
    panic("the total is wrong")
  }

  var unclaimed = 0
  for gap in results.at("gaps").items() {
    if gap.at("kind").text() == "unclaimed" {
      unclaimed += gap.at("squares").decode<List<Text>>().size
    }
  }

  if unclaimed != group_sizes.sum() - 1 { panic("the unclaimed squares aren't all listed") }

  most_groups = Survey { name: "Most groups", early, late, species }
  another = post(olga, "/surveys", json.encode(most_groups)).at("id").text()
  load_most_groups(olga, another)
  add_most_species(olga, another, most_groups)
  leave_with_largest_counts(olga, ann, today, species)
  compare_national_seasons(olga)

  if exec.stop(server, :term, 10s) is not :exited(0) { panic("the server didn't stop cleanly") }
}
