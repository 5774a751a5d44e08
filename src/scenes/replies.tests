// Ways to read what the server sends, which the scenes share.
import json { Json }
import server/scenarios { Reply, TestClient }

// Returns one field of each item of a reply's list.
pub fn column(reply: Reply, list: Str, field: Str) -> List<Text> {
  List.filled_by(reply.int_at("{list}.size"), i => reply.text_at("{list}.{i}.{field}"))
}

// The path of the survey that a reply shows.
pub fn path_of(reply: Reply) -> Text { "/surveys/{reply.text_at("id")}" }

// Each species' name and these fields, as in "coot 2.0000 20.0000 10".
fn figures(reply: Reply, fields: [Str]) -> List<Text> {
  List.filled_by(reply.int_at("species.size"), at => {
    values = fields.map(it => reply.json_at("species.{at}.{it}"))
    "{reply.text_at("species.{at}.name")} {values.join(" ")}"
  })
}

pub fn report_figures(organizer: TestClient, survey: Str) -> List<Text> {
  figures(organizer.get("{survey}/results"), ["per_square", "total", "map_squares_covered"])
}

pub fn trend_figures(organizer: TestClient, survey: Str, query: Str = "") -> List<Text> {
  fields = ["before", "after", "change_percent", "squares_found", "map_squares_covered"]
  figures(organizer.get("{survey}/trend{query}"), fields)
}

pub data Gap is Json { habitat: Text, kind: Text, squares: List<Text>, species: List<Text>? = none }

pub fn gaps_in(reply: Reply) -> List<Gap> { json.decode<List<Gap>>(reply.json_at("gaps")) }

// Each gap as its kind and its squares, as in "unclaimed: farm-1 farm-2".
pub fn gap_lines(reply: Reply) -> List<Text> {
  gaps_in(reply).map(gap => "{gap.kind}: {gap.squares.join(" ")}")
}

// The kinds of gap that list this square.
pub fn gap_kinds_at(reply: Reply, code: Str) -> List<Text> {
  gaps_in(reply).filter(gap => gap.squares.has(code)).map(gap => gap.kind)
}
