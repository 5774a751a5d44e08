// A plain model of a line of seasons, written from README.md and NOTES.md. It shares no code with
// the server, and says exactly what each offer, status, report and trend should be.
import json { Json }
import random
import server/scenarios { TestClient, day, wait }
import ./main { with_server }
import ./scenes/replies { column, path_of }
import ./scenes/steps {
  add_survey, claim_square, confirm_request, drop_request, log_in, offer_to, report_count,
  report_missed, report_refusal, set_reach, sign_up, spring, spring_days, strike, waiting,
}
import ./scenes/years { id_of, olga_on, open_next }

// Every place is on one meridian, a whole number of steps north of the first. A step is just over
// 1 km, so a range of 3 km covers two steps each way.
type Spot = Int where 0 <= it <= 9

fn latitude_of(spot: Int) -> F64 { 52.0 + F64(spot) * 0.009 }

data Plot { region: Text, habitat: Text, first_spot: Spot, size: Int, target: Int }

const plots: List<Plot> = [
  Plot { region: "Fens", habitat: "farm", first_spot: 0, size: 10, target: 4 },
  Plot { region: "Fens", habitat: "lake", first_spot: 1, size: 3, target: 2 },
  Plot { region: "Dales", habitat: "farm", first_spot: 5, size: 5, target: 3 },
]

const names: List<Text> = ["ann", "bo", "cy"]
const species: List<Text> = ["skylark", "coot"]

// What a next season may open with, or a correction may change that list to.
const other_lists: List<List<Text>> = [
  ["coot", "skylark"],
  ["Skylark", "coot"],
  ["COOT", "Skylark"],
  ["skylark"],
  ["Coot"],
]

// A species' place in a count's `birds`, however it's spelled.
fn bird(name: Str) -> Int {
  species.find(name.lower_ascii()) else panic("there are only these")
}

fn is_listed(listed: [Text], place: Int) -> Bool { listed.any(name => bird(name) == place) }

const periods: List<Text> = ["early", "late"]

// `observer` is none for an organizer. `listed` is the season's list when the count was entered.
data Count { observer: Int?, birds: List<Int>, listed: List<Text> }

// This is none for a species that nobody could report.
fn Count.of(self, name: Str) -> Int? {
  if is_listed(@listed, bird(name)) { @birds[bird(name)] } else { none }
}

data Square {
  code: Text,
  plot: Int,
  rank: Int,
  spot: Int,
  is_drawn: Bool,
  holder: Int? = none,
  refused_in: Int? = none,           // the phase, or -1 for an earlier season
  counts: Map<Text, Count> = Map(),  // by period
  missed: Set<Text> = Set(),
  struck: Set<Text> = Set(),
  ever_struck: Set<Text> = Set(),
}

data Volunteer { home: Spot, range_km: Int, offer: List<Text>? = none }

// `phase` is 0 in the early window, 1 in the late one, and 2 after it. `requests` has the
// places in `squares` of those that wait for an organizer, oldest first. `past` has each
// earlier season's id, squares and species, first to last. A late window that `is_extended` goes
// on through phase 2.
data Model {
  squares: List<Square>,
  volunteers: List<Volunteer>,
  requests: List<Int> = [],
  phase: Int = 0,
  is_extended: Bool = false,
  listed: List<Text> = species,
  past: List<(Text, List<Square>, List<Text>)> = [],
}

fn Model.windows_ended(self) -> Int {
  if @is_extended { min(@phase, 1) } else { @phase }
}

fn Model.is_over(self) -> Bool { @windows_ended() == 2 }

fn Model.year(self) -> Int { 2027 + @past.size }

fn Model.open_next_season(edit self, ended: Str, listed: [Text]) {
  @past.push((Text(ended), copy @squares, copy @listed))
  @squares = @squares.map(it => {
    Square { code, plot, rank, spot, is_drawn, .. } = it
    is_kept = it.refused_in is none and it.counts.any((_, count) => count.observer == it.holder)
    holder = if is_kept { it.holder } else { none }
    Square { code, plot, rank, spot, is_drawn, holder, refused_in: it.refused_in.map(_ => -1) }
  })

  for edit volunteer in @volunteers { volunteer.offer = none }
  @requests = []
  @phase = 0
  @is_extended = false
  @listed = copy listed
}

fn Model.correct(edit self, listed: [Text], is_extended: Bool) -> Int {
  if @squares.any(it => it.counts.any((_, count) => has_unlisted(count.birds, listed))) {
    return 409
  }

  @listed = copy listed
  @is_extended = is_extended
  200
}

fn has_unlisted(birds: [Int], listed: [Text]) -> Bool {
  any place, number in birds { number > 0 and not is_listed(listed, place) }
}

fn Model.end_request(edit self, at: Int) { @requests.retain(it => it != at) }

fn Square.is_vacant(self) -> Bool {
  @is_drawn and @holder is none and @refused_in is none and not @counts.has("late")
}

fn Model.ask(edit self, who: Int) -> List<Text> {
  volunteer = copy @volunteers[who]
  var offer = (volunteer.offer else []).filter(code => @squares.any(it => {
    has_counted = it.counts.any((_, count) => count.observer == who)
    is_mine = it.holder == who and it.refused_in is none and not has_counted
    it.code == code and (it.is_vacant() or is_mine)
  }))

  vacant = @squares.filter(it => it.is_vacant())
  ranked = vacant.sorted_by(square => {
    need = F64(vacant.count(it => it.plot == square.plot)) / F64(plots[square.plot].target)
    (-need, square.rank, square.plot)
  })

  for square in ranked {
    is_near = (square.spot - volunteer.home).abs() < volunteer.range_km
    if is_near and offer.size < 3 { offer.push_unique(square.code) }
  }

  @volunteers[who].offer = offer
  offer
}

// Each of these takes a step on the square at `at`, and returns the status that it should get.
// `who` is none for an organizer.
fn Model.take_square(edit self, who: Int, at: Int) -> Int {
  if @is_over() { return 409 }
  edit square = @squares[at]
  if square.holder == who {
    return if square.refused_in is none { 200 } else { 409 }
  }

  if not (@volunteers[who].offer else []).has(square.code) { return 404 }
  if not square.is_vacant() { return 409 }
  square.holder = who
  200
}

fn Square.is_closed_to(self, who: Int?) -> Bool {
  not @is_drawn or (who is not none and @holder != who)
}

fn Model.give_back(edit self, who: Int?, at: Int) -> Int {
  if @squares[at].is_closed_to(who) { return 404 }
  @squares[at].holder = none
  @end_request(at)
  204
}

fn Model.refuse(edit self, who: Int?, at: Int) -> Int {
  square = copy @squares[at]
  if @is_over() { return 409 }
  if square.is_closed_to(who) { return 404 }
  if square.refused_in is not none or square.counts.has("late") { return 409 }
  if who is not none {
    if @requests.has(at) { return 409 }
    @requests.push(at)
    return 202
  }

  @end_request(at)
  @squares[at].refused_in = @phase
  if edit @squares.first_where(it => it.plot == square.plot and not it.is_drawn) is some(reserve) {
    reserve.is_drawn = true
  }

  201
}

fn Model.confirm(edit self, who: Int?, at: Int) -> Int {
  if who is not none { return 403 }
  if not @is_over() and not @requests.has(at) { return 404 }
  @refuse(none, at)
}

fn Model.drop(edit self, who: Int?, at: Int) -> Int {
  if @squares[at].is_closed_to(who) or not @requests.has(at) { return 404 }
  @end_request(at)
  204
}

// `birds` is none for a missed visit.
fn Model.visit(edit self, who: Int?, at: Int, period: Str, birds: List<Int>?) -> Int {
  edit square = @squares[at]
  is_late_count = period == "late" and birds is not none
  if is_late_count and @phase == 0 { return 400 }
  if birds is some(sent) and has_unlisted(sent, @listed) { return 400 }
  if square.is_closed_to(who) { return 404 }
  if square.refused_in == -1 { return 409 }
  if is_late_count and square.refused_in == 0 { return 409 }
  if birds is none and square.struck.has(period) { return 409 }

  var observer = square.holder
  if square.counts.get(period) is some(earlier) {
    if who is not none and earlier.observer != who { return 403 }
    if birds is none { return 409 }
    observer = earlier.observer
  }

  if who is not none and square.ever_struck.has(period) { return 409 }

  match birds {
    some(found) => square.counts[period] = Count { observer, birds: found, listed: @listed }
    none => _ = square.missed.add(period)
  }

  _ = square.struck.swap_remove(period)
  if is_late_count { @end_request(at) }
  200
}

// The visit is then a missed one, but for its gap.
fn Model.strike(edit self, who: Int?, at: Int, period: Str) -> Int {
  edit square = @squares[at]
  if who is not none { return 403 }
  if not square.is_drawn { return 404 }
  if square.counts.swap_remove(period) is none { return 409 }
  _ = square.missed.add(period)
  _ = square.struck.add(period)
  _ = square.ever_struck.add(period)
  200
}

data Figure is Json { name: Text, per_square: F64?, total: F64?, map_squares_covered: Int }

data Gap is Json {
  region: Text,
  habitat: Text,
  kind: Text,
  squares: List<Text>,
  species: List<Text>? = none,
}

data GroupRow is Json {
  region: Text,
  habitat: Text,
  map_squares: Int,
  target: Int,
  squares_counted: Int,
}

data Report is Json {
  map_squares: Int = 0,
  map_squares_covered: Int = 0,
  species: List<Figure> = [],
  groups: List<GroupRow> = [],
  gaps: List<Gap> = [],
}

const square_gaps: List<Text> = [
  "unclaimed", "early_missed", "late_missed", "early_struck", "late_struck", "early_awaited",
  "late_awaited", "access_problem",
]

fn Square.has_gap(self, kind: Str, phase: Int) -> Bool {
  if not @is_drawn { return false }
  for period in @struck {
    if kind.starts_with(period) { return kind == "{period}_struck" }
  }

  if @refused_in is not none { return kind == "access_problem" }
  if @is_vacant() {
    has_report = not @counts.is_empty() or not @missed.is_empty()
    if not has_report or not kind.ends_with("missed") { return kind == "unclaimed" }
  }

  for last_phase, period in periods {
    why = if @missed.has(period) or phase > last_phase { "missed" } else { "awaited" }
    if not @counts.has(period) and kind == "{period}_{why}" { return true }
  }

  false
}

fn average(numbers: [F64]) -> F64 { numbers.sum() / F64(numbers.size) }

fn Model.report(self, scope: [Int]) -> Report {
  var expected = Report {}, totals = @listed.map(_ => 0.0), areas = @listed.map(_ => 0)
  for plot in scope {
    Plot { region, habitat, size, target, .. } = plots[plot]
    squares = @squares.filter(it => it.plot == plot)
    counted = squares.filter(it => not it.counts.is_empty())
    expected.map_squares += size
    expected.groups.push(GroupRow {
      region,
      habitat,
      map_squares: size,
      target,
      squares_counted: counted.size,
    })

    if counted.is_empty() {
      expected.gaps.push(Gap { region, habitat, kind: "no_counts", squares: [] })
    } else {
      expected.map_squares_covered += size
    }

    for i, name in @listed {
      visits = counted.map(it => it.counts.values().filter_map(count => F64(try count.of(name))))
      means = visits.filter(it => not it.is_empty()).map(it => average(it))
      if means.is_empty() { continue }
      totals[i] += F64(size) * average(means)
      areas[i] += size
    }

    if squares.count(it => it.refused_in is none) < target {
      expected.gaps.push(Gap { region, habitat, kind: "no_reserves", squares: [] })
    }

    for kind in square_gaps {
      codes = squares.filter(it => it.has_gap(kind, @windows_ended())).map(it => it.code)
      if not codes.is_empty() {
        expected.gaps.push(Gap { region, habitat, kind, squares: codes })
      }
    }

    lacking = counted.map(it => {
      (it.code, @listed.filter(name => it.counts.any((_, count) => count.of(name) is none)))
    })

    expected.gaps.append(@unlisted_gap(plot, lacking))
  }

  for i, name in @listed {
    total = if areas[i] > 0 { some(totals[i]) } else { none }
    per_square = total.map(it => it / F64(areas[i]))
    expected.species.push(Figure { name, per_square, total, map_squares_covered: areas[i] })
  }

  expected
}

// `lacking` has squares' codes, each with the species for which a visit there is left out.
fn Model.unlisted_gap(self, plot: Int, lacking: [(Text, List<Text>)]) -> List<Gap> {
  squares = lacking.filter(it => not it.1.is_empty()).map(it => it.0)
  if squares.is_empty() { return [] }
  Plot { region, habitat, .. } = plots[plot]
  left_out = @listed.filter(name => lacking.any(it => it.1.has(name)))
  [Gap { region, habitat, kind: "species_unlisted", squares, species: left_out }]
}

// Each group's share is rounded to four places, so it can be out by half of the last.
fn is_close(got: F64?, wanted: F64?, groups: Int) -> Bool {
  match (got, wanted) {
    (some(a), some(b)) => (a - b).abs() <= 0.00005 * F64(groups) + 1e-9
    (a, b) => a == b
  }
}

// Each way to narrow the report, with the plots that it keeps.
const scopes: List<(Text, List<Int>)> = [
  ("", [0, 1, 2]),
  ("?region=fens", [0, 1]),
  ("?habitat=FARM", [0, 2]),
  ("?region=Dales&habitat=farm", [2]),
]

fn Model.expect_report(self, olga: TestClient, survey: Str, query: Str, scope: [Int]) {
  got = json.decode<Report>(olga.get("{survey}/results{query}").body)
  wanted = @report(scope)
  expect Report { ..got, species: [] } == Report { ..wanted, species: [] }
  expect got.species.map(it => it.name) == @listed
  for i, figure in wanted.species {
    expect is_close(got.species[i].total, figure.total, scope.size)
    expect is_close(got.species[i].per_square, figure.per_square, min(scope.size, 2))
    expect got.species[i].map_squares_covered == figure.map_squares_covered
  }
}

data Shift is Json {
  name: Text,
  before: F64? = none,
  after: F64? = none,
  change_percent: F64? = none,
  squares_found: Int? = none,
  map_squares_covered: Int,
}

data Pairing is Json { region: Text, habitat: Text, map_squares: Int, squares_paired: Int }

data Trend is Json {
  since: Text,
  map_squares: Int = 0,
  map_squares_covered: Int = 0,
  species: List<Shift> = [],
  groups: List<Pairing> = [],
  gaps: List<Gap> = [],
}

// A square's pairs, each as its counts before and after.
fn pairs_of(was: Square, now: Square) -> List<(Count, Count)> {
  periods.filter_map(period => (try was.counts.get(period), try now.counts.get(period)))
}

// The birds before and after, in each pair whose counts both cover this species.
fn birds_in(pairs: [(Count, Count)], name: Str) -> List<(Int, Int)> {
  pairs.filter_map(it => (try it.0.of(name), try it.1.of(name)))
}

fn Model.trend(self, since: Str, earlier: [Square], listed_then: [Text], scope: [Int]) -> Trend {
  var expected = Trend { since }
  var before = @listed.map(_ => 0.0), after = @listed.map(_ => 0.0)
  var found = @listed.map(_ => 0), areas = @listed.map(_ => 0)
  in_both = @listed.filter(name => is_listed(listed_then, bird(name)))
  for plot in scope {
    Plot { region, habitat, size, .. } = plots[plot]
    var paired = List<(Text, List<(Count, Count)>)>(), unpaired = List<Text>()
    for at, now in @squares {
      if now.plot != plot or (now.counts.is_empty() and earlier[at].counts.is_empty()) { continue }
      pairs = pairs_of(earlier[at], now)
      if pairs.is_empty() { unpaired.push(now.code) } else { paired.push((now.code, pairs)) }
    }

    expected.map_squares += size
    expected.groups.push(Pairing {
      region,
      habitat,
      map_squares: size,
      squares_paired: paired.size,
    })

    if paired.is_empty() {
      expected.gaps.push(Gap { region, habitat, kind: "no_pairs", squares: [] })
    } else {
      expected.map_squares_covered += size
    }

    for i, name in @listed {
      birds = paired.map(it => birds_in(it.1, name)).filter(pairs => not pairs.is_empty())
      if birds.is_empty() or not in_both.has(name) { continue }
      before[i] += F64(size) * average(birds.map(pairs => average(pairs.map(it => F64(it.0)))))
      after[i] += F64(size) * average(birds.map(pairs => average(pairs.map(it => F64(it.1)))))
      found[i] += birds.count(pairs => pairs.any(it => it.0 + it.1 > 0))
      areas[i] += size
    }

    if not unpaired.is_empty() {
      expected.gaps.push(Gap { region, habitat, kind: "unpaired", squares: unpaired })
    }

    lacking = paired.map(((code, pairs)) => {
      (code, in_both.filter(name => birds_in(pairs, name).size < pairs.size))
    })

    expected.gaps.append(@unlisted_gap(plot, lacking))
  }

  for i, name in @listed {
    var shift = Shift { name, map_squares_covered: areas[i] }
    if areas[i] > 0 {
      area = F64(areas[i])
      shift = Shift {
        ..shift,
        before: before[i] / area,
        after: after[i] / area,
        squares_found: found[i],
      }
    }

    if before[i] > 0.0 {
      shift.change_percent = 100.0 * (after[i] - before[i]) / before[i]
    }

    expected.species.push(shift)
  }

  expected
}

// Checks the trend since each earlier season.
fn Model.expect_trends(self, olga: TestClient, survey: Str, query: Str, scope: [Int]) {
  for (since, earlier, listed_then) in @past {
    got = json.decode<Trend>(olga.get("{survey}/trend?since={since}{query.replace("?", "&")}").body)
    wanted = @trend(since, earlier, listed_then, scope)
    expect Trend { ..got, species: [] } == Trend { ..wanted, species: [] }
    expect got.species.map(it => it.name) == @listed
    for i, shift in wanted.species {
      Shift { before, after, change_percent, squares_found, .. } = got.species[i]
      expect is_close(before, shift.before, 1) and is_close(after, shift.after, 1)
      expect squares_found == shift.squares_found
      expect got.species[i].map_squares_covered == shift.map_squares_covered

      // A percentage has one place, where the others have four.
      expect is_close(
        change_percent.map(it => it / 1e3),
        shift.change_percent.map(it => it / 1e3),
        1,
      )
    }
  }
}

fn load_plots(olga: TestClient, survey: Str) -> List<Square> {
  var squares = List<Square>()
  for plot, Plot { region, habitat, first_spot, size, target } in plots {
    spots = Map.of(List.filled_by(size, i => first_spot + i), spot => ("p{plot}-{spot}", spot))
    listed = spots.map((code, spot) => {
      json.object()
        .put("code", code)
        .put("latitude", latitude_of(spot))
        .put("longitude", 0)
        .finish()
    })

    head = "\"region\":\"{region}\",\"habitat\":\"{habitat}\",\"target\":{target}"
    id = olga.post("{survey}/groups", "\{{head},\"squares\":[{listed.join(",")}]}").text_at("id")
    for rank, code in column(olga.get("{survey}/groups/{id}/squares"), "items", "square.code") {
      spot = spots.get(code) else panic("it was loaded")
      squares.push(Square { code, plot, rank, spot, is_drawn: rank < target })
    }
  }

  squares
}

type Move =
  | ask
  | take_square
  | give_back
  | refusal
  | confirmation
  | drop
  | miss
  | count
  | strike
  | widen
  | move_house
  | withdrawal
  | correction
  | next_phase
  | next_season

type Who = Int where 0 <= it <= 2
type Pick = Int where 0 <= it <= 17

// So that most steps get somewhere, `who` acts on a square that suits the move, and tries to claim
// it first, and an organizer's move is made by an organizer. A `wild` step has none of that help.
data Step {
  move: Move,
  who: Who,
  by_organizer: Bool,
  is_wild: Bool,
  square: Pick,
  is_late: Bool,
  numbers: (Spot, Spot),
}

// Generated lists are mostly short, and end the season early. This one has time to use up reserves.
fn long_season(seed: u64) -> List<Step> {
  random_steps(seed, 120, [(50, :next_phase), (110, :next_phase)])
}

fn three_seasons(seed: u64) -> List<Step> {
  turns: List<(Int, Move)> = [0, 60, 120].flat_map(start => {
    [(start + 10, Move.next_phase), (start + 56, Move.next_phase), (start + 59, Move.next_season)]
  })

  random_steps(seed, 179, turns)
}

// Time only moves on at the steps that `turns` names.
fn random_steps(seed: u64, size: Int, turns: [(Int, Move)]) -> List<Step> {
  var rng = random.new(seed)
  moves = Move.all.filter(it => it is not :next_phase | :next_season)[..] + [
    :ask,
    :ask,
    :ask,
    :count,
    :count,
    :count,
    :strike,
    :refusal,
    :refusal,
    :confirmation,
    :confirmation,
  ]
  List.filled_by(size, at => Step {
    move: turns.first_where(it => it.0 == at)?.1 else moves[rng.below(moves.size)],
    who: rng.below(3),
    by_organizer: rng.chance(0.2),
    is_wild: rng.chance(0.2),
    square: rng.below(18),
    is_late: rng.chance(0.5),
    numbers: (rng.below(10), rng.below(10)),
  })
}

// Takes the steps on both the server and the model, and compares their reports after each one.
fn play(steps: [Step]) {
  var olga = log_in("olga")
  var survey = add_survey(olga), clients = names.map(name => sign_up(name))
  volunteers = [(0, 4), (8, 3), (4, 9)].map(((home, range_km)) => Volunteer { home, range_km })
  var model = Model { squares: load_plots(olga, survey), volunteers }
  model.begin_season(clients, survey)

  for number, step in steps {
    if step.move is :next_season and model.phase == 2 {
      model.open_next_season(id_of(survey), step.species())
      olga = olga_on("{model.year()}-03-01")
      opened = open_next(olga, survey, spring_of(model.year(), step.species()))
      survey = path_of(opened)
      clients = names.map(name => log_in(name))
      model.begin_season(clients, survey)
    } else {
      model.take_step(step, olga, clients[step.who], survey)
    }

    (query, scope) = scopes[number % scopes.size]
    model.expect_report(olga, survey, query, scope)
    model.expect_trends(olga, survey, query, scope)
  }

  for (query, scope) in scopes { model.expect_report(olga, survey, query, scope) }
}

fn Step.species(self) -> List<Text> { other_lists[@square % other_lists.size] }

fn spring_of(year: Int, listed: [Text] = species) -> Text {
  spring.replace("2027", "{year}").replace(json.encode(species), json.encode(listed))
}

fn Model.begin_season(edit self, clients: [TestClient], survey: Str) {
  for who, client in clients {
    expect column(client.get("{survey}/claims"), "items", "square.code")
      == @squares.filter(it => it.holder == who).map(it => it.code)
    _ = set_reach(client, survey, @volunteers[who].range_km, latitude_of(@volunteers[who].home))
    expect offer_to(client, survey) == @ask(who)
  }
}

fn Model.take_step(edit self, step: Step, olga: TestClient, client: TestClient, survey: Str) {
  who = step.who
  volunteer = copy @volunteers[who]
  match step.move {
    :ask => if @is_over() {
      expect client.post("{survey}/offer", "").status() == 409
    } else {
      offer = @ask(who)
      for _ in 0..2 { expect offer_to(client, survey) == offer }
    }
    :widen | :move_house => {
      home = if step.move is :widen { volunteer.home } else { step.numbers.0 }
      range_km = step.numbers.1 + 1
      is_fine =
        volunteer.offer is none or (home == volunteer.home and range_km >= volunteer.range_km)
      expect set_reach(client, survey, range_km, latitude_of(home)).status()
        == if is_fine { 200 } else { 409 }
      if is_fine { @volunteers[who] = Volunteer { ..volunteer, home, range_km } }
    }
    :withdrawal => {
      expect olga.delete("{survey}/offers/{names[who]}").status()
        == if volunteer.offer is none { 404 } else { 204 }
      @volunteers[who].offer = none
    }
    :correction => {
      listed = step.species()
      body =
        spring_of(@year(), listed).replace("03-08", if step.is_late { "03-31" } else { "03-08" })
      expect client.put(survey, body).status() == 403
      for (id, _, _) in @past { expect olga.put("/surveys/{id}", body).status() == 409 }
      expect olga.put(survey, body).status() == @correct(listed, step.is_late)
    }
    :next_phase => if @phase < 2 {
      wait(5 * day)
      @phase += 1
    }
    :next_season => expect open_next(olga, survey, spring_of(@year() + 1)).status() == 409
    :take_square | :give_back | :refusal | :confirmation | :drop | :miss | :count | :strike =>
      @act_on_square(step, olga, client, survey)
  }
}

fn Model.squares_for(self, step: Step) -> List<Square> {
  if step.is_wild { return copy @squares }
  if step.move is :confirmation | :drop { return @requests.map(at => @squares[at]) }
  if step.move is :strike {
    return @squares.filter(it => it.counts.has(periods[Int(step.is_late)]))
  }

  offer = copy @volunteers[step.who].offer else []
  @squares.filter(it => it.holder == step.who or offer.has(it.code))
}

fn Model.act_on_square(edit self, step: Step, olga: TestClient, client: TestClient, survey: Str) {
  known = @squares_for(step)
  if known.is_empty() { return }
  code = known[step.square % known.size].code
  at = @squares.find_where(it => it.code == code) else panic("it's in the list")
  if step.move is :take_square or not step.is_wild {
    expect claim_square(client, survey, code).status() == @take_square(step.who, at)
  }

  by_organizer = step.by_organizer or (step.move is :confirmation | :strike and not step.is_wild)
  sender = if by_organizer { olga } else { client }
  who = if by_organizer { none } else { some(step.who) }
  period = periods[Int(step.is_late)]
  if step.move is :give_back {
    expect sender.delete("{survey}/squares/{code}/claim").status() == @give_back(who, at)
  } else if step.move is :refusal | :confirmation {
    next = @squares.first_where(it => it.plot == @squares[at].plot and not it.is_drawn)?.code
    (reply, status) = if step.move is :refusal {
      (report_refusal(sender, survey, code), @refuse(who, at))
    } else {
      (confirm_request(sender, survey, code), @confirm(who, at))
    }

    expect reply.status() == status
    if reply.status() == 201 {
      expect json.parse(reply.body).at("replacement").opt_text() == next
    }
  } else if step.move is :drop {
    expect drop_request(sender, survey, code).status() == @drop(who, at)
  } else if step.move is :miss {
    expect report_missed(sender, survey, code, period).status() == @visit(who, at, period, none)
  } else if step.move is :strike {
    expect strike(sender, survey, code, period).status() == @strike(who, at, period)
  } else if step.move is :count {
    // Half of the numbers stand for a species that wasn't found, which is left out of the report.
    var birds = [step.numbers.0, step.numbers.1].map(n => if n % 2 == 0 { 0 } else { n })
    var counts = Map<Text, Int>()
    for i, name in species {
      spelling = @listed.first_where(it => bird(it) == i)
      if spelling is none and not step.is_wild { birds[i] = 0 }
      if birds[i] > 0 { counts[spelling else name] = birds[i] }
    }

    expect report_count(sender, survey, code, period, json.encode(counts), spring_days(@year()))
        .status()
      == @visit(who, at, period, birds)
  }

  expect waiting(olga, survey) == @requests.map(it => @squares[it].code)
}

type Season = List<Step> where it.size <= 40

test "offers and results agree with a plain model of the season" (steps: Season) with scenarios {
  set_time_limit(5m)
  with_server(() => play(steps))
}

test "offers and results agree with the model through a long season" (seed: u64) with scenarios {
  set_time_limit(5m)
  with_server(() => play(long_season(seed)))
}

test "offers, results and trends agree with the model through three seasons" (seed: u64)
    with scenarios {
  set_time_limit(5m)
  with_server(() => play(three_seasons(seed)))
}
