// The stored data. Every change to it has to pass the rules in rules/, which has a file for each
// subject.
part sample, next_season, correction, offering, offering_spec, privacy
part rules/surveys, rules/groups, rules/seasons, rules/offers, rules/claims, rules/visits
part rules/replacements

import error
import unicode
import server/http { SignedIn }
import server/private_rows { Private }
import server/saved_state { Tx }
import server/store { InMemory, Index, Table }
import ./access { organizer_role }
import ./fieldwork { AccessProblem, AccessRequest, Actor, Fieldwork }
import ./group { Group, GroupKey, Square, SquareId }
import ./offer { Candidate, offer_size }
import ./reach { Reach }
import ./survey { ListId, Period, SpeciesList, Survey, has_ended }
import ./visit { Visit }

pub type State {
  pub surveys: Table<Text, Survey> = Table(),

  // The lists of species that corrections have replaced, which say what older counts cover.
  pub earlier_lists: Table<ListId, SpeciesList> = Table(),

  // The id of the season before, under the id of each survey that has one.
  follows: Table<Text, Text, InMemory, FollowsIndexes> = Table(),

  // The map. Later seasons share a group's squares, so those are found through `order_key`.
  pub groups: Table<GroupKey, Group, InMemory, GroupIndexes> = Table(),
  pub squares: Table<SquareId, Square, InMemory, SquareIndexes> = Table(),

  // A sample square has a row once something has happened on it.
  pub fieldwork: FieldworkTable = Table(),

  // Both of these tell where a volunteer lives, so routes only get at them through offering.stet's
  // functions, which privacy.stet has a proof about.
  reaches: Table<VolunteerKey, Private<Reach>> = Table(),
  offers: Table<VolunteerKey, List<SquareId>> = Table(),
}

pub State is store.Tables

// Identifies a volunteer in one survey, by their id and the survey's.
type VolunteerKey = (Text, Text)

pub data FollowsIndexes { earlier: Index<Text> }

pub FollowsIndexes is store.Indexes<Text, Text> {
  fn add_keys(edit self, _id: Text, earlier: Text) { @earlier.add_unique(earlier) }
}

// `names` is by survey, region and habitat.
pub data GroupIndexes { names: Index<(Text, Text, Text)> }

pub GroupIndexes is store.Indexes<GroupKey, Group> {
  fn add_keys(edit self, id: GroupKey, group: Group) {
    @names.add_unique((id.0, unicode.name_key(group.region), unicode.name_key(group.habitat)))
  }
}

// `code` is by survey and the square's code, in lower case.
pub data SquareIndexes { code: Index<(Text, Text)> }

pub SquareIndexes is store.Indexes<SquareId, Square> {
  fn add_keys(edit self, id: SquareId, square: Square) {
    @code.add_unique((id.0, square.code.lower_ascii()))
  }
}

pub type FieldworkTable = Table<SquareId, Fieldwork, InMemory, FieldworkIndexes>

pub data FieldworkIndexes {
  holder: Index<Text>,
  problem_in: Index<GroupKey>,
  request: Index<(Text, Text)>,  // by survey and the request's id
}

pub FieldworkIndexes is store.Indexes<SquareId, Fieldwork> {
  fn add_keys(edit self, id: SquareId, work: Fieldwork) {
    // The size of the sample comes from this index, so nothing else may put a square in it.
    claim every key: GroupKey {
      @problem_in.has(key)
        == ((old @problem_in).has(key) or (work.problem is not none and key == (id.0, id.1)))
    }

    if work.holder is some(member) { @holder.add(member) }
    if work.problem is not none { @problem_in.add((id.0, id.1)) }
    if work.request is some(request) { @request.add((id.0, request.id)) }
  }
}

pub const database = saved_state.Database<State>.new()

pub fn State.survey(self, id: Str) -> Survey { error.found(@surveys.get(id)) }

pub fn State.fieldwork_at(self, id: SquareId) -> Fieldwork { @fieldwork.get(id) else Fieldwork {} }

// The key that a group's squares are stored under, which is its key in the season that loaded it.
pub fn State.order_key(self, key: GroupKey) -> GroupKey {
  claim result == (@groups.row(key)?.loaded_in else key.0, key.1)

  (@groups.read(key, group => group.loaded_in else key.0) else key.0, key.1)
}

pub spec fn State.square_at(self, id: SquareId) -> Square? {
  @squares.row((@groups.row((id.0, id.1))?.loaded_in else id.0, id.1, id.2))
}

fn State.find_square(self, id: SquareId) -> Square? {
  claim identical(result, @square_at(id))

  (survey, group) = @order_key((id.0, id.1))
  @squares.get((survey, group, id.2))
}

pub fn State.square(self, id: SquareId) -> Square {
  @find_square(id) else panic("a square is never removed")
}

pub fn State.group_of(self, id: SquareId) -> Group {
  @groups.get((id.0, id.1)) else panic("a square's group is never removed")
}

// Stores a group with its squares in the order given.
pub fn State.add_group(edit self, survey: Str, id: Str, group: Group, order: [Square]) {
  require order.size == group.size and group.loaded_in is none
  claim if succeeds {
    every rank, square in order { @squares.row((survey, id, rank)) == some(square) }
  }

  @check_is_latest(survey)
  if @groups.has_conflict((survey, id), group) {
    fail error.conflict("that region and habitat already have their order", code: "group_exists")
  }

  @groups.insert((survey, id), group)
  add_squares(edit @squares, survey, @earlier_seasons(survey), id, order)
}

// This is given just its table, so that privacy.stet's proof needn't follow the loop.
fn add_squares(
  edit squares: Table<SquareId, Square, InMemory, SquareIndexes>,
  survey: Str,
  earlier_seasons: [Text],
  group: Str,
  order: [Square],
) {
  for rank, square in order {
    if squares.has_conflict((survey, group, rank), square)
        or find_code(squares, earlier_seasons, square.code) is not none {
      repeated = error.conflict("a square's code is used twice", code: "repeated_square")
      fail error.with_field(repeated, "squares.{square.code}")
    }

    squares.insert((survey, group, rank), square)
  }
}

// Finds the square with this code among those that were loaded in any of these seasons.
fn find_code(
  squares: Table<SquareId, Square, InMemory, SquareIndexes>,
  seasons: [Text],
  code: Str,
) -> SquareId? {
  for season in seasons {
    if squares.find(it => it.code, (season, code.lower_ascii())) is some((id, _)) { return id }
  }

  none
}

// Freeing a square writes its counts again, which may be over 200 KB. Other writers wait for a
// change, and the store stops one that takes too long.
const max_freed_at_once = 50

fn holders(work: Fieldwork) -> Int {
  if work.holder is none { 0 } else { 1 }
}

fn has_left(tx: Tx) -> Bool { tx.members.get(tx.user_id) is none }

// Deletes some of what's kept about a member who has left, and returns whether there's more. The
// library calls it as that member, until there isn't.
pub fn State.remove_member(edit self, edit tx: Tx, _member_id: Str) -> Bool {
  claim if not result {
    every id: SquareId { @fieldwork.row(id)?.holder != tx.user_id }
  }

  if not has_left(tx) { panic("only a member who has left is removed") }

  // A new table won't compile until it's listed here.
  State {
    surveys: _,
    earlier_lists: _,
    follows: _,
    groups: _,
    squares: _,
    fieldwork: _,
    reaches: _,
    offers: _,
  } = self

  _ = @reaches.remove_range(:under(tx.user_id))
  _ = @offers.remove_range(:under(tx.user_id))
  held = @fieldwork.all_with_key(it => it.holder, tx.user_id).limit(max_freed_at_once).keys()
  for done, id in held {
    invariant @fieldwork.sum_change(old @fieldwork, holders) is some(change) and change >= -done
    invariant every any_id: SquareId {
      (was, now) = ((old @fieldwork).row(any_id), @fieldwork.row(any_id))
      now?.problem == was?.problem
        and identical(now?.early, was?.early)
        and identical(now?.late, was?.late)
    }

    _ = @fieldwork.update(id, work => work.free())
  }

  @fieldwork.count_by(it => it.holder, tx.user_id) > 0
}

pub State is saved_state.Stored {
  keeps_members = true

  fn rules(before: State, after: State, edit tx: Tx) {
    // A new table won't compile until it's listed here.
    State {
      surveys: _,
      earlier_lists: _,
      follows: _,
      groups: _,
      squares: _,
      fieldwork: _,
      reaches: _,
      offers: _,
    } = after

    survey_rules(before, after, edit tx)
    line_rules(before, after, edit tx)
    group_rules(before, after, edit tx)
    carry_over_rules(before, after, edit tx)
    reach_rules(before, after, edit tx)
    offer_rules(before, after, edit tx)
    claim_rules(before, after, edit tx)
    visit_rules(before, after, edit tx)
    problem_rules(before, after, edit tx)
    request_rules(before, after, edit tx)

    // Having a line of its own makes this function hand the `proved require` lines in rules/ on to
    // its callers. That's how each of them is proved for every route and job.
    proved require true
  }
}
