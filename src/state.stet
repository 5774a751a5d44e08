// The stored data, and the rules that every change to it has to pass.
import error
import unicode
import server/private_rows { Private }
import server/saved_state { Tx }
import server/store { InMemory, Index, Table }
import ./access { organizer_role }
import ./group { Group, Square, SquareId }
import ./offer { Candidate }
import ./reach { Reach }
import ./survey { Survey }

pub type State {
  pub surveys: Table<Text, Survey> = Table(),
  pub groups: Table<(Text, Text), Group, InMemory, GroupIndexes> = Table(),  // by survey and id
  pub squares: Table<SquareId, Square, InMemory, SquareIndexes> = Table(),   // the whole map
  pub reaches: Table<(Text, Text), Private<Reach>> = Table(),                // by member and survey
  pub offers: Table<(Text, Text), List<SquareId>> = Table(),                 // by member and survey
}

pub State is store.Tables

pub data GroupIndexes { names: Index<(Text, Text, Text)> }

pub GroupIndexes is store.Indexes<(Text, Text), Group> {
  fn add_keys(edit self, id: (Text, Text), group: Group) {
    @names.add_unique((id.0, unicode.name_key(group.region), unicode.name_key(group.habitat)))
  }
}

pub data SquareIndexes { code: Index<(Text, Text)> }

pub SquareIndexes is store.Indexes<SquareId, Square> {
  fn add_keys(edit self, id: SquareId, square: Square) {
    @code.add_unique((id.0, square.code.lower_ascii()))
  }
}

pub const database = saved_state.Database<State>.new()

pub fn State.survey(self, id: Str) -> Survey { error.found(@surveys.get(id)) }

// The survey's sample squares that need a volunteer.
pub fn State.candidates(self, survey: Str) -> List<Candidate> {
  var candidates = List<Candidate>()
  for row in @groups.all().under(survey) {
    for square in @squares.all().under(row.key()).limit(row.value().drawn()) {
      candidates.push(Candidate { id: square.key(), square: square.value() })
    }
  }

  candidates
}

pub fn State.square(self, id: SquareId) -> Square {
  @squares.get(id) else panic("a square is never removed")
}

pub fn State.group_of(self, id: SquareId) -> Group {
  @groups.get((id.0, id.1)) else panic("a square's group is never removed")
}

// Stores a group with its squares in the order given.
pub fn State.add_group(edit self, survey: Str, id: Str, group: Group, order: [Square]) {
  require order.size == group.size

  if @groups.has_conflict((survey, id), group) {
    fail error.conflict("that region and habitat already have their order", code: "group_exists")
  }

  @groups.insert((survey, id), group)
  for rank, square in order {
    if @squares.has_conflict((survey, id, rank), square) {
      repeated = error.conflict("a square's code is used twice", code: "repeated_square")
      fail error.with_field(repeated, "squares.{square.code}")
    }

    @squares.insert((survey, id, rank), square)
  }
}

// Deletes what's kept about a member who has left. The library calls it as that member.
pub fn State.remove_member(edit self, edit tx: Tx, _member_id: Str) {
  // A new table won't compile until it's listed here.
  State { surveys: _, groups: _, squares: _, reaches: _, offers: _ } = self
  _ = @reaches.remove_range(:under(tx.user_id))
  _ = @offers.remove_range(:under(tx.user_id))
}

pub State is saved_state.Stored {
  keeps_members = true

  fn rules(before: State, after: State, edit tx: Tx) {
    // A new table won't compile until it's listed here.
    State { surveys, groups, squares, reaches, offers } = after

    is_organizer = tx.role >= organizer_role
    only_added = surveys.all_changes(before.surveys, (_, was, _) => was is none and is_organizer)
    tx.guard_rule("a survey is added by an organizer, and never changes", only_added)

    groups_are_fixed =
      groups.all_changes(before.groups, (_, was, _) => was is none and is_organizer)
    tx.guard_rule(
      "a group is added by an organizer, and keeps its size and target",
      groups_are_fixed,
    )

    order_is_fixed = squares.all_changes(before.squares, ((survey, group, _), was, _) => {
      was is none and not before.groups.has((survey, group))
    })

    tx.guard_rule("a group's squares and their order never change", order_is_fixed)

    only_own_reach = reaches.all_changes(before.reaches, ((member, _), _, now) => {
      member == tx.user_id and (now is none or now?.owner == member)
    })

    tx.guard_rule("a reach is set by its own volunteer", only_own_reach)

    offers_stand = offers.all_changes(before.offers, ((member, _), was, now) => match now {
      some(offer) => member == tx.user_id and offer.starts_with(was else [])
      none => is_organizer or (member == tx.user_id and reaches.count_under(member) == 0)
    })

    tx.guard_rule("an offer stands until it's withdrawn, or its volunteer leaves", offers_stand)
  }
}
