// The rules on a line of seasons, and on what each takes over from the one before.
part of state

fn line_rules(before: State, after: State, edit tx: Tx) {
  State { surveys, follows, .. } = after

  // So a line of seasons has no fork and no loop.
  line_is_fixed = follows.all_changes(before.follows, (id, was, now) => {
    earlier = now else return false
    was is none
      and surveys.has(id)
      and not before.surveys.has(id)
      and before.surveys.has(earlier)
      and not before.has_next_season(earlier)
  })

  kept_line_is_fixed =
    tx.keeps_rule("only a new survey follows another, which is the latest, for good", line_is_fixed)
  proved require kept_line_is_fixed

  seasons_are_apart = follows.all_changes(before.follows, (id, _, _) => after.begins_in_turn(id))
    and surveys.all_changes(before.surveys, (id, was, _) => was is none or after.begins_in_turn(id))

  kept_seasons_are_apart =
    tx.keeps_rule("a season begins after the one before it has ended", seasons_are_apart)
  proved require kept_seasons_are_apart
}

// Whether a season begins after the end of the one that it follows, if any.
fn State.begins_in_turn(self, id: Str) -> Bool {
  earlier = @follows.get(id) else return true
  @surveys.get(earlier) is some(ended)
    and @surveys.get(id) is some(later)
    and ended.late.last < later.early.first
}

fn carry_over_rules(before: State, after: State, edit tx: Tx) {
  State { follows, groups, fieldwork, .. } = after

  groups_are_carried = groups.all_changes(before.groups, ((survey, group), _, now) => {
    earlier = after.opened_after(before, survey) else return now?.loaded_in is none
    now == before.groups.get((earlier, group))?.carried_from(earlier)
  })
    and follows.all_changes(before.follows, (id, _, now) => {
      earlier = now else return true
      after.lacks_no_group(before, earlier, id)
    })

  kept_groups_are_carried = tx.keeps_rule(
    "a season opens with just the groups, targets and orders of the one before",
    groups_are_carried,
  )

  proved require kept_groups_are_carried

  work_is_carried = fieldwork.all_changes(before.fieldwork, ((survey, group, rank), was, now) => {
    earlier = after.opened_after(before, survey) else return true
    was is none and now == carried_work(before.fieldwork, (earlier, group, rank))
  })
    and follows.all_changes(before.follows, (id, _, now) => {
      earlier = now else return true
      after.lacks_no_work(before, earlier, id)
    })

  kept_work_is_carried = tx.keeps_rule(
    "a season opens with just the replaced squares and the kept claims of the one before",
    work_is_carried,
  )
  proved require kept_work_is_carried

  // Otherwise its next season would lack the group, or bring the square back.
  past_is_closed = groups.all_changes(
    before.groups,
    ((survey, _), _, _) => not after.has_next_season(survey),
  )
    and fieldwork.all_changes(before.fieldwork, (id, was, now) => {
      was?.problem == now?.problem or not after.has_next_season(id.0)
    })

  kept_past_is_closed =
    tx.keeps_rule("only the latest season gets a new group or access problem", past_is_closed)
  proved require kept_past_is_closed

  if not tx.skips_proof {
    proved require if before.never_reshuffles() { after.never_reshuffles() }
    proved require if before.never_brings_back() { after.never_brings_back() }
    proved require if before.never_overlaps() { after.never_overlaps() }
  }
}

// The season that this one follows, if it has been opened since the state was `before`.
fn State.opened_after(self, before: State, id: Str) -> Text? {
  if before.follows.has(id) { none } else { @follows.get(id) }
}

fn State.is_opening(self, before: State, id: Str) -> Bool { @opened_after(before, id) is not none }

// These two say whether `next` has a row for each that it should take over.
fn State.lacks_no_group(self, before: State, earlier: Str, next: Str) -> Bool {
  claim result or any group: Text {
    before.groups.row((earlier, group)) is not none and @groups.row((next, group)) is none
  }

  for (_, group) in before.groups.all().under(earlier).keys() {
    if not @groups.has((next, group)) { return false }
  }

  true
}

fn State.lacks_no_work(self, before: State, earlier: Str, next: Str) -> Bool {
  claim result or any id: SquareId {
    id.0 == earlier
      and before.fieldwork.row(id)?.carried() is not none
      and @fieldwork.row((next, id.1, id.2)) is none
  }

  for id in before.fieldwork.all().under(earlier).keys() {
    is_there = @fieldwork.has((next, id.1, id.2))
    if not is_there and carried_work(before.fieldwork, id) is not none { return false }
  }

  true
}

// Every season has each group of the one before, with the same target, and the same square at each
// rank.
spec fn State.never_reshuffles(self) -> Bool {
  every next: Text {
    every id: SquareId {
      if @follows.row(next) == id.0 and @groups.row((id.0, id.1)) is some(group) {
        @groups.row((next, id.1)) is some(later)
          and (later.size, later.target) == (group.size, group.target)
          and later.loaded_in == (group.loaded_in else id.0)
          and identical(@square_at((next, id.1, id.2)), @square_at(id))
      }
    }
  }
}

// A square that's replaced in one season is replaced in the next.
spec fn State.never_brings_back(self) -> Bool {
  every next: Text {
    every id: SquareId {
      if @follows.row(next) == id.0 and @fieldwork.row(id)?.problem is not none {
        @fieldwork.row((next, id.1, id.2))?.problem is not none
      }
    }
  }
}

// A season's last day is before the first day of the next.
spec fn State.never_overlaps(self) -> Bool {
  every next: Text {
    if @follows.row(next) is some(id) {
      @surveys.row(id) is some(earlier)
        and @surveys.row(next) is some(later)
        and earlier.late.last < later.early.first
    }
  }
}

// So all three are true of a new server, and of data from before there were next seasons.
pub proof fn first_seasons_are_sound(state: State) {
  require every id: Text { state.season_before(id) is none }
  claim state.never_reshuffles() and state.never_brings_back() and state.never_overlaps()
}
