// The stored data, and the rules that every change to it has to pass.
part sample, next_season, correction, offering, offering_spec, privacy

import error
import unicode
import server/http { SignedIn }
import server/private_rows { Private }
import server/saved_state { Tx }
import server/store { InMemory, Index, Table }
import ./access { organizer_role }
import ./fieldwork { AccessProblem, AccessRequest, Actor, Fieldwork }
import ./group { Group, Square, SquareId }
import ./offer { Candidate, offer_size }
import ./reach { Reach }
import ./survey { ListId, Period, SpeciesList, Survey, has_ended }
import ./visit { Visit }

pub type State {
  pub surveys: Table<Text, Survey> = Table(),

  // The lists of species that corrections have replaced, which say what older counts cover.
  pub earlier_lists: Table<ListId, SpeciesList> = Table(),

  // The id of the season before, under the id of each survey that has one.
  follows: Table<Text, Text, InMemory, FollowsIndexes> = Table(),

  // The map. A group's key is its survey's id and its own. Later seasons share its squares, so
  // those are found through `order_key`.
  pub groups: Table<(Text, Text), Group, InMemory, GroupIndexes> = Table(),
  pub squares: Table<SquareId, Square, InMemory, SquareIndexes> = Table(),

  // A sample square has a row once something has happened on it.
  pub fieldwork: FieldworkTable = Table(),

  // These are keyed by a member's id and a survey's. Both tell where a volunteer lives, so routes
  // only get at them through offering.stet's functions, which privacy.stet has a proof about.
  reaches: Table<(Text, Text), Private<Reach>> = Table(),
  offers: Table<(Text, Text), List<SquareId>> = Table(),
}

pub State is store.Tables

pub data FollowsIndexes { earlier: Index<Text> }

pub FollowsIndexes is store.Indexes<Text, Text> {
  fn add_keys(edit self, _id: Text, earlier: Text) { @earlier.add_unique(earlier) }
}

pub data GroupIndexes { names: Index<(Text, Text, Text)> }

pub GroupIndexes is store.Indexes<(Text, Text), Group> {
  fn add_keys(edit self, id: (Text, Text), group: Group) {
    @names.add_unique((id.0, unicode.name_key(group.region), unicode.name_key(group.habitat)))
  }
}

pub data SquareIndexes { code: Index<(Text, Text)> }

pub SquareIndexes is store.Indexes<SquareId, Square> {
  fn add_keys(edit self, id: SquareId, square: Square) {
    @code.add_unique((id.0, square.code.lower_ascii()))
  }
}

pub type FieldworkTable = Table<SquareId, Fieldwork, InMemory, FieldworkIndexes>

pub data FieldworkIndexes {
  holder: Index<Text>,
  problem_in: Index<(Text, Text)>,  // by survey and group
  request: Index<(Text, Text)>,     // by survey and the request's id
}

pub FieldworkIndexes is store.Indexes<SquareId, Fieldwork> {
  fn add_keys(edit self, id: SquareId, work: Fieldwork) {
    // The size of the sample comes from this index, so nothing else may put a square in it.
    claim every key: (Text, Text) {
      @problem_in.has(key)
        == ((old @problem_in).has(key) or (work.problem is not none and key == (id.0, id.1)))
    }

    if work.holder is some(member) { @holder.add(member) }
    if work.problem is not none { @problem_in.add((id.0, id.1)) }
    if work.request is some(request) { @request.add((id.0, request.id)) }
  }
}

pub const database = saved_state.Database<State>.new()

pub fn State.survey(self, id: Str) -> Survey { error.found(@surveys.get(id)) }

pub fn State.fieldwork_at(self, id: SquareId) -> Fieldwork { @fieldwork.get(id) else Fieldwork {} }

// The key that a group's squares are stored under, which is its key in the season that loaded it.
pub fn State.order_key(self, key: (Text, Text)) -> (Text, Text) {
  claim result == (@groups.row(key)?.loaded_in else key.0, key.1)

  (@groups.read(key, group => group.loaded_in else key.0) else key.0, key.1)
}

pub spec fn State.square_at(self, id: SquareId) -> Square? {
  @squares.row((@groups.row((id.0, id.1))?.loaded_in else id.0, id.1, id.2))
}

fn State.find_square(self, id: SquareId) -> Square? {
  claim identical(result, @square_at(id))

  (survey, group) = @order_key((id.0, id.1))
  @squares.get((survey, group, id.2))
}

pub fn State.square(self, id: SquareId) -> Square {
  @find_square(id) else panic("a square is never removed")
}

pub fn State.group_of(self, id: SquareId) -> Group {
  @groups.get((id.0, id.1)) else panic("a square's group is never removed")
}

// Stores a group with its squares in the order given.
pub fn State.add_group(edit self, survey: Str, id: Str, group: Group, order: [Square]) {
  require order.size == group.size and group.loaded_in is none
  claim if succeeds {
    every rank, square in order { @squares.row((survey, id, rank)) == some(square) }
  }

  @check_is_latest(survey)
  if @groups.has_conflict((survey, id), group) {
    fail error.conflict("that region and habitat already have their order", code: "group_exists")
  }

  @groups.insert((survey, id), group)
  add_squares(edit @squares, survey, @earlier_seasons(survey), id, order)
}

// This is given just its table, so that privacy.stet's proof needn't follow the loop.
fn add_squares(
  edit squares: Table<SquareId, Square, InMemory, SquareIndexes>,
  survey: Str,
  earlier_seasons: [Text],
  group: Str,
  order: [Square],
) {
  for rank, square in order {
    if squares.has_conflict((survey, group, rank), square)
        or find_code(squares, earlier_seasons, square.code) is not none {
      repeated = error.conflict("a square's code is used twice", code: "repeated_square")
      fail error.with_field(repeated, "squares.{square.code}")
    }

    squares.insert((survey, group, rank), square)
  }
}

// Finds the square with this code among those that were loaded in any of these seasons.
fn find_code(
  squares: Table<SquareId, Square, InMemory, SquareIndexes>,
  seasons: [Text],
  code: Str,
) -> SquareId? {
  for season in seasons {
    if squares.find(it => it.code, (season, code.lower_ascii())) is some((id, _)) { return id }
  }

  none
}

// Freeing a square writes its counts again, which may be over 200 KB. Other writers wait for a
// change, and the store stops one that takes too long.
const max_freed_at_once = 50

fn holders(work: Fieldwork) -> Int {
  if work.holder is none { 0 } else { 1 }
}

fn has_left(tx: Tx) -> Bool { tx.members.get(tx.user_id) is none }

// Deletes some of what's kept about a member who has left, and returns whether there's more. The
// library calls it as that member, until there isn't.
pub fn State.remove_member(edit self, edit tx: Tx, _member_id: Str) -> Bool {
  claim if not result {
    every id: SquareId { @fieldwork.row(id)?.holder != tx.user_id }
  }

  if not has_left(tx) { panic("only a member who has left is removed") }

  // A new table won't compile until it's listed here.
  State {
    surveys: _,
    earlier_lists: _,
    follows: _,
    groups: _,
    squares: _,
    fieldwork: _,
    reaches: _,
    offers: _,
  } = self

  _ = @reaches.remove_range(:under(tx.user_id))
  _ = @offers.remove_range(:under(tx.user_id))
  held = @fieldwork.all_with_key(it => it.holder, tx.user_id).limit(max_freed_at_once).keys()
  for done, id in held {
    invariant @fieldwork.sum_change(old @fieldwork, holders) is some(change) and change >= -done
    invariant every any_id: SquareId {
      (was, now) = ((old @fieldwork).row(any_id), @fieldwork.row(any_id))
      now?.problem == was?.problem
        and identical(now?.early, was?.early)
        and identical(now?.late, was?.late)
    }

    _ = @fieldwork.update(id, work => work.free())
  }

  @fieldwork.count_by(it => it.holder, tx.user_id) > 0
}

pub State is saved_state.Stored {
  keeps_members = true

  fn rules(before: State, after: State, edit tx: Tx) {
    // A new table won't compile until it's listed here.
    State { surveys, earlier_lists, follows, groups, squares, fieldwork, reaches, offers } = after

    is_organizer = tx.role >= organizer_role
    surveys_stay =
      surveys.all_changes(before.surveys, (_, _, now) => now is not none and is_organizer)
    kept_surveys_stay =
      tx.keeps_rule("a survey is added or corrected by an organizer, and stays", surveys_stay)
    proved require kept_surveys_stay

    only_latest = surveys.all_changes(before.surveys, (id, was, _) => {
      was is none or not after.has_next_season(id)
    })

    kept_only_latest = tx.keeps_rule("only the latest season is corrected", only_latest)
    proved require kept_only_latest

    birds_stay_listed = surveys.all_changes(before.surveys, (id, was, now) => {
      (some(earlier), some(later)) = (was, now) else return true
      find_counted(fieldwork, id, earlier.names_missing_from(later)) is none
    })

    kept_birds_stay_listed =
      tx.keeps_rule("a species that has been counted stays on the list", birds_stay_listed)
    proved require kept_birds_stay_listed

    // Otherwise a correction would change which species the season's counts cover.
    lists_are_kept = earlier_lists.all_changes(before.earlier_lists, ((id, number), was, now) => {
      was is none
        and number == before.list_number(id)
        and now == before.surveys.get(id)?.species
        and now != surveys.get(id)?.species
    })
      and surveys.all_changes(before.surveys, (id, was, now) => {
        was is none
          or was?.species == now?.species
          or earlier_lists.has((id, before.list_number(id)))
      })

    kept_lists_are_kept =
      tx.keeps_rule("a list of species that's replaced is kept under its number", lists_are_kept)
    proved require kept_lists_are_kept

    // So a line of seasons has no fork and no loop.
    line_is_fixed = follows.all_changes(before.follows, (id, was, now) => {
      earlier = now else return false
      was is none
        and surveys.has(id)
        and not before.surveys.has(id)
        and before.surveys.has(earlier)
        and not before.has_next_season(earlier)
    })

    kept_line_is_fixed = tx.keeps_rule(
      "only a new survey follows another, which is the latest, for good",
      line_is_fixed,
    )
    proved require kept_line_is_fixed

    seasons_are_apart = follows.all_changes(before.follows, (id, _, _) => after.begins_in_turn(id))
      and surveys.all_changes(
        before.surveys,
        (id, was, _) => was is none or after.begins_in_turn(id),
      )

    kept_seasons_are_apart =
      tx.keeps_rule("a season begins after the one before it has ended", seasons_are_apart)
    proved require kept_seasons_are_apart

    groups_are_fixed =
      groups.all_changes(before.groups, (_, was, _) => was is none and is_organizer)
    kept_groups_are_fixed = tx.keeps_rule(
      "a group is added by an organizer, and keeps its size and target",
      groups_are_fixed,
    )

    proved require kept_groups_are_fixed

    order_is_fixed = squares.all_changes(before.squares, ((survey, group, _), was, _) => {
      was is none and not before.groups.has((survey, group))
    })

    kept_order_is_fixed =
      tx.keeps_rule("a group's squares and their order never change", order_is_fixed)
    proved require kept_order_is_fixed

    // Otherwise a square could be left out of the order, or the next reserve be missing.
    groups_are_whole = groups.all_changes(before.groups, ((survey, group), _, now) => {
      now?.loaded_in is not none
        or every rank in 0..(now?.size else 0) { squares.has((survey, group, rank)) }
    })
      and squares.all_changes(before.squares, ((survey, group, rank), _, _) => {
        0 <= rank < (groups.read((survey, group), it => it.size) else 0)
      })

    kept_groups_are_whole = tx.keeps_rule("a group has one square for each rank", groups_are_whole)
    proved require kept_groups_are_whole

    groups_are_carried = groups.all_changes(before.groups, ((survey, group), _, now) => {
      earlier = after.opened_after(before, survey) else return now?.loaded_in is none
      now == before.groups.get((earlier, group))?.carried_from(earlier)
    })
      and follows.all_changes(before.follows, (id, _, now) => {
        earlier = now else return true
        after.lacks_no_group(before, earlier, id)
      })

    kept_groups_are_carried = tx.keeps_rule(
      "a season opens with just the groups, targets and orders of the one before",
      groups_are_carried,
    )

    proved require kept_groups_are_carried

    work_is_carried = fieldwork.all_changes(before.fieldwork, ((survey, group, rank), was, now) => {
      earlier = after.opened_after(before, survey) else return true
      was is none and now == carried_work(before.fieldwork, (earlier, group, rank))
    })
      and follows.all_changes(before.follows, (id, _, now) => {
        earlier = now else return true
        after.lacks_no_work(before, earlier, id)
      })

    kept_work_is_carried = tx.keeps_rule(
      "a season opens with just the replaced squares and the kept claims of the one before",
      work_is_carried,
    )
    proved require kept_work_is_carried

    // Otherwise its next season would lack the group, or bring the square back.
    past_is_closed = groups.all_changes(
      before.groups,
      ((survey, _), _, _) => not after.has_next_season(survey),
    )
      and fieldwork.all_changes(before.fieldwork, (id, was, now) => {
        was?.problem == now?.problem or not after.has_next_season(id.0)
      })

    kept_past_is_closed =
      tx.keeps_rule("only the latest season gets a new group or access problem", past_is_closed)
    proved require kept_past_is_closed

    if not tx.skips_proof {
      proved require if before.never_reshuffles() { after.never_reshuffles() }
      proved require if before.never_brings_back() { after.never_brings_back() }
      proved require if before.never_overlaps() { after.never_overlaps() }
    }

    only_own_reach = reaches.all_changes(before.reaches, ((member, _), _, now) => {
      member == tx.user_id and (now is none or now?.owner == member)
    })

    kept_only_own_reach = tx.keeps_rule("a reach is set by its own volunteer", only_own_reach)
    proved require kept_only_own_reach

    reaches_widen = reaches.all_changes(before.reaches, ((member, survey), _, _) => {
      if not offers.has((member, survey)) or not before.offers.has((member, survey)) { return true }
      later = after.own_reach(tx, survey) else return false
      earlier = before.own_reach(tx, survey) else return true
      later.latitude == earlier.latitude
        and later.longitude == earlier.longitude
        and later.range_km >= earlier.range_km
    })

    kept_reaches_widen =
      tx.keeps_rule("while an offer stands, its reach only widens", reaches_widen)
    proved require kept_reaches_widen

    offers_stand = offers.all_changes(before.offers, ((member, survey), _, now) => match now {
      some(offer) =>
        member == tx.user_id and offer.starts_with(before.standing_offer(member, survey))
      none =>
        is_organizer or (member == tx.user_id and has_left(tx) and reaches.count_under(member) == 0)
    })

    kept_offers_stand =
      tx.keeps_rule("an offer stands until it's withdrawn, or its volunteer leaves", offers_stand)
    proved require kept_offers_stand

    offers_are_short = offers.all_changes(before.offers, ((member, survey), _, now) => match now {
      some(offer) => is_short(offer, before.standing_offer(member, survey).size)
      none => true
    })

    kept_offers_are_short =
      tx.keeps_rule("an offer is filled up to three squares, each of them once", offers_are_short)
    proved require kept_offers_are_short

    offers_are_fair = offers.all_changes(before.offers, ((member, survey), _, now) => match now {
      some(offer) => after.own_reach(tx, survey) is some(reach)
        and before.adds_fairly(offer, before.standing_offer(member, survey).size, survey, reach)
      none => true
    })

    kept_offers_are_fair =
      tx.keeps_rule("an offer is filled with vacant sample squares within reach", offers_are_fair)
    proved require kept_offers_are_fair

    // Ranking the whole sample again at each write would be slow, so this is proved but never run.
    // If it's broken, `stet prove` reports every rule for that route.
    if not tx.skips_proof {
      proved require every key: (Text, Text) {
        if offers.row(key) is some(offer) and before.offers.row(key) != offer {
          after.own_reach(tx, key.1) is some(reach)
            and offer == before.next_offer(key.0, key.1, reach)
        }
      }
    }

    offers_are_drawn = offers.all_new_values(
      before.offers,
      offer => offer,
      offer => offer.all(id => before.is_drawn(id)),
    )
    tx.guard_rule("a reserve square is never offered", offers_are_drawn)

    // A square that has been drawn stays drawn, since problems are only added. What a season
    // opens with was on a drawn square of the one before.
    only_sample = fieldwork.all_changes(
      before.fieldwork,
      (id, was, _) => was is not none or before.is_drawn(id) or after.is_opening(before, id.0),
    )
    kept_only_sample = tx.keeps_rule("nothing is done on a reserve square", only_sample)
    proved require kept_only_sample

    one_holder = fieldwork.all_changes(
      before.fieldwork,
      (id, was, now) => match (was?.holder, now?.holder) {
        (none, none) => true
        (none, some(taker)) => after.is_opening(before, id.0)
          or (taker == tx.user_id
            and before.offer_to(taker, id.0).has(id)
            and was?.needs_volunteer() != false)
        (some(holder), none) => holder == tx.user_id or is_organizer
        (some(holder), some(taker)) => holder == taker
      },
    )

    kept_one_holder = tx.keeps_rule(
      "a square has one volunteer, who claimed it from their offer or kept it",
      one_holder,
    )
    proved require kept_one_holder

    few_are_freed = fieldwork.total_change(before.fieldwork, holders) >= -max_freed_at_once
    kept_few_are_freed = tx.keeps_rule("squares are freed a few at a time", few_are_freed)
    proved require kept_few_are_freed

    organizer = if is_organizer { some(tx.user_id) } else { none }
    counts_stay = fieldwork.all_changes(before.fieldwork, (_, was, now) => {
      keeps_count(was?.early, now?.early, organizer)
        and keeps_count(was?.late, now?.late, organizer)
    })

    kept_counts_stay = tx.keeps_rule(
      "a count stays until an organizer strikes it out, and the strike until a new count",
      counts_stay,
    )
    proved require kept_counts_stay

    // Anyone can have any number of accounts, so it wouldn't do to bar just the count's observer.
    strikes_stand = fieldwork.all_changes(before.fieldwork, (_, was, now) => {
      keeps_strike(was?.early, now?.early, is_organizer)
        and keeps_strike(was?.late, now?.late, is_organizer)
    })

    kept_strikes_stand =
      tx.keeps_rule("no volunteer changes a visit that has been struck out", strikes_stand)
    proved require kept_strikes_stand

    counts_name_their_list = fieldwork.all_changes(before.fieldwork, ((id, _, _), was, now) => {
      list = before.list_number(id)
      entered_under = if list == after.list_number(id) { some(list) } else { none }
      names_its_list(was?.early, now?.early, entered_under)
        and names_its_list(was?.late, now?.late, entered_under)
    })

    kept_counts_name_their_list = tx.keeps_rule(
      "a count goes by the list of species that it was last entered under",
      counts_name_their_list,
    )
    proved require kept_counts_name_their_list

    visits_are_own = fieldwork.all_changes(before.fieldwork, (_, was, now) => {
      (earlier, later) = (was else Fieldwork {}, now else Fieldwork {})
      may_enter(earlier.early, later.early, earlier.holder, tx.user_id, is_organizer)
        and may_enter(earlier.late, later.late, earlier.holder, tx.user_id, is_organizer)
    })

    kept_visits_are_own = tx.keeps_rule(
      "a visit is entered by the square's volunteer, and corrected by its observer, or an organizer",
      visits_are_own,
    )

    proved require kept_visits_are_own

    reasons_are_hidden = not is_organizer
      or fieldwork.all_changes(before.fieldwork, (_, was, now) => {
        hides_new_reason(was?.early, now?.early) and hides_new_reason(was?.late, now?.late)
      })

    kept_reasons_are_hidden = tx.keeps_rule(
      "no volunteer can read why an organizer says that a visit was missed",
      reasons_are_hidden,
    )
    proved require kept_reasons_are_hidden

    // Anyone can have any number of accounts, so no limit on a volunteer would do instead.
    organizers_replace = fieldwork.all_changes(before.fieldwork, (_, was, now) => {
      is_organizer or was?.problem == now?.problem
    })

    kept_organizers_replace =
      tx.keeps_rule("no square is replaced without an organizer", organizers_replace)
    proved require kept_organizers_replace

    problems_stay = fieldwork.all_changes(
      before.fieldwork,
      (id, was, now) => match (was?.problem, now?.problem) {
        (none, some(problem)) => after.is_opening(before, id.0)
          or names_its_source(problem, was?.request, tx.user_id, tx.now)
        (earlier, later) => earlier == later
      },
    )

    kept_problems_stay = tx.keeps_rule(
      "an access problem says who reported it and who confirmed it, for good",
      problems_stay,
    )

    proved require kept_problems_stay

    replaced_rest = fieldwork.all_changes(before.fieldwork, (_, was, now) => {
      was?.problem?.is_carried != true
        or ((was?.early is not none or now?.early is none)
          and (was?.late is not none or now?.late is none))
    })

    kept_replaced_rest =
      tx.keeps_rule("a square that was replaced in an earlier season gets no visit", replaced_rest)
    proved require kept_replaced_rest

    finished_stay = fieldwork.all_changes(before.fieldwork, (_, was, now) => {
      was?.is_counted(:late) != true or was?.problem == now?.problem
    })

    kept_finished_stay =
      tx.keeps_rule("a square whose late visit is counted is never replaced", finished_stay)
    proved require kept_finished_stay

    requests_are_own = fieldwork.all_changes(before.fieldwork, (_, was, now) => {
      if was?.request == now?.request { return true }
      request = now?.request else return is_organizer or was?.holder == tx.user_id
      was?.request is none and request.requested_by == tx.user_id
    })

    kept_requests_are_own = tx.keeps_rule(
      "a request is made by its volunteer, and ended by them or an organizer",
      requests_are_own,
    )

    proved require kept_requests_are_own

    requests_end = fieldwork.all_changes(before.fieldwork, (_, was, now) => {
      has_stale_request(was) or not has_stale_request(now)
    })

    kept_requests_end = tx.keeps_rule(
      "a request waits only while its volunteer has the square and needs access",
      requests_end,
    )

    proved require kept_requests_end
  }
}

// Whether a new problem is this member's own, or the waiting request as confirmed by them.
fn names_its_source(
  problem: AccessProblem,
  waiting: AccessRequest?,
  member: Str,
  now: Moment,
) -> Bool {
  if problem.recorded_at != now or problem.is_carried { return false }
  confirmer = problem.confirmed_by else return problem.recorded_by == member
  request = waiting else return false
  confirmer == member
    and problem.recorded_by == request.requested_by
    and problem.kind == request.kind
    and problem.note == request.note
}

fn has_stale_request(row: Fieldwork?) -> Bool {
  work = row else return false
  request = work.request else return false
  work.holder != request.requested_by or work.problem is not none or work.is_counted(:late)
}

// `entered_under` is the number of the survey's list. It's none in a correction, which may respell
// a count but doesn't enter one.
fn names_its_list(was: Visit?, now: Visit?, entered_under: Int?) -> Bool {
  if now?.outcome is not some(:counted(_)) or was == now { return true }
  now?.list == (entered_under else was?.list)
}

// `organizer` is the id of whoever makes the change, if they're one.
fn keeps_count(was: Visit?, now: Visit?, organizer: Text?) -> Bool {
  match (was?.outcome, now?.outcome) {
    (_, some(:counted(_))) => true
    (some(:counted(count)), some(:struck(struck))) =>
      organizer == struck.struck_by and struck.count == count
    (some(:counted(_)), _) => false
    (some(:struck(_)), _) | (_, some(:struck(_))) => was == now
    _ => true
  }
}

// An organizer's count has to show that it follows a strike, or it would be open to volunteers.
fn keeps_strike(was: Visit?, now: Visit?, is_organizer: Bool) -> Bool {
  if was?.was_ever_struck() != true or was == now { return true }
  is_organizer and now?.was_ever_struck() == true
}

// Whether this member may turn one report of a visit into the other. A count keeps its observer, or
// the next volunteer could make it theirs and then change it.
fn may_enter(was: Visit?, now: Visit?, holder: Text?, member: Str, is_organizer: Bool) -> Bool {
  if was == now { return true }

  observer = if was is some(earlier) and earlier.outcome is :counted(_) {
    earlier.observer
  } else {
    holder else member
  }

  now?.observer == observer and (is_organizer or (holder == member and observer == member))
}

// The observer is the only volunteer whom `reason_for` could tell.
fn hides_new_reason(was: Visit?, now: Visit?) -> Bool {
  made = now else return true
  if was == now or made.outcome is not :missed(_) { return true }
  made.reason_for(Actor { id: made.observer, is_organizer: false }) is none
}

// In these two, the offer's first `kept` squares were in the last one.
fn is_short(offer: [SquareId], kept: Size) -> Bool {
  every at in kept..offer.size { at < offer_size and not offer[..at].has(offer[at]) }
}

fn State.adds_fairly(self, offer: [SquareId], kept: Size, survey: Str, reach: Reach) -> Bool {
  every at in kept..offer.size { offer[at].0 == survey and @may_offer(offer[at], reach) }
}

fn State.may_offer(self, id: SquareId, reach: Reach) -> Bool {
  claim result == (@is_vacant(id) and @square_at(id) is some(square) and reach.covers(square))

  @is_drawn(id)
    and @fieldwork_at(id).needs_volunteer()
    and @find_square(id) is some(square)
    and reach.covers(square)
}
