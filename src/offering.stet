// Volunteers' reaches and offers. Each function that gives one out takes the caller, and not a
// member's id, so that a route can't ask for someone else's.
part of state

pub fn State.reach_of(self, caller: SignedIn<Text>, survey: Str) -> Reach? {
  access.read_reach(caller, try @reaches.get((caller.id, survey)))
}

// The reach of the member for whom this change is made.
fn State.own_reach(self, tx: Tx, survey: Str) -> Reach? {
  access.read_writers_reach(tx, try @reaches.get((tx.user_id, survey)))
}

pub fn State.set_reach(edit self, tx: Tx, survey: Str, reach: Reach) {
  // Even an empty offer fixes the reach. Otherwise someone could try one lake after another, with
  // a tiny range, until they found one that's in the sample.
  has_asked = @offers.has((tx.user_id, survey))
  if has_asked and @own_reach(tx, survey) is some(earlier) and not reach.only_widens(earlier) {
    fail error.conflict(
      "once you've asked for an offer you can only widen your range, unless an organizer withdraws it",
      code: "reach_is_fixed",
    )
  }

  @reaches.put((tx.user_id, survey), Private(tx.user_id, reach))
}

// Saves the member's next offer, and returns it with the reach that it's for.
pub fn State.ask(edit self, tx: Tx, survey: Str) -> (List<SquareId>, Reach) {
  claim succeeds == ((old self).own_reach(tx, survey) is not none)
  claim if succeeds { @offers.row((tx.user_id, survey)) == result.0 }

  reach = @own_reach(tx, survey)
    else fail error.conflict("give your reach before you ask for an offer", code: "no_reach")
  offered = @next_offer(tx.user_id, survey, reach)
  @offers.put((tx.user_id, survey), offered)
  (offered, reach)
}

pub fn State.was_offered(self, tx: Tx, id: SquareId) -> Bool { @offer_to(tx.user_id, id.0).has(id) }

pub fn State.withdraw_offer(edit self, member: Str, survey: Str) {
  if not @offers.has((member, survey)) { fail error.not_found() }
  @offers.remove((member, survey))
}

// What the member was offered when they last asked.
fn State.offer_to(self, member: Str, survey: Str) -> List<SquareId> {
  @offers.get((member, survey)) else []
}

// The squares of that offer that have to stay in the next one.
fn State.standing_offer(self, member: Str, survey: Str) -> List<SquareId> {
  // The rule on offers relies on this function too, so it can't catch a mistake here.
  claim if @offers.row((member, survey)) is some(offered) {
    result == offered.filter(id => (@fieldwork.row(id) else Fieldwork {}).stays_offered_to(member))
  } else {
    result.is_empty()
  }

  @offer_to(member, survey).filter(id => @fieldwork_at(id).stays_offered_to(member))
}

// The member's standing offer, with its free places filled.
fn State.next_offer(self, member: Str, survey: Str, reach: Reach) -> List<SquareId> {
  spec kept = @standing_offer(member, survey)
  claim result.starts_with(kept) and result.size <= max(kept.size, offer_size)
  claim every at in kept.size..result.size {
    result[at].0 == survey
      and not result[..at].has(result[at])
      and @is_vacant(result[at])
      and @is_within(result[at], reach)
  }

  // No place stays empty while a square within reach needs someone.
  claim every id: SquareId {
    if id.0 == survey and @is_vacant(id) and @is_within(id, reach) {
      result.has(id) or result.size >= offer_size
    }
  }

  // No such square is passed over for one that's less needed.
  claim every at in kept.size..result.size {
    every id: SquareId {
      if id.0 == survey and @is_vacant(id) and @is_within(id, reach) and not result[..at].has(id) {
        not @is_ahead(id, result[at])
      }
    }
  }

  standing = @standing_offer(member, survey)
  if standing.size >= offer_size { return standing }
  offer.fill(standing, @candidates(survey), reach)
}

// The survey's sample squares that need a volunteer.
fn State.candidates(self, survey: Str) -> List<Candidate> {
  claim every candidate in result { candidate.id.0 == survey and @is_candidate(candidate) }
  claim every id: SquareId {
    if id.0 == survey and @is_vacant(id) { result.any(it => it.id == id) }
  }

  groups = @groups.all().under(survey).to_list()
  var candidates = List<Candidate>()
  for done, (key, group) in groups {
    invariant every candidate in candidates {
      candidate.id.0 == survey and @is_candidate(candidate)
    }

    invariant every id: SquareId {
      if @is_vacant(id) and (any at in 0..done { groups[at].0 == (id.0, id.1) }) {
        candidates.any(it => it.id == id)
      }
    }

    candidates.append(@candidates_in(key, group))
  }

  candidates
}

fn State.candidates_in(self, key: GroupKey, group: Group) -> List<Candidate> {
  proved require @groups.row(key) == some(group)
  claim every candidate in result {
    (candidate.id.0, candidate.id.1) == key and @is_candidate(candidate)
  }

  claim every rank: Int {
    if @is_vacant((key.0, key.1, rank)) { result.any(it => it.id == (key.0, key.1, rank)) }
  }

  // `read` saves copying every square's counts, while other writers wait.
  drawn = @drawn_squares(key)
  vacant = drawn.filter(((id, _)) => @fieldwork.read(id, work => work.needs_volunteer()) else true)
  prove vacant.size == drawn.count(it => @is_open(it.0))
  proof counts_by_rank(drawn, it => @is_open(it.0), rank => @is_open((key.0, key.1, rank)))
  vacant.map(((id, square)) => Candidate { id, square, vacant: vacant.size, target: group.target })
}
