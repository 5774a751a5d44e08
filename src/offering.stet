// What an offer is made from: the squares that need a volunteer, and the member's last offer.
part of state

// Nobody has claimed the square, it hasn't been replaced, and its late visit hasn't been made.
spec fn State.is_open(self, id: SquareId) -> Bool {
  work = @fieldwork.row(id) else return true
  work.holder is none and work.problem is none and work.late?.outcome is not some(:counted(_))
}

spec fn State.is_vacant(self, id: SquareId) -> Bool {
  0 <= id.2 < @sample_size((id.0, id.1)) and @is_open(id)
}

// Whether this is a vacant square, with its true place on the map and its group's true need.
spec fn State.is_candidate(self, candidate: Candidate) -> Bool {
  @is_vacant(candidate.id)
    and identical(@squares.row(candidate.id), some(candidate.square))
    and candidate.target == @target(candidate.id)
    and candidate.vacant == @vacancies(candidate.id)
}

// The survey's sample squares that need a volunteer.
pub fn State.candidates(self, survey: Str) -> List<Candidate> {
  claim every candidate in result { candidate.id.0 == survey and @is_candidate(candidate) }
  claim every id: SquareId {
    if id.0 == survey and @is_vacant(id) { result.any(it => it.id == id) }
  }

  groups = @groups.all().under(survey).to_list()
  var candidates = List<Candidate>()
  for done, (key, group) in groups {
    invariant every candidate in candidates {
      candidate.id.0 == survey and @is_candidate(candidate)
    }

    invariant every id: SquareId {
      if @is_vacant(id) and (any at in 0..done { groups[at].0 == (id.0, id.1) }) {
        candidates.any(it => it.id == id)
      }
    }

    candidates.append(@candidates_in(key, group))
  }

  candidates
}

fn State.candidates_in(self, key: (Text, Text), group: Group) -> List<Candidate> {
  proved require @groups.row(key) == some(group)
  claim every candidate in result {
    (candidate.id.0, candidate.id.1) == key and @is_candidate(candidate)
  }

  claim every rank: Int {
    if @is_vacant((key.0, key.1, rank)) { result.any(it => it.id == (key.0, key.1, rank)) }
  }

  // `read` saves copying every square's counts, while other writers wait.
  drawn = @drawn_squares(key)
  vacant = drawn.filter(((id, _)) => @fieldwork.read(id, work => work.needs_volunteer()) else true)
  prove vacant.size == drawn.count(it => @is_open(it.0))
  proof counts_by_rank(drawn, it => @is_open(it.0), rank => @is_open((key.0, key.1, rank)))
  vacant.map(((id, square)) => Candidate { id, square, vacant: vacant.size, target: group.target })
}

// The reach of the member for whom this change is made.
pub fn State.own_reach(self, tx: Tx, survey: Str) -> Reach? {
  access.read_writers_reach(tx, try @reaches.get((tx.user_id, survey)))
}

// The member's standing offer, with its free places filled.
pub fn State.next_offer(self, member: Str, survey: Str, reach: Reach) -> List<SquareId> {
  spec kept = @standing_offer(member, survey)
  claim result.starts_with(kept) and result.size <= max(kept.size, offer_size)
  claim every at in kept.size..result.size {
    result[at].0 == survey
      and not result[..at].has(result[at])
      and @is_vacant(result[at])
      and @is_within(result[at], reach)
  }

  // No place stays empty while a square within reach needs someone.
  claim every id: SquareId {
    if id.0 == survey and @is_vacant(id) and @is_within(id, reach) {
      result.has(id) or result.size >= offer_size
    }
  }

  // No such square is passed over for one that's less needed.
  claim every at in kept.size..result.size {
    every id: SquareId {
      if id.0 == survey and @is_vacant(id) and @is_within(id, reach) and not result[..at].has(id) {
        not @is_ahead(id, result[at])
      }
    }
  }

  standing = @standing_offer(member, survey)
  if standing.size >= offer_size { return standing }
  offer.fill(standing, @candidates(survey), reach)
}

spec fn State.is_within(self, id: SquareId, reach: Reach) -> Bool {
  @squares.row(id) is some(square) and reach.covers(square)
}

spec fn State.vacancies(self, id: SquareId) -> Int {
  range_list(0, @sample_size((id.0, id.1))).count(rank => @is_open((id.0, id.1, rank)))
}

spec fn State.target(self, id: SquareId) -> Int { @groups.row((id.0, id.1))?.target else 0 }

spec fn State.is_ahead(self, one: SquareId, other: SquareId) -> Bool {
  lead = @vacancies(one) * @target(other) - @vacancies(other) * @target(one)
  if lead == 0 { one.2 < other.2 } else { lead > 0 }
}

// What the member was offered when they last asked.
pub fn State.offer_to(self, member: Str, survey: Str) -> List<SquareId> {
  @offers.get((member, survey)) else []
}

// The squares of that offer that have to stay in the next one.
pub fn State.standing_offer(self, member: Str, survey: Str) -> List<SquareId> {
  // The rule on offers relies on this function too, so it can't catch a mistake here.
  claim if @offers.row((member, survey)) is some(offered) {
    result == offered.filter(id => (@fieldwork.row(id) else Fieldwork {}).stays_offered_to(member))
  }

  @offer_to(member, survey).filter(id => @fieldwork_at(id).stays_offered_to(member))
}

proof fn counts_by_rank<T: Exact>(items: [T], test: fn(T) -> Bool, test_rank: fn(Int) -> Bool) {
  require every rank, item in items { test(item) == test_rank(rank) }
  claim items.count(test) == range_list(0, items.size).count(test_rank)

  if not items.is_empty() { counts_by_rank(items[..items.size - 1], test, test_rank) }
}
