// The terms of the claims in offering.stet, which go by the stored rows alone.
part of state

// Nobody has claimed the square, it hasn't been replaced, and its late visit hasn't been made.
spec fn State.is_open(self, id: SquareId) -> Bool {
  work = @fieldwork.row(id) else return true
  work.holder is none and work.problem is none and work.late?.outcome is not some(:counted(_))
}

spec fn State.is_vacant(self, id: SquareId) -> Bool {
  0 <= id.2 < @sample_size((id.0, id.1)) and @is_open(id)
}

// Whether this is a vacant square, with its true place on the map and its group's true need.
spec fn State.is_candidate(self, candidate: Candidate) -> Bool {
  @is_vacant(candidate.id)
    and identical(@square_at(candidate.id), some(candidate.square))
    and candidate.target == @target(candidate.id)
    and candidate.vacant == @vacancies(candidate.id)
}

spec fn State.is_within(self, id: SquareId, reach: Reach) -> Bool {
  @square_at(id) is some(square) and reach.covers(square)
}

// How many of the sample squares in this square's group are open.
spec fn State.vacancies(self, id: SquareId) -> Int {
  range_list(0, @sample_size((id.0, id.1))).count(rank => @is_open((id.0, id.1, rank)))
}

spec fn State.target(self, id: SquareId) -> Int { @groups.row((id.0, id.1))?.target else 0 }

// The group with the larger share of its target vacant comes first, and then the random order.
spec fn State.is_ahead(self, one: SquareId, other: SquareId) -> Bool {
  lead = @vacancies(one) * @target(other) - @vacancies(other) * @target(one)
  if lead == 0 { one.2 < other.2 } else { lead > 0 }
}

proof fn counts_by_rank<T: Exact>(items: [T], test: fn(T) -> Bool, test_rank: fn(Int) -> Bool) {
  require every rank, item in items { test(item) == test_rank(rank) }
  claim items.count(test) == range_list(0, items.size).count(test_rank)

  if not items.is_empty() { counts_by_rank(items[..items.size - 1], test, test_rank) }
}
