// Which of a group's squares are in the sample, and how a reserve comes in.
part of state

// Finds a square that has been drawn into the sample. A reserve gets 404, as an unknown code does.
pub fn State.find_drawn(self, survey: Str, code: Str) -> SquareId {
  (_, group, rank) =
    error.found(find_code(@squares, @earlier_seasons(survey) + [Text(survey)], code))
  id = (Text(survey), group, rank)
  if not @is_drawn(id) { fail error.not_found() }
  id
}

// How many of a group's squares have been drawn into the sample. This isn't stored, so nothing but
// a recorded access problem can bring in a reserve.
pub fn State.drawn(self, key: GroupKey) -> Int {
  claim result == @sample_size(key)

  group = @groups.get(key) else return 0
  group.drawn(@fieldwork.count_by(it => it.problem_in, key))
}

// The group's target, and one more for each access problem, as far as its reserves go.
pub spec fn State.sample_size(self, key: GroupKey) -> Int {
  group = @groups.row(key) else return 0
  min(group.target + @fieldwork.rows_with(it => it.problem_in, key).size(), group.size)
}

// The squares that have been drawn, in the group's order.
pub fn State.drawn_squares(self, key: GroupKey) -> List<(SquareId, Square)> {
  claim result.size == @sample_size(key)
  claim every rank, (id, square) in result {
    id == (key.0, key.1, rank) and identical(@square_at(id), some(square))
  }

  (drawn, stored_under) = (@drawn(key), @order_key(key))
  squares = @squares.all().under(stored_under).limit(drawn).to_list()

  // A proof doesn't know which rows `limit` keeps, and looking up each rank would be slower.
  is_whole = squares.size == drawn and every rank, (id, _) in squares { id.2 == rank }
  if not is_whole { panic("a group has a square for each rank") }
  if stored_under == key { return squares }
  squares.map(((id, square)) => ((key.0, key.1, id.2), square))
}

fn State.is_drawn(self, id: SquareId) -> Bool { 0 <= id.2 < @drawn((id.0, id.1)) }

// Records an access problem, and returns the reserve that comes in, unless the group has none left.
pub fn State.replace(edit self, id: SquareId, problem: AccessProblem) -> Square? {
  spec key = (id.0, id.1)
  claim if succeeds { @fieldwork.row(id)?.problem == problem }

  // The sample takes in one more square, which is the one that's returned.
  claim if succeeds and @groups.row(key) is some(group) {
    next = (old self).drawn(key)
    @drawn(key) == min(next + 1, group.size) and identical(result, @square_at((id.0, id.1, next)))
  }

  claim every other: GroupKey {
    if fails or other != key { @drawn(other) == (old self).drawn(other) }
  }

  // A season that has a next one is over, unless the clock has been set back.
  @check_is_latest(id.0)
  var work = @fieldwork_at(id)
  work.record_problem(problem)
  next_reserve = @find_square((id.0, id.1, @drawn((id.0, id.1))))
  @fieldwork.put(id, work)
  next_reserve
}
