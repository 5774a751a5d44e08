const home = Reach { latitude: 52.0, longitude: 0.0, range_km: 50 }

fn candidate(group: Str, rank: Int, km_away: Int) -> Candidate {
  square = Square { code: "a", latitude: 52.0 + F64(km_away) * 0.009, longitude: 0.0 }
  Candidate { id: ("s", group, rank), square, vacant: 5, target: 5 }
}

test "an offer goes by the random order, and not by distance" {
  farms = [candidate("farm", 0, 60), candidate("farm", 1, 49), candidate("farm", 2, 30)]
  lakes = [candidate("lake", 0, 40), candidate("lake", 3, 0)]
  expect fill([], farms[..] + lakes, home) == [lakes[0].id, farms[1].id, farms[2].id]
}

test "the group with the largest share vacant comes first" {
  lake = Candidate { ..candidate("lake", 0, 1), vacant: 10, target: 40 }
  farm = Candidate { ..candidate("farm", 4, 49), vacant: 2, target: 5 }
  expect fill([], [lake, farm], home) == [farm.id, lake.id]
}

test "a square keeps its place when a more needed one turns up" {
  (first, fifth) = (candidate("farm", 0, 1), candidate("farm", 4, 1))
  expect fill([fifth.id], [first, fifth], home) == [fifth.id, first.id]
}

test "asking again changes nothing" (squares: List<(u8, u8)>) {
  candidates = squares.map(((rank, km_away)) => candidate("farm", rank, km_away))
  offer = fill([], candidates, home)
  expect fill(offer, candidates.reversed(), home) == offer
  expect Set.of(offer).size == offer.size
}
