// The whole sample rests on the shuffle, so these count how often it gives each outcome.

// Shuffles a group, and returns where each of its squares had been as loaded.
fn random_order(size: Int) -> List<Int> {
  loaded = List.filled_by(size, i => Square { code: "{i}", latitude: 0.0, longitude: 0.0 })
  shuffled(loaded).map(square => square.code.to_int() else panic("the codes are numbers"))
}

// Whether these could be the counts of equally likely outcomes. Each has to be within six standard
// deviations of the mean, which a fair count misses about twice in a billion tries.
fn is_even(counts: [Int]) -> Bool {
  mean = F64(counts.sum()) / F64(counts.size)
  counts.all(count => (F64(count) - mean).abs() <= 6.0 * mean.sqrt())
}

test "every order of a small group is as likely as any other" {
  (size, orders) = each((1, 1), (2, 2), (3, 6), (4, 24))
  var seen = Map<List<Int>, Int>()
  for _ in 0..orders * 4_000 { seen.increment(random_order(size)) }
  expect seen.size == orders and is_even(seen.values())
}

test "every square is as likely to get each rank, wherever it was in the list" {
  var seen = List.filled(20 * 20, 0)
  for _ in 0..10_000 {
    for rank, loaded_at in random_order(20) { seen[20 * rank + loaded_at] += 1 }
  }

  expect is_even(seen)
}

test "the largest group's sample comes evenly from all of its list" {
  var by_tenth = List.filled(10, 0)
  for _ in 0..10 {
    for loaded_at in random_order(max_group_size)[..1_000] {
      by_tenth[10 * loaded_at / max_group_size] += 1
    }
  }

  expect is_even(by_tenth)
}

// A seed that had few values would pass the tests above, but would give some orders twice.
test "no two loads get the same order" {
  expect Set.of(List.filled_by(5_000, _ => random_order(20))).size == 5_000
}
