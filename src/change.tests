import ./group { max_group_size }

// Each group is its size, its paired squares, and their half birds before and after.
fn figures(groups: [(GroupSize, Int, Int, Int)]) -> Text {
  var change = Change()
  for (size, squares, before, after) in groups { change.add_group(size, squares, before, after) }
  (before, after) = change.per_square() else return "nothing"
  "{before} {after} {change.percent().map(it => it.text()) else "null"}"
}

test "groups weigh as much as their share of the map" {
  expect figures([(30, 2, 30, 22), (10, 1, 0, 0)]) == "5.6250 4.1250 -26.7"
  expect figures([(30, 2, 0, 0), (10, 1, 40, 60)]) == "5.0000 7.5000 50.0"
  expect figures([(30, 1, 0, 6)]) == "0.0000 3.0000 null"
  expect figures([(30, 1, 6, 0)]) == "3.0000 0.0000 -100.0"
  expect figures([]) == "nothing"
}

test "a rare bird's percentage comes from the unrounded figures" {
  expect figures([(3, 3, 2, 4), (20_000, 1, 0, 0), (20_000, 1, 0, 0)]) == "0.0000 0.0000 100.0"
  expect figures([(1, 3, 1, 2_000)]) == "0.1667 333.3333 199900.0"
}

test "a half goes to the even digit, even after thirds and sevenths" {
  expect figures([(1, 3, 400, 401), (1, 7, 400, 401)]).ends_with(" 0.2")
  expect figures([(1, 3, 400, 403), (1, 7, 400, 403)]).ends_with(" 0.8")
  expect figures([(1, 3, 20_000, 19_999)]).ends_with(" 0.0")
}

test "the largest rise on the largest map fits, however many squares each group has" {
  var groups: List<(GroupSize, Int, Int, Int)> = [(1, 1, 1, 2_000_000)]
  for number in 1..5_000 {
    squares = 1 + number % 400
    groups.push((max_group_size, squares, 0, 2_000_000 * squares))
  }

  expect figures(groups) == "0.0000 1000000.0000 19996000199999900.0"
}
