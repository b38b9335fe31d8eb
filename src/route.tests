const a = Plot { row: 1, column: 1 }
const b = Plot { row: 1, column: 2 }
const c = Plot { row: 2, column: 2 }

test "a walk visits each plot in order, in either direction" {
  route = Route([a, b, c])
  expect route.walk(:forward) == [a, b, c]
  expect route.walk(:backward) == [c, b, a]
}

test "a walker can turn round at any plot" {
  route = Route([a, b, c])
  expect route.next(b, :forward) == 2
  expect route.next(b, :backward) == 0
}

test "an empty route ends at once" { expect Route([]).walk(each(Direction.all)).is_empty() }

test "a plot that's off the route has no next plot" {
  expect Route([a, b]).next(c, each(Direction.all)) fails NotOnRoute {}
}
