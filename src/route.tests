import ./sketches { line_through, points_at }

test "a path is refused if it's empty, slants, doubles back or meets itself" {
  expect Route.through([]) is none
  expect Route.through(points_at([(0, 0), (1, 1)])) is none
  expect Route.through(points_at([(0, 0), (0, 0)])) is none
  expect Route.through(points_at([(0, 0), (5, 0), (2, 0)])) is none
  expect Route.through(points_at([(0, 0), (5, 0), (5, 2), (2, 2), (2, -2)])) is none
}

test "lines may cross or run side by side, but not share a stretch, a bend or an end" {
  line = line_through([(0, 0), (6, 0), (6, 4)])
  expect line.only_crosses(line_through([(3, -1), (3, 1)]))
  expect line.only_crosses(line_through([(0, 1), (5, 1)]))
  expect not line.only_crosses(line_through([(2, 0), (4, 0)]))
  expect not line.only_crosses(line_through([(-2, 0), (9, 0)]))
  expect not line.only_crosses(line_through([(3, 3), (3, 0)]))
  expect not line.only_crosses(line_through([(0, -1), (0, 1)]))
}
