import ./sketches { line_through, nth_connector, sketch }

fn lays(edit layout: Layout, connector: Int, cells: [(Int, Int)]) -> Bool {
  layout.lay_line(nth_connector(layout.drawn, connector), line_through(cells))
}

test "a line has to go round a box that's in its way" {
  var layout = Layout(sketch([(0, 0), (20, 0), (10, 0)], [(0, 1)]))
  expect not lays(edit layout, 0, [(7, 1), (19, 1)])
  expect not lays(edit layout, 0, [(7, 1), (8, 1), (8, 2), (18, 2), (18, 1), (19, 1)])
  expect layout.blocked_connectors().size == 1
  expect lays(edit layout, 0, [(3, 3), (23, 3)])
  expect layout.blocked_connectors().is_empty()
}

test "a line has to lead from a side of its first box to a side of its second" {
  var layout = Layout(sketch([(0, 0), (20, 0)], [(0, 1)]))
  expect not lays(edit layout, 0, [(8, 1), (19, 1)])
  expect not lays(edit layout, 0, [(19, 1), (7, 1)])
  expect not lays(edit layout, 0, [(7, 0), (19, 0)])
  expect lays(edit layout, 0, [(7, 1), (19, 1)])
}

test "a line can't be joined where another box covers the border" {
  var layout = Layout(sketch([(0, 0), (20, 0), (20, 1)], [(0, 1)]))
  expect not lays(edit layout, 0, [(7, 1), (19, 1)])
}

test "two connectors can't share a line, but one can be laid again" {
  var layout = Layout(sketch([(0, 0), (20, 0)], [(0, 1), (0, 1)]))
  expect lays(edit layout, 0, [(7, 1), (19, 1)]) and lays(edit layout, 0, [(7, 1), (19, 1)])
  expect not lays(edit layout, 1, [(7, 1), (19, 1)])
}
