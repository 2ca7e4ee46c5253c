import ../cells { turns_of }
import ../diagram { Diagram }
import ../geometry { Direction }
import ../label { Label }
import ../sketches { laid_by_hand, nth_box, nth_connector, sketch }
import ./edits { moved, nth_line, routed }
import ./router { reroute }

test "a box that's dragged across a line pushes it aside, and leaves it straight again" {
  start = routed([(0, 0), (40, 0), (20, -8)], [(0, 1)])
  var laid = start
  for step in 1..=16 {
    laid = moved(laid, [2], 0, 1)
    expect nth_line(laid, 0) is some(line)
      and not line.touches(laid.drawn.box(nth_box(laid.drawn, 2)).rect)
    if step < 7 { expect laid.lines == start.lines }
  }

  expect laid.lines == start.lines
}

test "a group that's dragged across a line leaves it straight again" {
  var drawn = sketch([(0, 0), (60, 0), (30, -9)], [(0, 1)])
  drawn.relabel(:group(drawn.group([:box(nth_box(drawn, 2))])), Label("name"))
  start = reroute(Layout(Diagram.new()), drawn)
  var laid = start
  for _ in 0..20 { laid = moved(laid, [2], 0, 1) }
  expect laid.lines == start.lines
}

type Growth = Int where 0 <= it <= 30

test "a line ends up straight when a box of any size is dragged across it, or it across the box" (
  wider: Growth,
  taller: Growth,
  is_upright: Bool,
  is_line_dragged: Bool,
) {
  set_time_limit(120s)
  (far, aside, dx, dy) = if is_upright {
    ((0, 60), (9, 12), 1, 0)
  } else {
    ((70, 0), (18, 5), 0, 1)
  }

  var drawn = sketch([(0, 0), far, aside], [(0, 1)])
  drawn.resize([:box(nth_box(drawn, 2))], wider, taller)
  var laid = reroute(Layout(Diagram.new()), drawn)
  for _ in 0..50 {
    laid = if is_line_dragged { moved(laid, [0, 1], dx, dy) } else { moved(laid, [2], -dx, -dy) }
  }

  id = nth_connector(drawn, 0)
  expect turns_of(laid, id, laid.lines[id]).is_empty()
}

test "a box with no arrows doesn't send a line along a way that was just as free before" {
  start = routed([(13, 0), (13, 10), (0, 10), (0, 5)], [(1, 2), (2, 1), (2, 1), (1, 0)])
  side = each(Direction.right, :left, :up)  // Below it, it would land on the line.
  expect moved(start, [3], side.dx, side.dy).lines == start.lines
}

test "a box that leaves doesn't send a line along a way that was its best even beside the box" {
  start =
    laid_by_hand([(0, 0), (40, 0), (20, 2)], [(0, 1)], [[(3, -1), (3, -2), (43, -2), (43, -1)]])
  expect moved(start, [2], 0, 1).lines == start.lines
}
