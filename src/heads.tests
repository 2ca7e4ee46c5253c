// The keys w and v.
import ./driver { Driver, a_to_b, editing, lettered }
import ./fork_model { forked_pairs }
import ./reading { check_readable }
import ./sketches { laid_by_hand, line_through, nth_connector }

test "w steps through the heads and v swaps the ends, and each press is saved and undone" {
  var editor = a_to_b(13)
  rows = [
    "|  A  +----->|  B  |",
    "|  A  |<---->|  B  |",
    "|  A  +------+  B  |",
    "|  A  +----->|  B  |",
    "|  A  |<-----+  B  |",
  ]
  for n, key in ["", "w", "w", "w", "v"] {
    editor.press(key)
    expect editor.row(1) == rows[n]
      and editing(editor.state.laid()).state.laid() == editor.state.laid()
  }

  for n in reverse 0..4 {
    editor.press("u")
    expect editor.row(1) == rows[n]
  }
}

test "a line of one cell can be turned round, but two heads need a new one" {
  var editor = a_to_b(8)
  editor.press("v")
  expect editor.row(1) == "|  A  |<+  B  |"
  editor.press("w")
  expect editor.state.laid().lines.values()[0].points.size > 1 and not editor.has_warning()
  check_readable(editor.state.laid())
}

test "a head that would make a fork gets a new line, and the other line stays" {
  start =
    laid_by_hand([(2, 1), (3, 8), (11, 3)], [(0, 1), (0, 2)], [[(6, 4), (6, 7)], [(7, 4), (10, 4)]])
  var editor = editing(start)
  expect not editor.has_warning()
  editor.press_at(6, 5, each("v", "w"))
  lines = editor.state.drawn().connectors.map((id, _) => editor.state.laid().lines[id])
  expect lines[0].bounds != start.lines.values()[0].bounds
    and lines[1] == line_through([(7, 4), (10, 4)])
  expect forked_pairs(editor.state.laid()).is_empty() and not editor.has_warning()
}

test "w and v act on each marked arrow in one step, and not on the one that has the focus" {
  var editor = a_to_b(30)
  editor.press("\tc\t\r\r\tc\t\r\rn n n")
  before = copy editor.state.laid()
  editor.press(each("w", "v"))
  expect editor.state.drawn().connectors.map((id, now) => now != before.drawn.connector(id))
    == [true, true, false]
  editor.press("u")
  expect editor.state.laid() == before
}

test "w and v reach an arrow that has no line" {
  (key, row) = each(("w", "|  A  |<---->|  B  |"), ("v", "|  A  |<-----+  B  |"))
  var editor = a_to_b(13)
  editor.press("\t\t" + "H".repeat(13))
  expect editor.screen().contains("No way through")
  editor.press(" n{key}" + "L".repeat(13))
  expect editor.row(1) == row
}

test "with no arrow chosen, w and v say so" {
  expect Driver("bA\r" + each("w", "v")).screen().contains("Put the cursor on an arrow")
}

test "four heads aren't drawn in a square, where they could be paired either way" {
  var editor = editing(
    laid_by_hand(
      [(-7, -1), (0, -3), (2, 0), (-5, 2)],
      [(0, 1), (2, 3)],
      [[(0, 0), (1, 0)], [(1, 1), (0, 1)]],
    )
  )
  editor.press_at(0, 1, "w")
  editor.press_at(0, 0, "w")
  expect editor.state.laid().lines.values().has(line_through([(1, 1), (0, 1)]))
  expect editor.state.laid().lines.size == 2 and not editor.has_warning()
  check_readable(editor.state.laid())
}

test "a nudge doesn't carry four heads into a square, so the file opens as the screen was" {
  (marked, key, still) = each(([(15, 12), (8, 14)], "K", 0), ([(6, 10), (13, 8)], "J", 1))
  var editor = editing(
    laid_by_hand(
      [(3, 9), (10, 7), (12, 11), (5, 13)],
      [(0, 1), (3, 2)],
      [[(10, 10), (11, 10)], [(10, 12), (11, 12)]],
    )
  )
  for y in [10, 12] { editor.press_at(10, y, "w") }
  before = copy editor.state.laid()
  for (x, y) in marked { editor.press_at(x, y, " ") }
  editor.press(key)
  (after, id) = (editor.state.laid(), nth_connector(before.drawn, still))
  expect after.lines[id] == before.lines[id] and after.lines.size == 2 and not editor.has_warning()
  expect editing(after).state.laid() == after
  check_readable(after)
}

test "two short arrows with two heads can be told apart, with a line between them" {
  var editor = editing(
    laid_by_hand(
      [(0, 0), (0, 5)],
      [(0, 1), (0, 1), (0, 1)],
      [[(2, 3), (2, 4)], [(3, 3), (3, 4)], [(4, 3), (4, 4)]],
    )
  )
  editor.press("nwnwwnw")
  expect editor.row(3) == "  ^|^" and editor.row(4) == "  v|v"
  check_readable(editor.state.laid())
}
