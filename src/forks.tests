import ./driver { Driver, editing }
import ./problems { problems_in }
import ./sketches { laid_by_hand }
import ./written_files { WrittenArrow, WrittenFile, WrittenGroup, lettered_boxes, saved_fork }

const fork_warning = `! These look joined: the arrow from "A" to "B" and the arrow from "C" to "A".`

test "a saved fork stays, with its warning, while other things change" {
  opened = saved_fork.open()
  var editor = editing(opened)
  expect editor.screen().contains(fork_warning)
  editor.press_at(40, 20, "b\rJ")
  expect editor.state.laid().lines == opened.lines and editor.screen().contains(fork_warning)
}

test "two turns of one line are no fork, and nor are two straight arrowheads" {
  laid = laid_by_hand(
    [(0, 0), (1, 8), (14, 0), (14, 8)],
    [(0, 1), (2, 3), (2, 3)],
    [[(3, 3), (3, 5), (4, 5), (4, 7)], [(17, 3), (17, 7)], [(18, 3), (18, 7)]],
  )
  editor = editing(laid)
  expect editor.state.laid().lines == laid.lines and not editor.has_warning()
}

// The first line runs straight up, from 5,9 to its arrowhead at 5,3.
fn forks_with_upright(cells: List<(Int, Int)>) -> Int {
  laid = laid_by_hand([(2, 10), (2, 0), (20, 5)], [(0, 1), (1, 2)], [[(5, 9), (5, 3)], cells])
  forks_in(laid).size
}

test "a turn in a line's first cell makes a fork beside an arrowhead, but not beside a stretch" {
  expect forks_with_upright([(6, 3), (23, 3), (23, 4)]) == 1
  expect forks_with_upright([(6, 3), (6, 6), (19, 6)]) == 0
}

test "a turn at an arrowhead makes a fork beside a straight arrowhead" {
  laid = laid_by_hand(
    [(2, 10), (2, 0), (20, 2)],
    [(0, 1), (2, 1)],
    [[(5, 9), (5, 3)], [(19, 3), (6, 3)]],
  )
  expect forks_in(laid).size == 1
}

test "turns one above the other are no fork" {
  laid = laid_by_hand(
    [(0, 5), (10, 0), (23, 6), (10, 11)],
    [(0, 1), (2, 3)],
    [[(7, 6), (13, 6), (13, 3)], [(22, 7), (13, 7), (13, 10)]],
  )
  expect forks_in(laid).is_empty()
}

test "an arrow whose only way makes a fork is drawn with it, until r finds another" {
  corners = [(0, 8), (10, 0), (15, 8), (15, 5), (15, 11), (22, 8)]
  var editor = editing(laid_by_hand(corners, [(0, 1)], [[(7, 9), (13, 9), (13, 3)]]))
  editor.press_at(16, 9, "c")
  editor.press_at(1, 9, "\r\r")
  expect editor.state.laid().lines.values()[1].start() == Point { x: 14, y: 9 }
  expect editor.screen().contains("look joined") and not editor.screen().contains("No way through")
  editor.press_at(25, 9, "d")
  expect editor.screen().contains("look joined")
  editor.press_at(16, 9, "nr")
  expect editor.state.laid().lines.size == 2 and not editor.has_warning()
}

test "r on either arrow removes a fork, and u brings it back" {
  opened = saved_fork.open()
  (x, kept) = each((20, 0), (9, 1))
  var editor = editing(opened)
  editor.press_at(x, 6, "r")
  id = opened.drawn.connectors.keys()[kept]
  expect editor.state.laid().lines[id] == opened.lines[id] and not editor.has_warning()
  editor.press("u")
  expect editor.state.laid() == opened and editor.screen().contains(fork_warning)
}

// The best way out of box 3 starts at 22,9, which would leave box 2 only a way that makes a fork.
test "r changes nothing if it would leave more forks" {
  boxes = [(0, 8), (10, 0), (15, 8), (23, 8), (19, 20)]
  walls = [(15, 5), (15, 11), (23, 5), (23, 11), (31, 8), (31, 11)]
  start = laid_by_hand(
    boxes[..] + walls,
    [(0, 1), (3, 4), (2, 0)],
    [
      [(7, 9), (13, 9), (13, 3)],
      [(30, 9), (30, 21), (26, 21)],
      [(22, 9), (22, 15), (3, 15), (3, 11)],
    ],
  )
  var editor = editing(start)
  editor.press_at(16, 9, " ")
  editor.press_at(24, 9, " r")
  expect editor.state.laid().lines == start.lines and editor.screen().contains("No better lines")
}

// An arrow from the group of B and C to A, and two from D to B, with these lines.
fn behind_junction(lines: [List<(Int, Int)>], first_heads: Heads = :one) -> Layout {
  WrittenFile {
    boxes: lettered_boxes([(0, 2), (18, 2), (18, 8), (0, 9)]),
    groups: [WrittenGroup { name: "G", boxes: [1, 2] }],
    connectors: [
      WrittenArrow { from_group: 0, to: 0, heads: first_heads, line: lines[0] },
      WrittenArrow { from: 3, to: 1, line: lines[1] },
      WrittenArrow { from: 3, to: 1, line: lines[2] },
    ],
  }.open()
}

// The third turns at 16,3, where the first one's junction is at 15,3.
const saved_lines: List<List<(Int, Int)>> = [
  [(14, 3), (7, 3)],
  [(3, 8), (3, 6), (21, 6), (21, 5)],
  [(7, 10), (16, 10), (16, 3), (17, 3)],
]

test "a new line doesn't turn right behind another's junction" {
  editor = editing(behind_junction([[], [], []]))
  expect editor.state.laid().lines.size == 3 and not editor.has_warning()
  expect not editor.canvas().contains("┤╭")
}

test "a saved turn behind a junction stays, with one warning, until r is aimed at either arrow" {
  opened = behind_junction(saved_lines)
  var editor = editing(opened)
  ids = opened.drawn.connectors.keys()
  expect editor.row(3) == "|  A  |<-------+.>|  B  |  :"
  expect problems_in(opened) == [:fork(ids[0], ids[2])] and editor.screen().contains("look joined")
  editor.press_at(10, each(3, 10), "r")
  expect editor.state.laid().lines.size == 3 and not editor.has_warning()
}

test "w doesn't put a junction in front of a turn, and the line that turns stays" {
  start = behind_junction(saved_lines, first_heads: :two)
  var editor = editing(start)
  third = start.drawn.connectors.keys()[2]
  expect not editor.has_warning()
  editor.press_at(10, 3, "w")
  expect editor.state.laid().lines[third] == start.lines[third] and not editor.has_warning()
}
