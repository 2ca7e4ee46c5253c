// Arrows that end on a group's outline.
import ./driver { Driver, editing, lettered }
import ./layout { Layout }
import ./reading { check_readable }
import ./sketches { line_through, nth_connector }
import ./written_files { WrittenArrow, WrittenFile, WrittenGroup, lettered_boxes }

// A is at 0,0, with an arrow to the group G. That holds B at 16,2 and C at 26,2, and has the focus.
fn a_to_group() -> Driver {
  var editor = lettered([(0, 2), (16, 2), (26, 2)])
  editor.press(" ")
  editor.press_at(16, 2, " gG\r")
  editor.press_at(0, 2, "c\t\t\t\r\r")
  editor
}

test "an arrow ends just outside an outline, or at a junction on it" {
  var editor = a_to_group()
  expect editor.state.laid().lines.values() == [line_through([(7, 3), (12, 3)])]
  expect editor.row(3) == "|  A  +----->:  |  B  |   |  C  |  :"
  editor.press("nv")
  expect editor.row(3) == "|  A  |<-----+  |  B  |   |  C  |  :"
  expect editor.canvas().contains("│  A  │◄─────┤  │  B  │")
  expect editing(editor.state.laid()).canvas() == editor.canvas()
}

test "a line can't end at a group's corner or name, or go through the group" {
  var laid = copy a_to_group().state.laid()
  id = nth_connector(laid.drawn, 0)
  expect not laid.lay_line(id, line_through([(3, 1), (3, 0), (12, 0)]))
  expect not laid.lay_line(id, line_through([(3, 1), (3, -1), (each(15..=17), -1)]))
  expect not laid.lay_line(id, line_through([(3, 5), (36, 5)]))
  expect laid.lay_line(id, line_through([(3, 1), (3, -1), (18, -1)]))
}

// Checks that the last key was refused, so that u takes back the arrow from A.
fn check_refused(edit editor: Driver, before: Layout) {
  expect editor.screen().contains("An arrow can't join a group to something inside it.")
  expect editor.state.laid() == before
  editor.press("\x1bu")
  expect editor.state.drawn().connectors.is_empty()
}

test "a group can't be connected to its member, either way round" {
  (from, to) = each((16, 13), (13, 16))
  var editor = a_to_group()
  editor.press_at(from, 2, "c")
  editor.press_at(to, 2, "\r")
  check_refused(edit editor, a_to_group().state.laid())
}

test "i can't put a box inside a group that it's joined to" {
  var editor = a_to_group()
  editor.press_at(0, 2, " ")
  editor.press_at(24, 3, "i")
  check_refused(edit editor, a_to_group().state.laid())
}

test "a group can't be joined to what it holds at any depth, but a member can to an inner group" {
  var editor = a_to_group()
  editor.press_at(16, 2, "g\r")
  editor.press_at(17, 2, "c")
  editor.press_at(10, 2, "\r")
  expect editor.screen().contains("something inside it")
  editor.press_at(0, 2, "\x1b ")
  editor.press_at(15, 2, "i")
  expect editor.screen().contains("something inside it")
  editor.press_at(28, 2, "\x1bc")
  editor.press_at(13, 2, "\r\r")
  expect editor.state.laid().lines.size == 2 and not editor.has_warning()
  check_readable(editor.state.laid())
}

test "however a group goes, its arrows go too, and the editor says how many" {
  var editor = a_to_group()
  before = copy editor.state.laid()
  keys = each("G", "d", "\t\t \t d", "\t\t \t fjjfi", "\t \t \t g")
  editor.press(keys)
  expect editor.state.drawn().connectors.is_empty()
  expect editor.state.drawn().boxes.size == if keys.ends_with("d") { 1 } else { 3 }
  expect editor.screen().contains("1 arrow went with the group.")
  editor.press("\x1bu")
  expect editor.state.laid() == before
}

test "an arrow between two groups that both go is counted once, and their boxes' arrow stays" {
  opened = WrittenFile {
    boxes: lettered_boxes([(0, 0), (30, 0)]),
    groups: [WrittenGroup { name: "G", boxes: [0] }, WrittenGroup { name: "H", boxes: [1] }],
    connectors: [WrittenArrow { from_group: 0, to_group: 1 }, WrittenArrow { from: 0, to: 1 }],
  }.open()

  var editor = editing(opened)
  editor.press(" \t G")
  drawn = editor.state.drawn()
  expect editor.screen().contains("1 arrow went with the groups.")
  expect drawn.groups.is_empty() and drawn.boxes == opened.drawn.boxes
  expect drawn.connectors.values() == [opened.drawn.connectors.values()[1]]
}

test "a group can have a loop, which is copied and counted with it" {
  var editor = a_to_group()
  editor.press("c\rPOLL\ry")
  editor.press_at(13, 12, "p")
  expect editor.state.laid().labels.size == 2 and not editor.has_warning()
  check_readable(editor.state.laid())
  editor.press_at(13, 0, "G")
  expect editor.screen().contains("2 arrows went with the group.")
}

test "a copy has the arrows whose ends are both copied, with their heads" {
  var editor = a_to_group()
  editor.press("nw\t \t y")
  editor.press_at(0, 20, "p")
  expect editor.row(3) == "|  A  |<---->:  |  B  |   |  C  |  :" and editor.row(23) == editor.row(3)
  editor.press_at(13, 0, "\x1by")
  editor.press_at(0, 40, "p")
  expect editor.state.drawn().groups.size == 3 and editor.state.drawn().connectors.size == 2
}

test "r on a group reaches its own arrows" {
  straight = copy a_to_group().state.laid()
  var bent = copy straight
  expect bent.lay_line(nth_connector(bent.drawn, 0), line_through([(3, 5), (12, 5)]))
  var editor = editing(bent)
  editor.press("r")
  expect editor.state.laid().lines.values() == straight.lines.values()
}

test "a line stays as the outline grows, and moves along when all of both ends do" {
  var editor = a_to_group()
  editor.press_at(26, 2, "JJJJ")
  expect editor.state.laid().lines.values() == [line_through([(7, 3), (12, 3)])]
  editor.press_at(13, 0, " \t J")
  expect editor.state.laid().lines.values() == [line_through([(7, 4), (12, 4)])]
}

test "a line stays even if the reshaped outline would let it be straight" {
  var editor = a_to_group()
  editor.press_at(0, 2, "JJJJJ")
  before = copy editor.state.laid().lines
  editor.press_at(26, 2, "J".repeat(8))
  expect before.values()[0].points.size == 3 and editor.state.laid().lines == before
}

test "a line is found afresh if the name grows over its end" {
  var laid = copy a_to_group().state.laid()
  expect laid.lay_line(nth_connector(laid.drawn, 0), line_through([(3, 1), (3, -1), (18, -1)]))
  var editor = editing(laid)
  editor.press("eROUP\r")
  expect editor.state.laid().lines.values() == [line_through([(7, 3), (12, 3)])]
}
