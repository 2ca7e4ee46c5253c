import ./driver { Driver, editing, lettered }
import ./written_files { WrittenArrow, WrittenFile, WrittenGroup, boxes_at, lettered_boxes }

// A is at the top left, and B is to its right. The cursor is on B.
const two_boxes = "bA\rllllllllllbB\r"

fn corners(editor: Driver) -> List<(Int, Int)> {
  editor.state.drawn().boxes.map((_, box) => (box.rect.left, box.rect.top))
}

test "a capital letter or Shift and an arrow nudges a box" {
  expect corners(Driver(two_boxes + "JJL\x1b[1;2C\x1b[1;2A")) == [(2, 1), (14, 2)]
  expect corners(Driver(two_boxes + "fJH")) == [(2, 1), (4, 5)]
}

test "a box keeps the focus as it passes under another" {
  expect corners(Driver(two_boxes + "\t" + "L".repeat(20))) == [(22, 1), (12, 1)]
}

test "marked boxes move together, until Esc" {
  expect corners(Driver(two_boxes + " \t J\x1bJ")) == [(2, 3), (12, 2)]
}

test "Tab and Shift-Tab go round the boxes" {
  expect Driver(two_boxes + "\t").state.cursor == Point { x: 5, y: 2 }
  expect Driver(two_boxes + "\t\x1b[Z").state.cursor == Point { x: 15, y: 2 }
}

test "a box is resized, but not below its label, and keeps its size when it's relabeled" {
  var editor = Driver("bwide\r>>>>++")
  editor.press("e\x7f\x7f\r")
  expect editor.canvas() == """
    ┌──────────┐
    │          │
    │    wi    │
    │          │
    └──────────┘
    """
  editor.press("f<--")
  expect editor.canvas() == Driver("bwi\r").canvas() and editor.screen().contains("smaller")
}

test "d deletes the box under the cursor, or the marked ones" {
  expect corners(Driver(two_boxes + "d")) == [(2, 1)]
  expect corners(Driver(two_boxes + " \t dJ")) == []
}

test "a new box with its label is one step, and so is a run of nudges" {
  var editor = Driver(two_boxes + "JJLL>>u")
  expect corners(editor) == [(2, 1), (14, 3)]
  editor.press("u")
  expect editor.canvas() == Driver(two_boxes).canvas()
  editor.press("u")
  expect editor.canvas() == Driver("bA\r").canvas()
  editor.press("UUU")
  expect editor.canvas() == Driver(two_boxes + "JJLL>>").canvas()
}

test "nudges of two boxes are undone separately" {
  expect corners(Driver(two_boxes + "J\tJu")) == [(2, 1), (12, 2)]
}

test "an edit ends what can be redone, unless it changes nothing" {
  expect Driver(two_boxes + "JuLU").screen().contains("nothing to redo")
  expect corners(Driver(two_boxes + "Jue\r<U")) == [(2, 1), (12, 2)]
}

const connected = two_boxes + "\tc\t\r\r"

test "an arrow needs a box to point to, and Esc gives it up" {
  expect Driver(two_boxes + "ch\r").screen().contains("the box that the arrow points to")
  expect Driver(two_boxes + "c\t\x1b").state.drawn().connectors.is_empty()
  expect Driver(connected).canvas().contains("│  A  ├──►│  B  │")
}

test "an arrow is deleted under the cursor, after n, or with one of its boxes" {
  expect Driver(connected + each("hhhhhd", "nd")).canvas() == Driver(two_boxes).canvas()
  expect Driver(connected + "d").canvas() == Driver("bA\r").canvas()
}

test "n reaches an arrow that has no line" {
  var editor = Driver(connected + "H".repeat(10))
  expect editor.screen().contains("No way through")
  editor.press("nd")
  expect editor.state.drawn().connectors.is_empty() and editor.state.drawn().boxes.size == 2
}

test "c starts from the box that Tab chose, though another covers its middle" {
  var editor = Driver("bA\rllbB\rfjjjfbC\r\t")
  expect editor.screen().contains(`On "A"`)
  editor.press("c\t\t\r\rn")
  expect editor.screen().contains(`On the arrow from "A" to "C"`)
}

test "r takes a better way that has opened, and can be undone" {
  var editor = Driver(connected + "\tc\t\r\rnd")
  bent = editor.canvas()
  editor.press("r")
  expect editor.canvas() == Driver(connected).canvas() and editor.canvas() != bent
  editor.press("u")
  expect editor.canvas() == bent
}

test "r doesn't straighten one arrow across another's only way in" {
  ends = boxes_at([(-10, 0), (30, 0), (10, -20), (10, 2)])
  walls = boxes_at([(5, 3), (15, 3), (10, 5)])
  detour = WrittenArrow { from: 0, to: 1, line: [(-7, -1), (-7, -9), (33, -9), (33, -1)] }
  file = WrittenFile { boxes: ends + walls, connectors: [detour, WrittenArrow { from: 2, to: 3 }] }
  var editor = editing(file.open())
  editor.press_at(-20, 0, "r")
  expect editor.state.laid().lines.size == 2 and editor.screen().contains("No better lines")
}

const grouped = connected + " \t gpair\r"

fn member_count(editor: Driver) -> Size { editor.state.drawn().nesting.parents.size }

test "a group moves as one, and a box in it can still move alone" {
  expect corners(Driver(grouped + "JL")) == [(3, 2), (13, 2)]
  expect corners(Driver(grouped + "\tJ")) == [(2, 2), (12, 1)]
}

test "G ungroups, and a group with its name is one step" {
  expect Driver(grouped + each("G", "u")).canvas() == Driver(connected).canvas()
}

test "a label that had no room inside a group comes back when the group goes" {
  var editor = Driver(grouped + "\tnesends mail\r")
  expect editor.screen().contains("No room for the label")
  editor.press("\tG")
  expect editor.state.drawn().groups.is_empty() and editor.canvas().contains("sends mail")
}

test "a new box joins the group that it's in, and i moves boxes in and out" {
  var editor = Driver(grouped)
  editor.press_at(2, 4, "bC\r")
  expect member_count(editor) == 3
  editor.press(" ")
  editor.press_at(40, 4, "i")
  expect member_count(editor) == 2
  editor.press_at(3, 5, " ")
  editor.press_at(12, 0, "i")
  expect member_count(editor) == 3
  expect Driver(grouped + " i").screen().contains("can't be inside itself")
}

test "a lines boxes up with the first that was marked" {
  (key, expected) = each(
    ("l", (2, 20)),
    ("c", (4, 20)),
    ("r", (6, 20)),
    ("t", (30, 1)),
    ("m", (30, 2)),
    ("b", (30, 3)),
    ("\x1b", (30, 20)),
  )
  var editor = Driver("b\r>>>>++ ")
  editor.press_at(30, 20, "b\r\t \t a{key}")
  expect corners(editor) == [(2, 1), expected]
}

test "a group is lined up by its outline, and moves as one" {
  var editor = Driver(grouped)
  editor.press_at(40, 20, "b\r \t al")
  expect corners(editor) == [(43, 1), (53, 1), (40, 20)]
}

test "a pasted group has its own boxes, name and arrows" {
  var editor = Driver(grouped + "y")
  original = editor.canvas()
  editor.press_at(-1, 7, "p")
  expect editor.canvas() == "{original}\n\n{original}"
  editor.press("L")
  expect corners(editor) == [(2, 1), (12, 1), (3, 9), (13, 9)]
}

test "a copy of one member has no group, nor arrows that lead out of it" {
  var editor = Driver(grouped + "\ty")
  editor.press_at(2, 10, "p")
  drawn = editor.state.drawn()
  expect drawn.boxes.size == 3 and drawn.connectors.size == 1 and member_count(editor) == 2
}

test "what was copied can be pasted after it's deleted" {
  expect Driver(connected + " \t y" + "d\tdp").canvas() == Driver(connected).canvas()
}

test "an edit that would leave the canvas is refused" {
  var editor = editing(WrittenFile { boxes: boxes_at([(999_994, 0)]) }.open())
  editor.press(each("L", ">", "b", "g", "yp"))
  expect editor.screen().contains("past the edge") and not editor.state.has_unsaved_changes()
}

test "the cursor stays on the focused box when undo or resizing moves it away" {
  editor = Driver(two_boxes + each("fJJfu", "f>flllllllllf<f") + "c\t\r\r")
  expect editor.state.drawn().connectors.size == 1
}

test "nudges of marked boxes are one step, even with the cursor on nothing" {
  expect corners(Driver(two_boxes + " jjjjJJJu")) == [(2, 1), (12, 1)]
}

test "two arrows between the same boxes are told apart by their labels" {
  editor = Driver(two_boxes + "c\t\rone\rc\t\rtwo\rnn")
  expect editor.screen().contains(`On the arrow "two" from "A" to "B"`)
}

test "a key that has nothing to act on says what's missing" {
  (keys, notice) = each(
    ("u", "There's nothing to undo."),
    ("\t", "There are no boxes yet. Press b to add one."),
    ("p", "Copy something with y first."),
    ("x", "There's nothing to export yet."),
    ("bA\rn", "This box has no arrows. Press c to add one."),
    ("bA\ra", "Mark two or more boxes with Space to line them up."),
  )
  expect Driver(keys).screen().contains(notice)
}

test "a second c ends an arrow, = makes a box taller, and Delete deletes it" {
  var editor = editing(WrittenFile { boxes: lettered_boxes([(0, 0), (13, 0)]) }.open())
  editor.press("c\tc\r")
  expect editor.row(1) == "|  A  +----->|  B  |"
  editor.press("=")
  expect editor.state.drawn().boxes.map((_, box) => box.rect.height()) == [3, 4]
  editor.press("\x1b[3~")
  expect corners(editor) == [(0, 0)] and editor.state.drawn().connectors.is_empty()
}

test "a copy that's pasted inside an outline joins the group, which grows round it" {
  file = WrittenFile {
    boxes: lettered_boxes([(0, 0), (30, 0)]),
    groups: [WrittenGroup { name: "G", boxes: [0] }],
  }

  var editor = editing(file.open())
  editor.press_at(31, 1, "y")
  expect editor.screen().contains("Copied 1 box. Press p to paste at the cursor.")
  editor.press_at(1, 3, "p")
  drawn = editor.state.drawn()
  group = drawn.groups.keys()[0]
  expect corners(editor) == [(0, 0), (30, 0), (1, 3)]
  expect drawn.parent_of(:box(drawn.boxes.keys()[2])) == group
  expect editor.state.laid().outlines[group].rect
    == Rect { left: -3, top: -2, right: 10, bottom: 7 }
  expect not editor.has_warning()
}
