import ./cells { cells_of }
import ./driver { Driver, a_to_b, editing, lettered }
import ./picture
import ./problems { problems_in }
import ./reading { exported_glyphs }
import ./sketches { points_at }
import ./written_files { WrittenArrow, WrittenFile, WrittenGroup, boxes_at, saved_fork }

const dashed_arrow = WrittenArrow { from: 0, to: 1, dashed: true }

test "a turn in a line's first cell isn't part of a stretch, and no row ends in a blank" {
  arrow = WrittenArrow { ..dashed_arrow, line: [(7, 1), (7, 7)] }
  laid = WrittenFile { boxes: boxes_at([(0, 0), (4, 8)]), connectors: [arrow] }.open()
  expect picture.export(laid, :plain) == """
    +-----+
    |     +.
    +-----+|

           |

           |
           v
        +-----+
        |     |
        +-----+

    """
}

test "dashed lines are drawn where they cross and on each side, and the count goes on" {
  laid = WrittenFile {
    boxes: boxes_at([(0, 6), (20, 6), (9, 0), (9, 13)]),
    connectors: [dashed_arrow, WrittenArrow { from: 2, to: 3, dashed: true }],
  }.open()

  expect picture.export(laid, :plain) == """
             +-----+
             |     |
             +--+--+
                |

                |
    +-----+     |       +-----+
    |     +- - -)- - -->|     |
    +-----+     |       +-----+
                |

                |
                v
             +-----+
             |     |
             +-----+

    """
}

test "a dashed line is drawn where it crosses an outline and on each side" {
  (x, row) = each((18, "|     +- - - ---->|     |  :"), (19, "|     +- - - - --->|     |  :"))
  laid = WrittenFile {
    boxes: boxes_at([(0, 0), (x, 0)]),
    groups: [WrittenGroup { boxes: [1] }],
    connectors: [dashed_arrow],
  }.open()

  expect picture.export(laid, :plain).lines()[3] == row
}

const solid_row = "|  A  +----->|  B  |"
const dashed_row = "|  A  +- - ->|  B  |"

test "o makes an arrow dashed, and on one of its blanks makes it solid again" {
  var editor = a_to_b(13)
  editor.press("o")
  expect editor.row(1) == dashed_row and editor.screen().contains("│  A  ├─ ─ ─►│  B  │")
  expect editing(editor.state.laid()).row(1) == dashed_row
  editor.press_at(8, 1, "o")
  expect editor.row(1) == solid_row
  editor.press("u")
  expect editor.row(1) == dashed_row
}

test "v and w keep an arrow dashed, and its stretch leaves out its heads" {
  var editor = a_to_b(13)
  for (keys, row) in [
    ("ov", "|  A  |<- - -+  B  |"),
    ("w", "|  A  |<- -->|  B  |"),
    ("w", "|  A  +- - --+  B  |"),
  ] {
    editor.press(keys)
    expect editor.row(1) == row
  }
}

test "each stretch of a bent line is counted by itself" {
  var editor = lettered([(0, 0), (11, 7)])
  editor.press("\tc\t\r\rno")
  glyphs = exported_glyphs(editor.state.laid(), each(picture.Charset.all))
  expect cells_of(editor.state.laid().lines.values()[0]).filter(at => not glyphs.has(at))
    == points_at([(3, 4), (3, 6), (5, 8), (7, 8)])
  expect editor.row(8) == "   '- - -->|  B  |"
}

test "o switches each marked arrow in one step, and a copy stays dashed" {
  var editor = lettered([(0, 0), (13, 0), (0, 4), (13, 4)])
  editor.press("\tc\t\r\rno")
  editor.press_at(3, 5, "c\t\r\r")
  editor.press_at(8, 1, " ")
  editor.press_at(8, 5, " o")
  expect editor.row(1) == solid_row and editor.row(5) == "|  C  +- - ->|  D  |"
  editor.press("u")
  expect editor.row(1) == dashed_row and editor.row(5) == "|  C  +----->|  D  |"
  editor.press("\x1b")
  editor.press_at(3, 1, " \t y")
  editor.press_at(0, 10, "p")
  expect editor.row(11) == dashed_row
}

test "o reaches an arrow that has no line, even if a box is marked" {
  var editor = a_to_b(13)
  editor.press("\t\t" + "H".repeat(13) + " no")
  expect problems_in(editor.state.laid()) is [:no_way_through(_), :overlap(..)]
  editor.press("L".repeat(13))
  expect editor.row(1) == dashed_row
}

test "with no arrow chosen, o says so" {
  expect Driver("bA\ro").screen().contains("Put the cursor on an arrow")
}

test "a dashed line that's too short for a blank has a warning, until it's longer" {
  var editor = a_to_b(10)
  editor.press("o")
  expect editor.row(1) == "|  A  +-->|  B  |"
  expect editor.screen().contains(`! This is dashed but looks solid: the arrow from "A" to "B".`)
  editor.press_at(12, 1, "L")
  expect editor.row(1) == "|  A  +- ->|  B  |" and not editor.has_warning()
}

test "a dashed line looks solid too if it has one cell, or if a crossing takes all of its blanks" {
  (x, is_grouped) = each((8, false), (12, true))
  groups: List<WrittenGroup> = if is_grouped { [WrittenGroup { boxes: [1] }] } else { [] }
  laid =
    WrittenFile { boxes: boxes_at([(0, 0), (x, 0)]), groups, connectors: [dashed_arrow] }.open()
  expect problems_in(laid) is [:looks_solid(_)]
}

test "looking solid is reported after an overlap, and before a fork" {
  var editor = editing(saved_fork.open())
  for (x, y) in [(0, 20), (10, 20), (12, 22)] { editor.press_at(x, y, "b\r") }
  editor.press_at(3, 21, "c\t\r\rno")
  expect problems_in(editor.state.laid()) is [:overlap(..), :looks_solid(_), :fork(..)]
}
