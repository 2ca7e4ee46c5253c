import ./driver { editing }
import ./problems { problems_in }
import ./written_files { WrittenArrow, WrittenFile, boxes_at, lettered_boxes }

const three_boxes = lettered_boxes([(11, 6), (24, 5), (12, 0)])
const b_to_a = WrittenArrow { from: 1, to: 0, label: "reads on demand" }
const a_to_c = WrittenArrow { from: 0, to: 2 }

test "a label goes against its own line, and not just by its corner" {
  editor = editing(WrittenFile { boxes: three_boxes, connectors: [b_to_a, a_to_c] }.open())
  expect editor.row(5) == "|  reads on demand +-----+"
  expect editor.row(6) == "|     +-----+ .----+  B  |" and not editor.has_warning()
}

test "the first label of two arrows between the same boxes goes against its own line" {
  laid = WrittenFile {
    boxes: boxes_at([(0, 0), (13, 1)]),
    connectors: [WrittenArrow { from: 1, to: 0, label: "retry" }, WrittenArrow { from: 1, to: 0 }],
  }.open()

  expect laid.lines.values()[0].points[0] == Point { x: 12, y: 2 }
  expect laid.labels.values()[0].top == 3 and problems_in(laid).is_empty()
}

test "a saved label that may be misread stays, with a warning, until r is aimed at its arrow" {
  opened = WrittenFile {
    boxes: three_boxes,
    connectors: [
      WrittenArrow { ..b_to_a, line: [(23, 6), (19, 6), (19, 7), (18, 7)], label_at: (2, 5) },
      WrittenArrow { ..a_to_c, line: [(10, 7), (1, 7), (1, 1), (11, 1)] },
    ],
  }.open()

  var editor = editing(opened)
  expect editor.row(5) == "| reads on demand      +-----+"
    and editor.screen().contains("may be misread")
  editor.press_at(40, 20, "b\rJ")
  expect editor.state.laid().labels == opened.labels and editor.screen().contains("may be misread")
  editor.press_at(21, 6, "r")
  expect editor.state.laid().labels.size == 1 and not editor.has_warning()
}
