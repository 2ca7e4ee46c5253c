import ./document
import ./driver { editing }
import ./problems { problems_in }

// An arrow from B to A is labeled, and one from A to C isn't. These are the rest of their fields.
fn three_boxes(first: Str, second: Str) -> Layout {
  document.decode("""
    \{
      "boxes": [\{"x":11,"y":6,"label":"A"}, \{"x":24,"y":5,"label":"B"}, \{"x":12,"y":0,"label":"C"}],
      "connectors": [\{"from":1,"to":0,"label":"reads on demand"{first}}, \{"from":0,"to":2{second}}]
    }
    """)
}

test "a label goes against its own line, and not just by its corner" {
  editor = editing(three_boxes("", ""))
  expect editor.row(5) == "|  reads on demand +-----+"
  expect editor.row(6) == "|     +-----+ .----+  B  |" and not editor.has_warning()
}

test "so does the first label of two arrows between the same boxes" {
  boxes = `"boxes":[{"x":0,"y":0},{"x":13,"y":1}]`
  arrows = `"connectors":[{"from":1,"to":0,"label":"retry"},{"from":1,"to":0}]`
  laid = document.decode("\{{boxes},{arrows}}")
  expect laid.lines.values()[0].points[0] == Point { x: 12, y: 2 }
  expect laid.labels.values()[0].top == 3 and problems_in(laid).is_empty()
}

test "a saved label that may be misread stays, with a warning, until r is aimed at its arrow" {
  opened = three_boxes(
    `,"line":[[23,6],[19,6],[19,7],[18,7]],"label_at":[2,5]`,
    `,"line":[[10,7],[1,7],[1,1],[11,1]]`,
  )
  var editor = editing(opened)
  expect editor.row(5) == "| reads on demand      +-----+"
    and editor.screen().contains("may be misread")
  editor.press_at(40, 20, "b\rJ")
  expect editor.state.laid().labels == opened.labels and editor.screen().contains("may be misread")
  editor.press_at(21, 6, "r")
  expect editor.state.laid().labels.size == 1 and not editor.has_warning()
}
