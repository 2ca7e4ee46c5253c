import random
import ../app { App }
import ../crowds { crowded, tangles }
import ../diagram { Diagram, Item }
import ../driver { Driver }
import ../picture
import ../random_edits { random_changes }
import ../sketches { nth_box, nth_connector, sketch }
import ../written_files { WrittenArrow, WrittenFile, boxes_at }
import ./edits { labeled, moved, nth_line, routed }
import ./router { reroute }

test "a new connector leaves the others alone" {
  start = routed([(0, 0), (30, 0)], [(0, 1), (0, 1)])
  var drawn = copy start.drawn
  _ = drawn.connect(:box(nth_box(drawn, 1)), :box(nth_box(drawn, 0)))
  after = reroute(start, drawn)
  expect nth_line(after, 0) == nth_line(start, 0) and nth_line(after, 1) == nth_line(start, 1)
}

test "a moved box's line gives way to one that was there first" {
  start = routed([(10, -9), (30, -9), (0, 0), (40, 0)], [(0, 1), (2, 3)])
  after = moved(start, [0], 0, 14)
  expect nth_line(after, 1) == nth_line(start, 1) and nth_line(after, 0) is not none
}

test "boxes that move together take their lines along" {
  start = routed([(0, 0), (30, 0), (15, 0)], [(0, 1)])
  expect nth_line(moved(start, [0, 1, 2], 3, 1), 0) == nth_line(start, 0)?.shifted(3, 1)
}

test "a line that has no reason to change stays, though a better way has opened" {
  start = routed([(0, 0), (30, 0)], [(0, 1), (0, 1)])
  var drawn = copy start.drawn
  drawn.delete([:connector(nth_connector(drawn, 0))])
  expect nth_line(reroute(start, drawn), 0) == nth_line(start, 1)
}

test "a box that lands on a label moves the label and not the line" {
  start = labeled(routed([(0, 0), (40, 0), (20, -3)], [(0, 1)]), 0, "label")
  after = moved(start, [2], 0, 1)
  expect after.lines == start.lines and after.labels.size == 1 and after.labels != start.labels
}

test "a label that was pushed aside stays there, and goes along with its boxes" {
  start = labeled(routed([(0, 0), (40, 0), (20, -3)], [(0, 1)]), 0, "label")
  pushed = moved(start, [2], 0, 1)
  freed = moved(pushed, [2], 0, -9)
  expect freed.labels == pushed.labels
  expect moved(freed, [0, 1], 3, 1).labels.values() == [pushed.labels.values()[0].shifted(3, 1)]
}

test "nudging a group that's the whole diagram changes nothing in its export" {
  var drawn = sketch([(0, 12), (32, 6), (16, 12)], [(2, 0), (0, 2), (0, 1)])
  _ = drawn.group(drawn.boxes.map((id, _) => Item.box(id)))
  start = reroute(Layout(Diagram.new()), drawn)
  expect picture.export(moved(start, [0, 1, 2], 1, 0), :lines) == picture.export(start, :lines)
}

test "a line whose label was left out moves with the whole diagram" {
  // The line is too short for its label, which a loop would have room for.
  arrow = WrittenArrow { from: 0, to: 1, label: "sends mail", line: [(7, 1), (9, 1)] }
  start = WrittenFile { boxes: boxes_at([(0, 0), (10, 0)]), connectors: [arrow] }.open()
  expect start.labels.is_empty()
  expect picture.export(moved(start, [0, 1], 0, 1), :lines) == picture.export(start, :lines)
}

test "moving the whole diagram changes nothing in its export, grouped or marked" (seed: u32) {
  set_time_limit(120s)
  var rng = random.new(seed), editor = Driver("", (40, 6))
  edited = random_changes(seed).last_items(4).map(change => change.after)
  for laid in tangles(seed, 2) + List.filled_by(4, _ => crowded(edit rng)) + edited {
    editor.state = App.new(laid, "")
    editor.press(" \t".repeat(laid.shapes().size) + ["", "g\r"][rng.below(2)])
    text = picture.export(editor.state.laid(), :lines)
    for _ in 0..3 {
      corner = editor.state.laid().extent()
      editor.press(["H", "J", "K", "L", "fHf", "fJf"][rng.below(6)])
      expect editor.state.laid().extent() != corner
      expect picture.export(editor.state.laid(), :lines) == text
    }
  }
}
