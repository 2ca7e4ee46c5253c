import random
import ../app { App }
import ../cells { has_place_for_label }
import ../crowds { crowded }
import ../document
import ../driver { Driver }
import ../geometry { Direction }
import ../search { Constraints, find_line }
import ../sketches { nth_box, nth_connector }
import ./edits { labeled, moved, routed }
import ./router { reroute }

test "a connector that's walled in is kept, and gets its line back when there's a gap" {
  start = routed([(0, 0), (30, 0), (0, -3), (0, 3), (-7, 0), (7, 0)], [(0, 1)])
  expect start.blocked_connectors() == start.drawn.connectors.keys()
  expect moved(start, [5], 0, 2).blocked_connectors().is_empty()
}

test "each connector of a crowded box has a cell of its own, until they run out" {
  laid = routed([(0, 0), (40, 20)], List.filled(13, (0, 1)))
  expect laid.lines.size >= 8 and laid.lines.size + laid.blocked_connectors().size == 13
}

test "a new line goes round a label" {
  start = labeled(routed([(0, 0), (40, 0), (20, -9), (20, 9)], [(0, 1)]), 0, "label")
  var drawn = copy start.drawn
  id = drawn.connect(:box(nth_box(drawn, 2)), :box(nth_box(drawn, 3)))
  after = reroute(start, drawn)
  expect after.labels == start.labels
  expect after.lines.get(id) is some(line) and not line.touches(start.labels.values()[0])
}

test "a label with no room is kept, and comes back when there is some" {
  walls = [(0, -3), (7, -3), (-7, 0), (15, 0), (0, 3), (7, 3)]
  start = labeled(routed([(0, 0), (8, 0)] + walls, [(0, 1)]), 0, "label")
  expect start.lacks_label(nth_connector(start.drawn, 0))
  expect moved(start, [2, 3], 0, -9).labels.size == 1
}

fn arrows_lacking_labels(laid: Layout) -> List<ConnectorId> {
  laid.drawn.connectors.keys().filter(id => laid.lacks_label(id))
}

test "a label is left out only if there's no place for it beside its line" (seed: u32) {
  set_time_limit(120s)
  var rng = random.new(seed)
  for _ in 0..40 {
    laid = crowded(edit rng)
    expect not arrows_lacking_labels(laid).any(id => has_place_for_label(laid, id))
  }
}

// Whether the label would have a place if its line were found again, by a loop or otherwise, within
// the ten cells around its boxes that NOTES.md gives.
fn could_make_room(laid: Layout, id: ConnectorId) -> Bool {
  (from, to) = laid.end_rects(id)
  nearby = from.union(to).grown(10, 10)
  lines = [find_line(laid, id)]
    + Direction.all.map(side => find_line(laid, id, Constraints { only_side: side }))
  lines.any(found => {
    line = found else return false
    var tried = copy laid
    nearby.union(line.bounds) == nearby
      and tried.lay_line(id, line)
      and has_place_for_label(tried, id)
  })
}

test "a label comes back as soon as there's room, whatever made the room" (seed: u32) {
  set_time_limit(120s)
  var rng = random.new(seed), editor = Driver("", (40, 6))
  edits = ["d", "nd", "nne\x15\r", "G", "r", "nr", "H", "J", "K", "L", "fHf", "fJf", "fKf", "fLf"]
  for _ in 0..4 {
    editor.state = App.new(crowded(edit rng), "")
    for _ in 0..8 {
      editor.press("\t".repeat(rng.below(4)) + edits[rng.below(edits.size)])
      laid = editor.state.laid()
      expect not arrows_lacking_labels(laid).any(id => could_make_room(laid, id))
    }
  }
}

test "a diagram with labels that have no room opens exactly as it was saved" (seed: u32) {
  set_time_limit(120s)
  var rng = random.new(seed)
  for _ in 0..8 {
    saved = document.encode(crowded(edit rng))
    expect document.encode(document.decode(saved)) == saved
  }
}
