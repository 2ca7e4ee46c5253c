// Brings the lines up to date after an edit, and changes as few of them as it can.
import ./diagram { ConnectorId, Diagram }
import ./geometry { Rect }
import ./layout { Layout }
import ./route { Route }
import ./search { find_line }

// A line that passes this close to a box may be going round it.
const detour_distance = 2

pub fn reroute(before: Layout, take drawn: Diagram) -> Layout {
  var after = Layout(drawn)
  keep_lines(edit after, before)
  carry_lines(edit after, before)
  straighten_detours(edit after, vacated_space(before, after))
  complete(edit after)
  after
}

// A line whose boxes are where they were stays, unless something is now in its way. These are laid
// first, so that no other line can take their place.
fn keep_lines(edit after: Layout, before: Layout) {
  for id, line in before.lines {
    if end_rects(after.drawn, id) == end_rects(before.drawn, id) { _ = after.lay_line(id, line) }
  }
}

// A line whose boxes have moved together goes with them, if there's room.
fn carry_lines(edit after: Layout, before: Layout) {
  for id, line in before.lines {
    if shared_move(before.drawn, after.drawn, id) is some((dx, dy)) and (dx, dy) != (0, 0) {
      _ = after.lay_line(id, line.shifted(dx, dy))
    }
  }
}

fn end_rects(drawn: Diagram, id: ConnectorId) -> (Rect, Rect)? {
  connector = try drawn.connectors.get(id)
  ((try drawn.boxes.get(connector.from)).rect, (try drawn.boxes.get(connector.to)).rect)
}

// How far both boxes of a connector have moved, if it's the same for both and neither was resized.
fn shared_move(before: Diagram, after: Diagram, id: ConnectorId) -> (Int, Int)? {
  (old_from, old_to) = try end_rects(before, id)
  (from, to) = try end_rects(after, id)
  (dx, dy) = (from.left - old_from.left, from.top - old_from.top)
  if old_from.shifted(dx, dy) == from and old_to.shifted(dx, dy) == to { (dx, dy) } else { none }
}

// Where the boxes that have been moved, resized or deleted were, with the space around them.
fn vacated_space(before: Layout, after: Layout) -> List<Rect> {
  before.drawn.boxes.filter_map((id, box) => {
    if after.drawn.boxes.get(id)?.rect == box.rect { return none }
    box.rect.grown(detour_distance, detour_distance)
  })
}

// A line that went round a box gives up its detour when that box leaves. Without this, a box that's
// dragged across the canvas would leave a dent in every line that it passed.
fn straighten_detours(edit after: Layout, vacated: [Rect]) {
  for id in after.drawn.connectors.keys() {
    line = copy after.lines.get(id) else continue
    if line.points.size <= 2 or not vacated.any(rect => line.touches(rect)) { continue }
    if find_line(after, id) is some(better)
        and better.is_simpler_than(line)
        and vacated.any(rect => better.touches(rect)) {
      lay_found(edit after, id, better)
    }
  }
}

// Looks for a line for each connector that has none, including those that were blocked before.
fn complete(edit after: Layout) {
  for id in after.blocked_connectors() {
    if find_line(after, id) is some(line) { lay_found(edit after, id, line) }
  }
}

fn lay_found(edit after: Layout, id: ConnectorId, line: Route) {
  if not after.lay_line(id, line) { panic("the search found a line that breaks a rule") }
}
