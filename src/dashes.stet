// Decides which cells of a dashed arrow's line are left blank.
import ./diagram { ConnectorId }
import ./geometry { Point, Rect }
import ./layout { Layout, runs_straight_at }
import ./route { Route }

// This goes by the layout and not by what's been painted, so it's the same through any window.
pub fn is_blank(laid: Layout, id: ConnectorId, at: Point) -> Bool {
  if not laid.drawn.connector(id).is_dashed { return false }
  line = laid.lines.get(id) else return false
  any i in 1..line.points.size { is_blank_in_leg(laid, id, line, line.leg(i), at) }
}

// Whether the arrow is dashed and has a line, but that has no blank.
pub fn looks_solid(laid: Layout, id: ConnectorId) -> Bool {
  if not laid.drawn.connector(id).is_dashed { return false }
  line = laid.lines.get(id) else return false
  every i in 1..line.points.size {
    every y in line.leg(i).top..=line.leg(i).bottom {
      every x in line.leg(i).left..=line.leg(i).right { not is_blank(laid, id, Point { x, y }) }
    }
  }
}

// A leg's stretch is its cells that aren't bends or heads. Every second one is blank, but not the
// last. Nor is one at a crossing or next to it, or the line would seem to end there.
fn is_blank_in_leg(laid: Layout, id: ConnectorId, line: Route, leg: Rect, at: Point) -> Bool {
  if not leg.has(at) { return false }
  (dx, dy) = if leg.top == leg.bottom { (1, 0) } else { (0, 1) }
  (near, far) = (leg.corner(), Point { x: leg.right, y: leg.bottom })
  first = if is_straight_end(laid, id, line, near, far) { 0 } else { 1 }
  last = near.steps_to(far) - if is_straight_end(laid, id, line, far, near) { 0 } else { 1 }
  position = near.steps_to(at)
  first < position < last
    and (position - first) % 2 == 1
    and is_open_space(laid, id, Rect.spanning(at, at).grown(dx, dy))
}

// Whether the line ends at this end of a leg, with no head and no turn toward its box or group.
fn is_straight_end(laid: Layout, id: ConnectorId, line: Route, end: Point, other: Point) -> Bool {
  heads = laid.drawn.connector(id).heads
  (from, to) = laid.end_rects(id)
  (end == line.start() and not heads.at_start and runs_straight_at(from, other, end))
    or (end == line.end() and not heads.at_end and runs_straight_at(to, other, end))
}

// Whether no other line and no outline is in these cells.
fn is_open_space(laid: Layout, id: ConnectorId, cells: Rect) -> Bool {
  laid.lines.all((other_id, other) => other_id == id or not other.touches(cells))
    and laid.outlines.all(
      (_, outline) => not outline.rect.edges().any(edge => edge.overlaps(cells))
    )
}
