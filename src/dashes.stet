// Decides which cells of a dashed arrow's line are left blank.
import ./diagram { ConnectorId }
import ./geometry { Point, Rect }
import ./layout { Layout, runs_straight_at }
import ./route { Route }

// This goes by the layout and not by what's been painted, so it's the same through any window.
pub fn is_blank(laid: Layout, id: ConnectorId, at: Point) -> Bool {
  // A solid arrow has no blank.
  claim if result {
    laid.drawn.connectors.get(id) is some(connector) and connector.is_dashed
  }

  // Each blank is on a leg of the line, so `looks_solid` need look nowhere else.
  claim if result {
    laid.lines.get(id) is some(line) and any i in 1..line.points.size { line.leg(i).has(at) }
  }

  // A blank takes nothing away that shows where a line goes.
  claim if result {
    laid.lines.get(id) is some(line)
      and (runs_alone(laid, id, line, at, 1, 0) or runs_alone(laid, id, line, at, 0, 1))
  }

  if not laid.drawn.connector(id).is_dashed { return false }
  line = laid.lines.get(id) else return false
  any i in 1..line.points.size { is_blank_in_leg(laid, id, line, line.leg(i), at) }
}

// The line runs through this cell and the one on each side, and no other line or outline does.
spec fn runs_alone(
  laid: Layout,
  id: ConnectorId,
  line: Route,
  at: Point,
  dx: Int,
  dy: Int,
) -> Bool {
  every cell: Point {
    if at.x - dx <= cell.x <= at.x + dx and at.y - dy <= cell.y <= at.y + dy {
      line.covers(cell) and is_unshared(laid, id, cell)
    }
  }
}

spec fn is_unshared(laid: Layout, id: ConnectorId, cell: Point) -> Bool {
  (every other_id, other in laid.lines { other_id == id or not other.covers(cell) })
    and (every _, outline in laid.outlines { not outline.rect.has_on_border(cell) })
}

// Whether the arrow is dashed and has a line, but that has no blank.
pub fn looks_solid(laid: Layout, id: ConnectorId) -> Bool {
  claim result
    == (laid.drawn.connector(id).is_dashed
      and laid.lines.has(id)
      and every at: Point { not is_blank(laid, id, at) })

  if not laid.drawn.connector(id).is_dashed { return false }
  line = laid.lines.get(id) else return false
  every i in 1..line.points.size { not has_blank_in(laid, id, line.leg(i)) }
}

fn has_blank_in(laid: Layout, id: ConnectorId, leg: Rect) -> Bool {
  claim result == any at: Point { leg.has(at) and is_blank(laid, id, at) }

  for y in leg.top..leg.bottom + 1 {
    for x in leg.left..leg.right + 1 {
      if is_blank(laid, id, Point { x, y }) { return true }
    }
  }

  false
}

// A leg's stretch is its cells that aren't bends or heads. Every second one is blank, but not the
// last. Nor is one at a crossing or next to it, or the line would seem to end there.
fn is_blank_in_leg(laid: Layout, id: ConnectorId, line: Route, leg: Rect, at: Point) -> Bool {
  if not leg.has(at) { return false }
  (dx, dy) = if leg.top == leg.bottom { (1, 0) } else { (0, 1) }
  (near, far) = (leg.corner(), Point { x: leg.right, y: leg.bottom })
  first = if is_straight_end(laid, id, line, near, far) { 0 } else { 1 }
  last = near.steps_to(far) - if is_straight_end(laid, id, line, far, near) { 0 } else { 1 }
  position = near.steps_to(at)
  first < position < last
    and (position - first) % 2 == 1
    and is_open_space(laid, id, Rect.spanning(at, at).grown(dx, dy))
}

// Whether the line ends at this end of a leg, with no head and no turn toward its box or group.
fn is_straight_end(laid: Layout, id: ConnectorId, line: Route, end: Point, other: Point) -> Bool {
  heads = laid.drawn.connector(id).heads
  (from, to) = laid.end_rects(id)
  (end == line.start() and not heads.at_start and runs_straight_at(from, other, end))
    or (end == line.end() and not heads.at_end and runs_straight_at(to, other, end))
}

// Whether no other line and no outline is in these cells.
fn is_open_space(laid: Layout, id: ConnectorId, cells: Rect) -> Bool {
  laid.lines.all((other_id, other) => other_id == id or not other.touches(cells))
    and laid.outlines.all(
      (_, outline) => not outline.rect.edges().any(edge => edge.overlaps(cells))
    )
}
