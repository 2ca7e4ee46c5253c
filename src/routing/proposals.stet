// Chooses a line for one connector with its label in mind, and lays what was found.
import ../diagram { ConnectorId, Heads }
import ../forks { Hook, would_fork }
import ../geometry { Direction, Point }
import ../label_spots { find_spot }
import ../layout { Layout }
import ../route { Route }
import ../search { Constraints, StraightEnds, find_line, first_margin }
import ./specs { has_same_shapes }

// The best line, unless its label doesn't fit there and does fit on one that loops out to a side.
// It makes no fork with any hook that's `avoided`.
internal fn propose(laid: Layout, id: ConnectorId, avoided: [Hook] = []) -> Route? {
  constraints = Constraints { avoided }
  best = try find_line(laid, id, constraints)
  line_for_label(laid, id, best, constraints) else upright_loop(laid, id, constraints) else best
}

// The first of these that has room for the label: `best`, the simplest line that loops out to a
// side, or one of them grown.
fn line_for_label(laid: Layout, id: ConnectorId, best: Route, constraints: Constraints) -> Route? {
  if has_room_for_label(laid, id, best) { return best }
  loops = Direction.all.filter_map(side => {
    find_line(laid, id, Constraints { ..constraints, only_side: side })
  })

  loops.filter(line => has_room_for_label(laid, id, line)).min_by(line => line.complexity())
    else grow_loop(laid, id, [best] + loops, constraints.avoided)
}

// A loop may turn at an end that has no head, and then it lies flat and can't be stretched. This
// tries the lines that it would have with more heads, until its label fits on one.
fn upright_loop(laid: Layout, id: ConnectorId, constraints: Constraints) -> Route? {
  connector = laid.drawn.connector(id)
  if not connector.is_loop() { return none }
  for straight_ends in ends_with_more_heads(connector.heads) {
    upright = Constraints { ..constraints, straight_ends }
    best = try find_line(laid, id, upright)
    if line_for_label(laid, id, best, upright) is some(line) { return line }
  }

  none
}

table ends_with_more_heads(heads: Heads) -> List<StraightEnds> {
  :zero => [:last, :both]
  :one  => [:both]
  :two  => []
}

// If the connector is a loop, the simplest way to stretch one of these lines until its label fits.
fn grow_loop(laid: Layout, id: ConnectorId, lines: [Route], avoided: [Hook]) -> Route? {
  connector = laid.drawn.connector(id)
  if not connector.is_loop() { return none }
  var grown = List<Route>()
  for line in lines {
    for side in Direction.all {
      size = if side.is_horizontal() { connector.label.width } else { connector.label.height() }
      for cells in 1..=first_margin + size {
        if line.stretched(side, cells) is some(larger)
            and laid.allows_line(id, larger)
            and not would_fork(laid, id, larger, avoided)
            and has_room_for_label(laid, id, larger) {
          grown.push(larger)
          break
        }
      }
    }
  }

  grown.min_by(line => line.complexity())
}

internal fn has_room_for_label(laid: Layout, id: ConnectorId, line: Route) -> Bool {
  laid.drawn.connector(id).label.is_empty() or find_spot(laid, id, line) is not none
}

internal fn lay_found(edit after: Layout, id: ConnectorId, line: Route) {
  claim has_same_shapes(old after, after)
  claim every other: ConnectorId {
    identical(after.lines.get(other), if other == id { line } else { (old after).lines.get(other) })
  }

  claim every other: ConnectorId {
    other == id or after.labels.get(other) == (old after).labels.get(other)
  }

  if not after.lay_line(id, line) { panic("the search found a line that breaks a rule") }
  place_label(edit after, id)
}

internal fn place_label(edit after: Layout, id: ConnectorId) {
  if after.lacks_label(id)
      and after.lines.get(id) is some(line)
      and find_spot(after, id, line) is some(corner) {
    pin_found(edit after, id, corner)
  }
}

internal fn pin_found(edit after: Layout, id: ConnectorId, corner: Point) {
  if not after.pin_label(id, corner) { panic("the place that was found for a label breaks a rule") }
}
