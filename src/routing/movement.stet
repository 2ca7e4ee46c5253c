// How a connector's ends and words differ between two layouts.
import ../diagram { ConnectorId, Item }
import ../layout { Layout }
import ./specs { has_stayed }

// How far both ends of a connector have moved, if it's the same for both.
internal fn shared_move(earlier: Layout, later: Layout, id: ConnectorId) -> (Int, Int)? {
  connector = try later.drawn.connectors.get(id)
  step = try move_of(earlier, later, connector.from)
  if move_of(earlier, later, connector.to) == step { step } else { none }
}

// Returns none for a box that was resized. A group has only moved if all that's in it has, and is
// otherwise where it was, however its outline has changed.
internal fn move_of(earlier: Layout, later: Layout, shape: Item) -> (Int, Int)? {
  claim if has_stayed(earlier, later, shape) { result == (0, 0) }

  (was, now) = (try earlier.rect_of(shape), try later.rect_of(shape))
  if was == now { return (0, 0) }
  (dx, dy) = (now.left - was.left, now.top - was.top)
  is_shifted = was.shifted(dx, dy) == now
  :group(group) = shape else return if is_shifted { (dx, dy) } else { none }
  has_moved_whole = is_shifted and later.drawn.boxes.all((id, box) => {
    earlier.rect_of(:box(id))?.shifted(dx, dy) == box.rect
      or not later.drawn.ancestors(:box(id)).has(group)
  })

  if has_moved_whole { (dx, dy) } else { (0, 0) }
}

internal fn is_relabeled(earlier: Layout, later: Layout, id: ConnectorId) -> Bool {
  earlier.drawn.connectors.get(id)?.label != later.drawn.connectors.get(id)?.label
}
