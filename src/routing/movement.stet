// What an edit did to the ends and the words of a connector.
import ../diagram { ConnectorId, Item }
import ../layout { Layout }
import ./specs { has_stayed }

// How far both ends of a connector have moved, if it's the same for both.
internal fn shared_move(before: Layout, after: Layout, id: ConnectorId) -> (Int, Int)? {
  connector = try after.drawn.connectors.get(id)
  step = try move_of(before, after, connector.from)
  if move_of(before, after, connector.to) == step { step } else { none }
}

// Returns none for a box that was resized. A group has only moved if all that's in it has, and is
// otherwise where it was, however its outline has changed.
internal fn move_of(before: Layout, after: Layout, shape: Item) -> (Int, Int)? {
  claim if has_stayed(before, after, shape) { result == (0, 0) }

  (was, now) = (try before.rect_of(shape), try after.rect_of(shape))
  if was == now { return (0, 0) }
  (dx, dy) = (now.left - was.left, now.top - was.top)
  is_shifted = was.shifted(dx, dy) == now
  :group(group) = shape else return if is_shifted { (dx, dy) } else { none }
  has_moved_whole = is_shifted and after.drawn.boxes.all((id, box) => {
    before.rect_of(:box(id))?.shifted(dx, dy) == box.rect
      or not after.drawn.ancestors(:box(id)).has(group)
  })

  if has_moved_whole { (dx, dy) } else { (0, 0) }
}

internal fn is_relabeled(before: Layout, after: Layout, id: ConnectorId) -> Bool {
  before.drawn.connectors.get(id)?.label != after.drawn.connectors.get(id)?.label
}
