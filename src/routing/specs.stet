// The terms that the router's claims are stated in. None of this is built, and it shares no helper
// with the router's code, so that one slip can't change both.
import ../diagram { ConnectorId, Diagram, Item }
import ../geometry { Rect }
import ../layout { Layout, is_uncovered, is_unobstructed, mixes_no_heads }
import ../route { Route }
import ./detours { Vacancy }
import ./misreadings { Inherited }

// What `reroute` promises. `before` is the layout before the edit, and `after` the one after it.

// A line with nothing in its way and no label to house stays, or else gives up a detour.
internal spec fn keeps_plain_lines(before: Layout, after: Layout) -> Bool {
  every id, line in before.lines {
    if is_undisturbed(before, after, id, line) and is_unlabeled(after.drawn, id) {
      after.lines.get(id) is some(now) and is_same_or_straightened(after, id, line, now)
    }
  }
}

// If its label is undisturbed too, both stay exactly where they were, unless the line is a detour
// and a box or a group has left its area.
internal spec fn keeps_lines_and_labels(before: Layout, after: Layout) -> Bool {
  every id, line in before.lines {
    if is_undisturbed(before, after, id, line)
        and is_label_undisturbed(before, after, id)
        and not may_straighten(before, after, id, line) {
      is_in_place(before, after, id)
    }
  }
}

// The last part can only be false if the edit changed an arrow's heads or ends.
internal spec fn is_undisturbed(
  before: Layout,
  after: Layout,
  id: ConnectorId,
  line: Route,
) -> Bool {
  have_ends_stayed(before, after, id)
    and is_unobstructed(after.drawn, after.outlines, id, line)
    and mixes_no_heads(after.drawn, before.lines, id, line)
}

internal spec fn have_ends_stayed(before: Layout, after: Layout, id: ConnectorId) -> Bool {
  after.drawn.connectors.get(id) is some(connector)
    and has_stayed(before, after, connector.from)
    and has_stayed(before, after, connector.to)
}

// It's just where it was, or else it's a group whose outline was reshaped.
internal spec fn has_stayed(before: Layout, after: Layout, shape: Item) -> Bool {
  before.rect_of(shape) is some(was)
    and after.rect_of(shape) is some(now)
    and (now == was
      or (shape is :group(_)
        and (now.right - now.left != was.right - was.left
          or now.bottom - now.top != was.bottom - was.top)))
}

// There's no label, or else it has the same words and no box or outline has landed on its place.
internal spec fn is_label_undisturbed(before: Layout, after: Layout, id: ConnectorId) -> Bool {
  is_unlabeled(after.drawn, id)
    or (after.drawn.connectors.get(id)?.label == before.drawn.connectors.get(id)?.label
      and before.labels.get(id) is some(rect)
      and is_uncovered(after.drawn, after.outlines, rect))
}

internal spec fn is_unlabeled(drawn: Diagram, id: ConnectorId) -> Bool {
  drawn.connectors.get(id) is some(connector) and connector.label.lines.size == 0
}

// The connector has the same line in both, and any label that it has now is where it was.
internal spec fn is_in_place(was: Layout, now: Layout, id: ConnectorId) -> Bool {
  identical(now.lines.get(id), was.lines.get(id))
    and (is_unlabeled(now.drawn, id)
      or (was.labels.has(id) and now.labels.get(id) == was.labels.get(id)))
}

// When a line may give up a detour.

spec fn may_straighten(before: Layout, after: Layout, id: ConnectorId, line: Route) -> Bool {
  ends_of(after, id) is some((from, to)) and has_extra_bends(line, from, to) and any item: Item {
    has_left(before, after, item, line.bounds.union(from).union(to))
  }
}

// Whether the box or group was in or next to `area`, and has moved, changed its size or gone.
spec fn has_left(before: Layout, after: Layout, item: Item, area: Rect) -> Bool {
  before.rect_of(item) is some(rect)
    and after.rect_of(item) != rect
    and rect.left - 1 <= area.right
    and area.left <= rect.right + 1
    and rect.top - 1 <= area.bottom
    and area.top <= rect.bottom + 1
}

// On an empty canvas, a line is straight if its boxes share a row or a column that isn't a
// corner's, and otherwise has one bend. A loop has two.
internal spec fn has_extra_bends(line: Route, from: Rect, to: Rect) -> Bool {
  are_facing = max(from.left, to.left) + 1 < min(from.right, to.right)
    or max(from.top, to.top) + 1 < min(from.bottom, to.bottom)
  line.points.size - 2 > if from == to { 2 } else if are_facing { 0 } else { 1 }
}

internal spec fn is_same_or_straightened(
  laid: Layout,
  id: ConnectorId,
  was: Route,
  now: Route,
) -> Bool {
  now == was
    or (ends_of(laid, id) is some((from, to))
      and has_extra_bends(was, from, to)
      and now.complexity() < was.complexity())
}

// Where a connector's boxes or groups are. The claims don't share `end_rects` with the code.
spec fn ends_of(laid: Layout, id: ConnectorId) -> (Rect, Rect)? {
  if laid.drawn.connectors.get(id) is some(connector)
      and laid.rect_of(connector.from) is some(from)
      and laid.rect_of(connector.to) is some(to) {
    (from, to)
  } else {
    none
  }
}

internal spec fn is_detour_near(
  laid: Layout,
  id: ConnectorId,
  line: Route,
  vacated: [Vacancy],
) -> Bool {
  ends_of(laid, id) is some((from, to))
    and has_extra_bends(line, from, to)
    and any space in vacated { space.rect.overlaps(line.bounds.union(from).union(to)) }
}

internal spec fn was_left_by(before: Layout, after: Layout, item: Item, space: Rect) -> Bool {
  before.rect_of(item) is some(rect)
    and after.rect_of(item) != rect
    and rect.left - 1 <= space.left
    and space.right <= rect.right + 1
    and rect.top - 1 <= space.top
    and space.bottom <= rect.bottom + 1
}

// What one pass leaves alone. `was` is the layout as the pass began, and `now` as it ended.

internal spec fn has_same_shapes(a: Layout, b: Layout) -> Bool {
  identical(a.drawn, b.drawn) and identical(a.outlines, b.outlines)
}

internal spec fn only_adds(was: Layout, now: Layout) -> Bool {
  has_same_shapes(was, now)
    and (every id, line in was.lines { identical(now.lines.get(id), line) })
    and (every id, rect in was.labels { now.labels.get(id) == rect })
}

internal spec fn loses_nothing(was: Layout, now: Layout) -> Bool {
  (every id, _ in was.lines { now.lines.has(id) })
    and (every id, _ in was.labels { now.labels.has(id) })
}

internal spec fn keeps_settled(was: Layout, now: Layout) -> Bool {
  has_same_shapes(was, now) and every id, _ in was.lines {
    if is_settled(was, id) { is_in_place(was, now, id) }
  }
}

// A connector is settled if it has a line, and a place for any label.
internal spec fn is_settled(laid: Layout, id: ConnectorId) -> Bool {
  laid.lines.has(id) and (is_unlabeled(laid.drawn, id) or laid.labels.has(id))
}

// A line and a label that this edit hadn't found or moved in `was` are still there.
internal spec fn keeps_old_places(
  before: Layout,
  was: Layout,
  now: Layout,
  inherited: Inherited,
) -> Bool {
  every id, _ in was.lines {
    if stood_still(before, was, inherited, id) and is_settled_as_inherited(inherited, was, id) {
      is_in_place(was, now, id)
    }
  }
}

internal spec fn stood_still(
  before: Layout,
  after: Layout,
  inherited: Inherited,
  id: ConnectorId,
) -> Bool {
  identical(inherited.lines.get(id), after.lines.get(id)) and have_ends_stayed(before, after, id)
}

// It's settled, and any label is in the place that it inherited.
internal spec fn is_settled_as_inherited(
  inherited: Inherited,
  laid: Layout,
  id: ConnectorId,
) -> Bool {
  is_settled(laid, id)
    and (is_unlabeled(laid.drawn, id) or laid.labels.get(id) == inherited.labels.get(id))
}

internal spec fn has_only_old_lines(before: Layout, after: Layout) -> Bool {
  every id, line in after.lines { identical(before.lines.get(id), line) }
}

// What `reroute` promises is still so after passes that leave the settled lines alone.
internal proof fn stays_kept(before: Layout, inherited: Inherited, was: Layout, now: Layout) {
  require identical(inherited.labels, before.labels)
  require has_same_shapes(was, now)
  require keeps_plain_lines(before, was) and keeps_lines_and_labels(before, was)
  require every id, _ in was.lines {
    if is_settled_as_inherited(inherited, was, id) and have_ends_stayed(before, was, id) {
      is_in_place(was, now, id)
    }
  }

  claim keeps_plain_lines(before, now) and keeps_lines_and_labels(before, now)

  prove every id, line in before.lines {
    if is_undisturbed(before, now, id, line) { is_undisturbed(before, was, id, line) }
  }
}
