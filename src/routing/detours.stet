// The pass that gives up detours.
import ../diagram { ConnectorId, Item }
import ../forks { hooks_in }
import ../geometry { Rect }
import ../layout { Layout }
import ../route { Route }
import ./movement { move_of, shared_move }
import ./proposals { has_room_for_label, lay_found, propose }
import ./specs {
  has_extra_bends, has_same_shapes, is_detour_near, is_same_or_straightened, was_left_by,
}

// A line gives up a detour when something leaves, if that opens a simpler way through the very
// space that it left. Without this, a box that's dragged across the canvas would leave a dent in
// every line that it passed. Returns the connectors whose lines have changed.
internal fn straighten_detours(
  edit after: Layout,
  before: Layout,
  vacated: [Vacancy],
  refused: [Route],
) -> List<ConnectorId> {
  claim has_same_shapes(old after, after)
  claim every id, was in (old after).lines {
    after.lines.get(id) is some(now) and is_same_or_straightened(after, id, was, now)
  }

  claim every id, was in (old after).lines {
    is_detour_near(after, id, was, vacated)
      or (identical(after.lines.get(id), was)
        and after.labels.get(id) == (old after).labels.get(id))
  }

  var straightened = List<ConnectorId>()
  for id, line in copy after.lines {
    invariant has_same_shapes(old after, after)

    (from, to) = after.end_rects(id)
    area = line.bounds.union(from).union(to)
    if not is_detour(line, from, to) { continue }
    if not vacated.any(space => space.rect.overlaps(area) and space.counts_for(before, after, id)) {
      continue
    }

    // What has moved along with a line opens no way for it.
    (dx, dy) = shared_move(before, after, id) else panic("a line was kept though its ends parted")
    left_behind = vacated_space(before, after, (dx, dy))
    if not left_behind.any(space => space.rect.overlaps(area)) { continue }

    if propose_shortcut(after, id, refused) is some(better)
        and has_room_for_label(after, id, better)
        and better.complexity() < line.complexity()
        and vacated.any(space => better.touches(space.rect) and space.counts_for(before, after, id))
        and (not is_free(before, id, better.shifted(-dx, -dy))
          or (left_behind.any(space => space.has_cleared(after, better))
            and was_worth_a_bend_to_avoid(before, id, better))) {
      lay_found(edit after, id, better)
      straightened.push(id)
    }
  }

  straightened
}

// Whether the line has more bends than it would on an empty canvas.
fn is_detour(line: Route, from: Rect, to: Rect) -> Bool {
  claim result == has_extra_bends(line, from, to)

  shared = from.grown(-1, -1).intersection(to.grown(-1, -1))
  could_be_straight = shared.width() > 0 or shared.height() > 0
  line.points.size > if from == to { 4 } else if could_be_straight { 2 } else { 3 }
}

// The best line, or if that's refused the best that makes no fork.
fn propose_shortcut(laid: Layout, id: ConnectorId, refused: [Route]) -> Route? {
  best = try propose(laid, id)
  if not refused.has(best) { return best }
  other = try propose(laid, id, hooks_in(laid).filter(hook => hook.id != id))
  if refused.has(other) { none } else { other }
}

// Whether the connector could have this line, with a place for any label.
fn is_free(laid: Layout, id: ConnectorId, line: Route) -> Bool {
  laid.allows_line(id, line) and has_room_for_label(laid, id, line)
}

// A way that runs close by a box or across a group is less free than one in open space. That only
// counts if it cost the connector a bend, both in the line that it had and in its best one.
fn was_worth_a_bend_to_avoid(before: Layout, id: ConnectorId, way: Route) -> Bool {
  way.points.size < before.lines[id].points.size
    and propose(before, id) is some(best)
    and way.points.size < best.points.size
}

internal data Vacancy { left_by: Item, rect: Rect }

// Where there was a box or an edge of a group and no longer is, with the cells next to it,
// which lines avoid too. That's as it's seen from a line that has itself moved by `step`.
internal fn vacated_space(
  before: Layout,
  after: Layout,
  step: (Int, Int) = (0, 0),
) -> List<Vacancy> {
  claim every space in result {
    step != (0, 0) or was_left_by(before, after, space.left_by, space.rect)
  }

  var vacated = List<Vacancy>()
  for (item, was) in before.shapes() {
    (rect, now) = (was.shifted(step.0, step.1), after.rect_of(item))
    if now == rect { continue }
    if item is :box(_) {
      vacated.push(Vacancy { left_by: item, rect: rect.grown(1, 1) })
    } else {
      edges =
        rect.edges().filter(edge => not (now is some(outline) and is_on_border(edge, outline)))
      vacated.extend(edges.map(edge => Vacancy { left_by: item, rect: edge.grown(1, 1) }))
    }
  }

  vacated
}

fn is_on_border(cells: Rect, rect: Rect) -> Bool {
  rect.edges().any(edge => edge.union(cells) == edge)
}

// Reshaping a group is no reason for its own lines to change, whatever room is left by its outline,
// its members or the groups around it.
fn Vacancy.counts_for(self, before: Layout, after: Layout, id: ConnectorId) -> Bool {
  connector = after.drawn.connector(id)
  not [connector.from, connector.to].any(end => {
    before.rect_of(end) != after.rect_of(end)
      and (end == @left_by or before.drawn.nesting.are_nested(end, @left_by))
      and move_of(before, after, end) == (0, 0)
  })
}

// Whether what left this space was next to the line, and is now nowhere near it.
fn Vacancy.has_cleared(self, after: Layout, line: Route) -> Bool {
  line.touches(@rect)
    and not (after.rect_of(@left_by) is some(now) and line.touches(now.grown(1, 1)))
}
