// The pass that gives up detours. Without it, a box that's dragged across the canvas would leave a
// dent in every line that it passed.
//
// A line that has moved with its boxes has to pass two tests, which for one that stood still are
// much the same. Something has to have left that place on the canvas, which is what a `Vacancy`
// records. And the line has to have gained by it, which is judged from where the line was, since
// what moves along with a line leaves space on the canvas but opens no way for it.
import ../diagram { ConnectorId, Item }
import ../forks { hooks_in }
import ../geometry { Rect }
import ../layout { Layout }
import ../route { Route }
import ./movement { move_of, shared_move }
import ./proposals { has_room_for_label, lay_found, propose }
import ./specs {
  has_extra_bends, has_same_shapes, is_detour_near, is_same_or_straightened, was_left_by,
}

// A line gives up a detour for a simpler way, if this edit has opened that way. Returns the
// connectors whose lines have changed.
internal fn straighten_detours(
  edit after: Layout,
  before: Layout,
  vacated: [Vacancy],
  refused: [Route],
) -> List<ConnectorId> {
  claim has_same_shapes(old after, after)
  claim every id, was in (old after).lines {
    after.lines.get(id) is some(now) and is_same_or_straightened(after, id, was, now)
  }

  claim every id, was in (old after).lines {
    is_detour_near(after, id, was, vacated)
      or (identical(after.lines.get(id), was)
        and after.labels.get(id) == (old after).labels.get(id))
  }

  var straightened = List<ConnectorId>()
  for id, line in copy after.lines {
    invariant has_same_shapes(old after, after)
    invariant every other, was in (old after).lines {
      is_detour_near(old after, other, was, vacated)
        or (identical(after.lines.get(other), was)
          and after.labels.get(other) == (old after).labels.get(other))
    }

    if not is_detour_with_new_room(before, after, id, line, vacated) { continue }
    prove is_detour_near(old after, id, line, vacated)
    way = propose_shortcut(after, id, refused) else continue
    is_better = has_room_for_label(after, id, way) and way.complexity() < line.complexity()
    if is_better and has_just_opened(before, after, id, way, vacated) {
      lay_found(edit after, id, way)
      straightened.push(id)
    }
  }

  straightened
}

// Whether the line is a detour, and something has left the rectangle around it and its boxes.
fn is_detour_with_new_room(
  before: Layout,
  after: Layout,
  id: ConnectorId,
  line: Route,
  vacated: [Vacancy],
) -> Bool {
  claim if result { is_detour_near(after, id, line, vacated) }

  (from, to) = after.end_rects(id)
  area = line.bounds.union(from).union(to)
  is_detour(line, from, to)
    and vacated.any(space => space.rect.overlaps(area) and space.counts_for(before, after, id))
    and not has_all_come_along(before, after, id, area)
}

// Whether the line has more bends than it would on an empty canvas.
fn is_detour(line: Route, from: Rect, to: Rect) -> Bool {
  claim result == has_extra_bends(line, from, to)

  shared = from.grown(-1, -1).intersection(to.grown(-1, -1))
  could_be_straight = shared.width() > 0 or shared.height() > 0
  line.points.size > if from == to { 4 } else if could_be_straight { 2 } else { 3 }
}

// Whether all that was around the line has kept its place beside it. `area` is where that is now.
fn has_all_come_along(before: Layout, after: Layout, id: ConnectorId, area: Rect) -> Bool {
  (dx, dy) = step_of_line(before, after, id)
  before.shapes().all(((item, was)) => {
    carried = was.shifted(dx, dy)
    not (carried.grown(1, 1).overlaps(area)
      and space_left(item, carried, after.rect_of(item)).any(rect => rect.overlaps(area)))
  })
}

fn step_of_line(before: Layout, after: Layout, id: ConnectorId) -> (Int, Int) {
  shared_move(before, after, id) else panic("a line was kept though its ends parted")
}

// The best line, or if that's refused the best that makes no fork.
fn propose_shortcut(laid: Layout, id: ConnectorId, refused: [Route]) -> Route? {
  best = try propose(laid, id)
  if not refused.has(best) { return best }
  other = try propose(laid, id, hooks_in(laid).filter(hook => hook.id != id))
  if refused.has(other) { none } else { other }
}

// Whether the way goes through the very space that something left, and wasn't just as free before.
fn has_just_opened(
  before: Layout,
  after: Layout,
  id: ConnectorId,
  way: Route,
  vacated: [Vacancy],
) -> Bool {
  vacated.any(space => way.touches(space.rect) and space.counts_for(before, after, id))
    and not was_just_as_free(before, after, id, way)
}

// A way that ran close by a box or across a group was less free than it is in open space. That only
// counts if the line was spending a bend to keep clear of it.
fn was_just_as_free(before: Layout, after: Layout, id: ConnectorId, way: Route) -> Bool {
  (dx, dy) = step_of_line(before, after, id)
  earlier_way = way.shifted(-dx, -dy)
  is_free(before, id, earlier_way)
    and not (has_lost_neighbor(before, earlier_way, after, way)
      and was_worth_a_bend_to_avoid(before, id, way))
}

// Whether a box or an outline was next to the way, or across it, and is now nowhere near it.
fn has_lost_neighbor(before: Layout, earlier_way: Route, after: Layout, way: Route) -> Bool {
  before.shapes().any(((item, was)) => {
    not (after.rect_of(item) is some(now) and way.touches(now.grown(1, 1)))
      and space_left(item, was, none).any(rect => earlier_way.touches(rect))
  })
}

// Whether the connector could have this line, with a place for any label.
fn is_free(laid: Layout, id: ConnectorId, line: Route) -> Bool {
  laid.allows_line(id, line) and has_room_for_label(laid, id, line)
}

// Whether the way has fewer bends than both the line that the connector had and its best one then.
fn was_worth_a_bend_to_avoid(before: Layout, id: ConnectorId, way: Route) -> Bool {
  way.points.size < before.lines[id].points.size
    and propose(before, id) is some(best)
    and way.points.size < best.points.size
}

// Part of the canvas that a box or a group has left.
internal data Vacancy { left_by: Item, rect: Rect }

internal fn vacated_space(before: Layout, after: Layout) -> List<Vacancy> {
  claim every space in result { was_left_by(before, after, space.left_by, space.rect) }

  var vacated = List<Vacancy>()
  for (item, was) in before.shapes() {
    rects = space_left(item, was, after.rect_of(item))
    vacated.extend(rects.map(rect => Vacancy { left_by: item, rect }))
  }

  vacated
}

// Where there was a box or an edge of a group and no longer is, with the cells next to it, which
// lines avoid too.
fn space_left(item: Item, was: Rect, now: Rect?) -> List<Rect> {
  if now == was { return [] }
  if item is :box(_) { return [was.grown(1, 1)] }
  edges = was.edges().filter(edge => not (now is some(outline) and is_on_border(edge, outline)))
  edges.map(edge => edge.grown(1, 1))
}

fn is_on_border(cells: Rect, rect: Rect) -> Bool {
  rect.edges().any(edge => edge.union(cells) == edge)
}

// Reshaping a group is no reason for its own lines to change, whatever room is left by its outline,
// its members or the groups around it.
fn Vacancy.counts_for(self, before: Layout, after: Layout, id: ConnectorId) -> Bool {
  connector = after.drawn.connector(id)
  not [connector.from, connector.to].any(end => {
    before.rect_of(end) != after.rect_of(end)
      and (end == @left_by or before.drawn.nesting.are_nested(end, @left_by))
      and move_of(before, after, end) == (0, 0)
  })
}
