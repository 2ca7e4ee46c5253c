// What a fork is, in the words of NOTES.md. This goes cell by cell, and shares no code with the
// editor's own test for one.
import random
import ./diagram { ConnectorId }
import ./geometry { Direction, Point, Rect, opposite }
import ./layout { Layout, is_port }
import ./route { Route }
import ./search { find_line }
import ./sketches { cells_of, sketch }

fn joint(box: Rect, end: Point) -> Point {
  Point { x: end.x.clamp(box.left, box.right), y: end.y.clamp(box.top, box.bottom) }
}

// The cells where the line would turn, on its way from the border of one box to that of the other.
pub fn turns_of(laid: Layout, id: ConnectorId, line: Route) -> List<Point> {
  connector = laid.drawn.connector(id)
  var path = cells_of(line), turns = List<Point>()
  path.insert(0, joint(laid.drawn.box(connector.from).rect, line.start()))
  path.push(joint(laid.drawn.box(connector.to).rect, line.end()))
  for i in 1..path.size - 1 {
    if path[i - 1].x != path[i + 1].x and path[i - 1].y != path[i + 1].y { turns.push(path[i]) }
  }

  turns
}

// How many forks the two connectors would make with these lines.
pub fn forks_between(
  laid: Layout,
  a: ConnectorId,
  a_line: Route,
  b: ConnectorId,
  b_line: Route,
) -> Int {
  (a_turns, b_turns) = (turns_of(laid, a, a_line), turns_of(laid, b, b_line))
  cells_of(a_line).sum(here => {
    [here.shifted(-1, 0), here.shifted(1, 0)].count(there => {
      (a_turns.has(here) and (b_turns.has(there) or there == b_line.end()))
        or (b_turns.has(there) and here == a_line.end())
    })
  })
}

// The two connectors of each fork, the earlier first. A pair that makes two forks is here twice.
pub fn forked_pairs(laid: Layout) -> List<(ConnectorId, ConnectorId)> {
  var pairs = List<(ConnectorId, ConnectorId)>()
  for a, a_line in laid.lines {
    for b, b_line in laid.lines {
      if a < b {
        pairs.grow_by(forks_between(laid, a, a_line, b, b_line), (a, b))
      }
    }
  }

  pairs
}

// The cells that the connector's line couldn't go through, each with whether that's horizontally.
fn taken_cells(laid: Layout, id: ConnectorId) -> Set<(Point, Bool)> {
  var taken = Set<(Point, Bool)>()
  boxes = laid.drawn.boxes.map((_, box) => box.rect)
  labels = laid.labels.filter((other, _) => other != id).values()
  for solid in boxes + labels + laid.outlines.filter_map((_, outline) => outline.title) {
    solid.each_cell(at => taken.extend([(at, true), (at, false)]))
  }

  for _, outline in laid.outlines {
    for edge in outline.rect.edges() {
      edge.each_cell(at => _ = taken.add((at, edge.height() == 1)))
    }
  }

  for _, line in laid.lines.filter((other, _) => other != id) {
    for i, point in line.points {
      taken.extend([(point, true), (point, false)])
      line.leg(i).each_cell(at => _ = taken.add((at, line.leg(i).height() == 1)))
    }
  }

  taken
}

fn is_beside(at: Point, cells: Set<Point>) -> Bool {
  cells.has(at.shifted(-1, 0)) or cells.has(at.shifted(1, 0))
}

// Whether the connector has a way that makes no fork, with the other lines left where they are.
pub fn has_way_without_fork(laid: Layout, id: ConnectorId) -> Bool {
  connector = laid.drawn.connector(id)
  (from, to) = (laid.drawn.box(connector.from).rect, laid.drawn.box(connector.to).rect)
  area = (laid.extent() else return false).grown(3, 2)
  taken = taken_cells(laid, id)
  var turns = Set<Point>(), arrowheads = Set<Point>()
  for other, line in laid.lines.filter((other, _) => other != id) {
    turns.extend(turns_of(laid, other, line))
    arrowheads.add(line.end())
  }

  var pending = List<(Point, Direction)>(), seen = Set<(Point, Direction)>()
  from.grown(1, 1).each_cell(at => {
    is_free = not taken.has((at, true)) and not taken.has((at, false))
    if from.side_next_to(at) is some(side) and is_free and is_port(laid.drawn, connector.from, at) {
      pending.push((at, side))
    }
  })

  while pending.pop() is some((at, heading)) {
    if not area.has(at) or taken.has((at, heading.is_horizontal())) { continue }
    if not seen.add((at, heading)) { continue }
    pending.push((at.step(heading), heading))
    if taken.has((at, not heading.is_horizontal())) or is_beside(at, turns) { continue }
    may_turn = not is_beside(at, arrowheads)
    if is_port(laid.drawn, connector.to, at) and (may_turn or to.has(at.step(heading))) {
      return true
    }

    for next in Direction.all {
      if may_turn and next != opposite(heading) { pending.push((at.step(next), next)) }
    }
  }

  false
}

// A crowded diagram whose lines were found in any order, ignoring forks, as in an older file.
pub fn tangled(edit rng: random.Rng) -> Layout {
  count = 4 + rng.below(6)
  corners = List.filled_by(count, _ => (rng.below(44), rng.below(18)))
  arrows = List.filled_by(12, _ => (rng.below(count), rng.below(count)))
  var laid = Layout(sketch(corners, arrows.filter(((from, to)) => from != to)))
  var ids = laid.drawn.connectors.keys()
  rng.shuffle(edit ids)
  for id in ids {
    if find_line(laid, id) is some(line) { expect laid.lay_line(id, line) }
  }

  laid
}

// The connectors with no label that make a fork, though they have a way that doesn't.
pub fn needlessly_forked(laid: Layout) -> List<ConnectorId> {
  Set.of(forked_pairs(laid).flat_map(((a, b)) => [a, b])).keys().filter(id => {
    laid.drawn.connector(id).label.is_empty() and has_way_without_fork(laid, id)
  })
}
