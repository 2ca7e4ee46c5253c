// What a fork is, in the words of NOTES.md. This goes cell by cell, and shares no code with the
// editor's own test for one.
import random
import ./diagram { ConnectorId, Diagram, Heads, Item }
import ./geometry { Direction, Point, Rect, opposite }
import ./layout { Layout, is_port }
import ./route { Route }
import ./search { find_line }
import ./sketches { add_random_arrows, add_random_groups, cells_of, sketch }

pub fn joint(box: Rect, end: Point) -> Point {
  Point { x: end.x.clamp(box.left, box.right), y: end.y.clamp(box.top, box.bottom) }
}

// The cells where the line would turn, on its way from the border of one box to that of the other.
pub fn turns_of(laid: Layout, id: ConnectorId, line: Route) -> List<Point> {
  (from, to) = laid.end_rects(id)
  var path = cells_of(line), turns = List<Point>()
  path.insert(0, joint(from, line.start()))
  path.push(joint(to, line.end()))
  for i in 1..path.size - 1 {
    if path[i - 1].x != path[i + 1].x and path[i - 1].y != path[i + 1].y { turns.push(path[i]) }
  }

  turns
}

pub fn heads_of(laid: Layout, id: ConnectorId, line: Route) -> List<Point> {
  match laid.drawn.connector(id).heads {
    :one => [line.end()]
    :two => [line.start(), line.end()]
    :zero => []
  }
}

// The cell just inside the outline, for a line that's joined to it at `end`.
fn cell_behind(outline: Rect, end: Point) -> Point {
  at = joint(outline, end)
  at.shifted(at.x - end.x, at.y - end.y)
}

// The cells that are directly behind the line's junctions on groups.
pub fn behind_junctions(laid: Layout, id: ConnectorId, line: Route) -> List<Point> {
  (connector, (from, to)) = (laid.drawn.connector(id), laid.end_rects(id))
  var cells = List<Point>()
  if connector.from is :group(_) and connector.heads is not :two {
    cells.push(cell_behind(from, line.start()))
  }

  if connector.to is :group(_) and connector.heads is :zero {
    cells.push(cell_behind(to, line.end()))
  }

  cells
}

// How many forks the two connectors would make with these lines.
pub fn forks_between(
  laid: Layout,
  a: ConnectorId,
  a_line: Route,
  b: ConnectorId,
  b_line: Route,
) -> Int {
  (a_turns, b_turns) = (turns_of(laid, a, a_line), turns_of(laid, b, b_line))
  (a_heads, b_heads) = (heads_of(laid, a, a_line), heads_of(laid, b, b_line))
  hidden = behind_junctions(laid, a, a_line).count(at => b_turns.has(at))
    + behind_junctions(laid, b, b_line).count(at => a_turns.has(at))
  hidden + cells_of(a_line).sum(here => {
    [here.shifted(-1, 0), here.shifted(1, 0)].count(there => {
      (a_turns.has(here) and (b_turns.has(there) or b_heads.has(there)))
        or (b_turns.has(there) and a_heads.has(here))
    })
  })
}

// The two connectors of each fork, the earlier first. A pair that makes two forks is here twice.
pub fn forked_pairs(laid: Layout) -> List<(ConnectorId, ConnectorId)> {
  var pairs = List<(ConnectorId, ConnectorId)>()
  for a, a_line in laid.lines {
    for b, b_line in laid.lines {
      if a < b {
        pairs.grow_by(forks_between(laid, a, a_line, b, b_line), (a, b))
      }
    }
  }

  pairs
}

// The cells that the connector's line couldn't go through, each with whether that's horizontally.
fn taken_cells(laid: Layout, id: ConnectorId) -> Set<(Point, Bool)> {
  var taken = Set<(Point, Bool)>()
  (from, to) = laid.end_rects(id)
  boxes = laid.drawn.boxes.map((_, box) => box.rect) + [from, to]
  labels = laid.labels.filter((other, _) => other != id).values()
  for solid in boxes + labels + laid.outlines.filter_map((_, outline) => outline.title) {
    solid.each_cell(at => taken.extend([(at, true), (at, false)]))
  }

  for _, outline in laid.outlines {
    for edge in outline.rect.edges() {
      edge.each_cell(at => _ = taken.add((at, edge.height() == 1)))
    }
  }

  for _, line in laid.lines.filter((other, _) => other != id) {
    for i, point in line.points {
      taken.extend([(point, true), (point, false)])
      line.leg(i).each_cell(at => _ = taken.add((at, line.leg(i).height() == 1)))
    }
  }

  taken
}

fn is_beside(at: Point, cells: Set<Point>) -> Bool {
  cells.has(at.shifted(-1, 0)) or cells.has(at.shifted(1, 0))
}

// Whether the connector has a way that makes no fork, with the other lines left where they are.
pub fn has_way_without_fork(laid: Layout, id: ConnectorId) -> Bool {
  var maze = Maze { taken: taken_cells(laid, id) }
  for other, line in laid.lines.filter((other, _) => other != id) {
    maze.turns.extend(turns_of(laid, other, line))
    maze.arrowheads.extend(heads_of(laid, other, line))
    maze.behind_junctions.extend(behind_junctions(laid, other, line))
  }

  maze.has_way(laid, id)
}

// Whether it has any way at all. This asks nothing of the grid.
pub fn has_way_through(laid: Layout, id: ConnectorId) -> Bool {
  Maze { taken: taken_cells(laid, id) }.has_way(laid, id)
}

// A way has to keep out of what's `taken`, and make no fork with these parts of other lines.
data Maze {
  taken: Set<(Point, Bool)>,
  turns: Set<Point> = Set(),
  arrowheads: Set<Point> = Set(),
  behind_junctions: Set<Point> = Set(),
}

fn Maze.may_end_at(self, at: Point, has_head: Bool) -> Bool {
  not @taken.has((at, true))
    and not @taken.has((at, false))
    and not (has_head and is_beside(at, @turns))
}

// A cell where a line may end, and the side of its box that it's on.
data Door { at: Point, side: Direction, may_turn: Bool }

fn Maze.doors(self, laid: Layout, shape: Item, has_head: Bool, is_loop: Bool) -> List<Door> {
  rect = laid.rect_of(shape) else panic("an end is gone")
  var doors = List<Door>()
  rect.grown(1, 1).each_cell(at => {
    if rect.side_next_to(at) is some(side)
        and @may_end_at(at, has_head)
        and (has_head or shape is :box(_) or not @turns.has(cell_behind(rect, at)))
        and is_port(laid.drawn, laid.outlines, shape, at) {
      doors.push(Door { at, side, may_turn: not (is_loop and has_head) })
    }
  })

  doors
}

fn Maze.has_way(self, laid: Layout, id: ConnectorId) -> Bool {
  connector = laid.drawn.connector(id)
  is_loop = connector.from == connector.to
  area = (laid.extent() else return false).grown(3, 2)
  starts = @doors(laid, connector.from, connector.heads is :two, is_loop)
  ends = @doors(laid, connector.to, connector.heads is not :zero, is_loop)
  starts.any(start => {
    others = ends.filter(end => {
      is_too_near = end.at == start.at or Direction.all.any(side => end.at == start.at.step(side))
      if is_loop { not is_too_near } else { connector.heads is not :two or end.at != start.at }
    })

    // A walk that gets to a door may have been through it already, so that's tried again alone.
    @reaches(area, start, others, none)
      and others.any(end => @reaches(area, end, [start], start.at))
  })
}

// Whether a walk from `start` can leave by one of `ends`. It never goes on past `last`.
fn Maze.reaches(self, area: Rect, start: Door, ends: [Door], last: Point?) -> Bool {
  var pending: List<(Point, Direction)> = [(start.at, start.side)], seen = Set<(Point, Direction)>()
  while not ends.is_empty() and pending.pop() is some((at, heading)) {
    if not area.has(at) or @taken.has((at, heading.is_horizontal())) { continue }
    if not seen.add((at, heading)) or (at == start.at and heading != start.side) { continue }
    may_turn = not @taken.has((at, not heading.is_horizontal()))
      and not is_beside(at, @turns)
      and not is_beside(at, @arrowheads)
      and not @behind_junctions.has(at)
      and (at != start.at or start.may_turn)
    if ends.any(
      end => end.at == at and (heading == opposite(end.side) or (may_turn and end.may_turn))
    ) {
      return true
    }

    if at == last { continue }
    for next in Direction.all {
      if next == heading or (may_turn and next != opposite(heading)) {
        pending.push((at.step(next), next))
      }
    }
  }

  false
}

// A crowded diagram whose lines were found in any order, ignoring forks, as in an older file.
pub fn tangled(edit rng: random.Rng) -> Layout {
  count = 4 + rng.below(6)
  corners = List.filled_by(count, _ => (rng.below(44), rng.below(18)))
  arrows = List.filled_by(12, _ => (rng.below(count), rng.below(count)))
  laid_in_any_order(sketch(corners, arrows.filter(((from, to)) => from != to)), edit rng)
}

// The same with arrows of every kind.
pub fn tangled_mix(edit rng: random.Rng) -> Layout {
  count = 4 + rng.below(6)
  var drawn = sketch(List.filled_by(count, _ => (rng.below(44), rng.below(18))), [])
  add_random_groups(edit drawn, edit rng)
  add_random_arrows(edit drawn, edit rng, 12)
  laid_in_any_order(drawn, edit rng)
}

// The same with a group of two boxes, which has many lines ending on its outline and just inside.
pub fn tangled_group(edit rng: random.Rng) -> Layout {
  inner = [(0, 0), (rng.below(12), 4 + rng.below(2))]
  outer = [(-14, rng.below(8)), (24, rng.below(8)), (rng.below(12), -8), (rng.below(12), 13)]
  var drawn = sketch(inner[..] + outer, [])
  boxes = drawn.boxes.map((id, _) => Item.box(id))
  group = Item.group(drawn.group(boxes[..2]))
  for _ in 0..12 {
    from = [group, boxes[rng.below(2)]][rng.below(2)]
    to = boxes[if from == group { 2 + rng.below(4) } else { rng.below(6) }]
    _ = drawn.connect(from, to, Heads.all[rng.below(3)])
  }

  laid_in_any_order(drawn, edit rng)
}

// This many of each of the first two, and half as many of the third.
pub fn tangles(seed: u32, count: Size) -> List<Layout> {
  var rng = random.new(seed)
  plain = List.filled_by(count, _ => tangled(edit rng))
  mixed = List.filled_by(count, _ => tangled_mix(edit rng))
  plain + mixed + List.filled_by(count / 2, _ => tangled_group(edit rng))
}

fn laid_in_any_order(drawn: Diagram, edit rng: random.Rng) -> Layout {
  var laid = Layout(drawn), ids = drawn.connectors.keys()
  rng.shuffle(edit ids)
  for id in ids {
    if find_line(laid, id) is some(line) { expect laid.lay_line(id, line) }
  }

  laid
}

// The connectors with no label that make a fork, though they have a way that doesn't.
pub fn needlessly_forked(laid: Layout) -> List<ConnectorId> {
  Set.of(forked_pairs(laid).flat_map(((a, b)) => [a, b])).keys().filter(id => {
    laid.drawn.connector(id).label.is_empty() and has_way_without_fork(laid, id)
  })
}

test "the tangles have a turn behind a junction on every side of a group" {
  var rng = random.new(1), sides = Set<Direction?>()
  for _ in 0..200 {
    laid = tangled_group(edit rng)
    turns = laid.lines.keys().flat_map(id => turns_of(laid, id, laid.lines[id]))
    for id, line in laid.lines {
      if behind_junctions(laid, id, line).any(at => turns.has(at)) {
        sides.add(laid.end_rects(id).0.side_next_to(line.start()))
      }
    }
  }

  expect Direction.all.all(side => sides.has(side))
}
