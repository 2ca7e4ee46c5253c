// Whether an arrow has a way through, by a plain walk from cell to cell. This shares no code with
// the editor's search.
import ./cells { heads_of, turns_of }
import ./diagram { ConnectorId, Item }
import ./fork_model { behind_junctions, cell_behind, forked_pairs }
import ./geometry { Direction, Point, Rect, opposite }
import ./layout { Layout, is_port }

// Whether the connector has any way at all, with the other lines left where they are.
pub fn has_way_through(laid: Layout, id: ConnectorId) -> Bool {
  Maze { taken: taken_cells(laid, id) }.has_way(laid, id)
}

// Whether it has one that makes no fork.
pub fn has_way_without_fork(laid: Layout, id: ConnectorId) -> Bool {
  var maze = Maze { taken: taken_cells(laid, id) }
  for other, line in laid.lines.filter((other, _) => other != id) {
    maze.turns.extend(turns_of(laid, other, line))
    maze.arrowheads.extend(heads_of(laid, other, line))
    maze.behind_junctions.extend(behind_junctions(laid, other, line))
  }

  maze.has_way(laid, id)
}

// The connectors with no label that make a fork, though they have a way that doesn't.
pub fn needlessly_forked(laid: Layout) -> List<ConnectorId> {
  Set.of(forked_pairs(laid).flat_map(((a, b)) => [a, b])).keys().filter(id => {
    laid.drawn.connector(id).label.is_empty() and has_way_without_fork(laid, id)
  })
}

// The cells that the connector's line couldn't go through, each with whether that's horizontally.
fn taken_cells(laid: Layout, id: ConnectorId) -> Set<(Point, Bool)> {
  var taken = Set<(Point, Bool)>()
  (from, to) = laid.end_rects(id)
  boxes = laid.drawn.boxes.map((_, box) => box.rect) + [from, to]
  labels = laid.labels.filter((other, _) => other != id).values()
  for solid in boxes + labels + laid.outlines.filter_map((_, outline) => outline.title) {
    solid.each_cell(at => taken.extend([(at, true), (at, false)]))
  }

  for _, outline in laid.outlines {
    for edge in outline.rect.edges() {
      edge.each_cell(at => _ = taken.add((at, edge.height() == 1)))
    }
  }

  for _, line in laid.lines.filter((other, _) => other != id) {
    for i, point in line.points {
      taken.extend([(point, true), (point, false)])
      line.leg(i).each_cell(at => _ = taken.add((at, line.leg(i).height() == 1)))
    }
  }

  taken
}

fn is_beside(at: Point, cells: Set<Point>) -> Bool {
  cells.has(at.shifted(-1, 0)) or cells.has(at.shifted(1, 0))
}

// A way has to keep out of what's `taken`, and make no fork with these parts of other lines.
data Maze {
  taken: Set<(Point, Bool)>,
  turns: Set<Point> = Set(),
  arrowheads: Set<Point> = Set(),
  behind_junctions: Set<Point> = Set(),
}

fn Maze.may_end_at(self, at: Point, has_head: Bool) -> Bool {
  not @taken.has((at, true))
    and not @taken.has((at, false))
    and not (has_head and is_beside(at, @turns))
}

// A cell where a line may end, and the side of its box that it's on.
data Door { at: Point, side: Direction, may_turn: Bool }

fn Maze.doors(self, laid: Layout, shape: Item, has_head: Bool, is_loop: Bool) -> List<Door> {
  rect = laid.rect_of(shape) else panic("an end is gone")
  var doors = List<Door>()
  rect.grown(1, 1).each_cell(at => {
    if rect.side_next_to(at) is some(side)
        and @may_end_at(at, has_head)
        and (has_head or shape is :box(_) or not @turns.has(cell_behind(rect, at)))
        and is_port(laid.drawn, laid.outlines, shape, at) {
      doors.push(Door { at, side, may_turn: not (is_loop and has_head) })
    }
  })

  doors
}

fn Maze.has_way(self, laid: Layout, id: ConnectorId) -> Bool {
  connector = laid.drawn.connector(id)
  is_loop = connector.from == connector.to
  area = (laid.extent() else return false).grown(3, 2)
  starts = @doors(laid, connector.from, connector.heads is :two, is_loop)
  ends = @doors(laid, connector.to, connector.heads is not :zero, is_loop)
  starts.any(start => {
    others = ends.filter(end => {
      is_too_near = end.at == start.at or Direction.all.any(side => end.at == start.at.step(side))
      if is_loop { not is_too_near } else { connector.heads is not :two or end.at != start.at }
    })

    // A walk that gets to a door may have been through it already, so that's tried again alone.
    @reaches(area, start, others, none)
      and others.any(end => @reaches(area, end, [start], start.at))
  })
}

// Whether a walk from `start` can leave by one of `ends`. It never goes on past `last`.
fn Maze.reaches(self, area: Rect, start: Door, ends: [Door], last: Point?) -> Bool {
  var pending: List<(Point, Direction)> = [(start.at, start.side)], seen = Set<(Point, Direction)>()
  while not ends.is_empty() and pending.pop() is some((at, heading)) {
    if not area.has(at) or @taken.has((at, heading.is_horizontal())) { continue }
    if not seen.add((at, heading)) or (at == start.at and heading != start.side) { continue }
    may_turn = not @taken.has((at, not heading.is_horizontal()))
      and not is_beside(at, @turns)
      and not is_beside(at, @arrowheads)
      and not @behind_junctions.has(at)
      and (at != start.at or start.may_turn)
    if ends.any(
      end => end.at == at and (heading == opposite(end.side) or (may_turn and end.may_turn))
    ) {
      return true
    }

    if at == last { continue }
    for next in Direction.all {
      if next == heading or (may_turn and next != opposite(heading)) {
        pending.push((at.step(next), next))
      }
    }
  }

  false
}
