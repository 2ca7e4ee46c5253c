// Finds the best line for one connector, by A* over a grid. It proposes, and the layout decides.
import ./diagram { ConnectorId, Heads, Item }
import ./forks { Hook }
import ./geometry { Direction, Point, Rect, opposite }
import ./grid { Grid }
import ./layout { Layout, Obstacle, is_port }
import ./route { Route }

const column_cost = 2
const row_cost = 3
const bend_cost = 16

// This is on top of the bend's own cost. It has to be less than two more bends, or a line would
// loop through itself to come in straight.
const bend_at_end_cost = 24

// How far beyond the two boxes the first search looks.
pub const first_margin = 10

pub fn first_area(laid: Layout, id: ConnectorId) -> Rect {
  (from, to) = laid.end_rects(id)
  from.union(to).grown(first_margin, first_margin)
}

// A search that fails is `enclosed` if it never reached the edge of its area, so that a larger area
// wouldn't help.
type Outcome = found(Way) | enclosed | reached_edge

data Way { points: List<Point>, cost: Int }

// What a line has to do, besides keeping to the layout's rules.
pub data Constraints {
  // It makes no fork with any of these.
  avoided: [Hook] = [],
  // Both of its ends are on this side of their boxes.
  only_side: Direction? = none,
  // It doesn't turn in the cells at these ends.
  straight_ends: StraightEnds = :neither,
}

pub table StraightEnds | at_start: Bool | at_end: Bool {
  neither              | false          | false
  last                 | false          | true
  both                 | true           | true
}

// Returns none only if there's no such way through anywhere on the canvas.
pub fn find_line(
  laid: Layout,
  id: ConnectorId,
  constraints: Constraints = Constraints {},
) -> Route? {
  (from, to) = laid.end_rects(id)

  // Whether a line would put four heads in a square depends on the whole of it, which a search
  // can't see. So if it finds such a line, the next search has those two cells as an obstacle.
  var margin = first_margin, half_squares = List<Obstacle>()
  loop {
    area = from.union(to).grown(margin, margin)
    grid = Grid(area, laid.obstacles(id, area) + copy half_squares, [from, to], constraints.avoided)
    match search_between_ends(laid, id, grid, constraints) {
      :found(way) => {
        line = Route.through(way.points) else panic("the cheapest line meets itself")
        if not laid.would_mix_heads(id, line) { return line }
        half_squares.push(:solid(line.bounds))
      }
      :enclosed => return none
      :reached_edge => margin *= 4
    }
  }
}

fn search_between_ends(
  laid: Layout,
  id: ConnectorId,
  grid: Grid,
  constraints: Constraints,
) -> Outcome {
  connector = laid.drawn.connector(id)
  (from, to) = laid.end_rects(id)
  (first_turn_cost, last_turn_cost) = turn_costs(connector.is_loop(), connector.heads)
  source = Terminus {
    rect: from,
    ports: ports(laid, grid, connector.from, connector.heads.at_start, constraints.only_side),
    turn_cost: if constraints.straight_ends.at_start { none } else { first_turn_cost },
  }

  target = Terminus {
    rect: to,
    ports: ports(laid, grid, connector.to, connector.heads.at_end, constraints.only_side),
    turn_cost: if constraints.straight_ends.at_end { none } else { last_turn_cost },
  }

  search_apart(grid, source, target, least_gap(connector.is_loop(), connector.heads))
}

// What a turn costs in a line's first cell and in its last, or none where it mustn't turn.
table turn_costs(is_loop: Bool, heads: Heads) -> (Int?, Int?) {
  true  | :one  => (bend_at_end_cost, none)
  true  | :two  => (none, none)
  true  | :zero => (bend_at_end_cost, bend_at_end_cost)
  false | :two  => (bend_at_end_cost, bend_at_end_cost)
  false | _     => (0, bend_at_end_cost)
}

// How many steps apart a line's ends have to be.
table least_gap(is_loop: Bool, heads: Heads) -> Int {
  true  | _    => 2
  false | :two => 1
  false | _    => 0
}

// Finds the best way whose ends are at least `gap` steps apart. A search doesn't know where a trail
// began, so if two ports are closer than that, each start has a search of its own.
fn search_apart(grid: Grid, from: Terminus, to: Terminus, gap: Int) -> Outcome {
  var best: Outcome = :enclosed
  if from.ports.all(start => to.ports.all(end => end.at.steps_to(start.at) >= gap)) {
    improve(edit best, grid, from, to)
  } else {
    for start in from.ports.sorted_by(port => port.cost) {
      improve(edit best, grid, Terminus { ..from, ports: [start] }, to.away_from(start.at, gap))
    }
  }

  best
}

// Searches once more, and keeps the outcome if it's better.
fn improve(edit best: Outcome, grid: Grid, from: Terminus, to: Terminus) {
  limit = if best is :found(rival) { rival.cost } else { Int.max_value() }
  if to.ports.is_empty() or from.ports.all(start => start.cost >= limit) { return }
  match search(grid, from, to, limit) {
    :found(way) if to.ports.size == 1 or Route.through(way.points) is not none => best = :found(way)

    // It went through its last cell, and round to come in straight. So that port is tried alone.
    :found(way) => {
      last = way.points[way.points.size - 1]
      alone = Terminus { ..to, ports: to.ports.filter(port => port.at == last) }
      improve(edit best, grid, from, alone)
      improve(edit best, grid, from, to.away_from(last, 1))
    }

    // The other end may be the one that's walled in. If neither is, then a way is found at the
    // latest when the area has a clear rim all the way round.
    :reached_edge => if best is :enclosed and search(grid, to, from, limit) is not :enclosed {
      best = :reached_edge
    }
    :enclosed => {}
  }
}

// A free cell just outside a box, where a line can be joined to it.
data Port { node: Int, at: Point, side: Direction, cost: Int }

// Where one end of a line may be. A turn there has `turn_cost` on top of the bend's own cost, and
// with none it isn't allowed.
data Terminus { rect: Rect, ports: List<Port>, turn_cost: Int? }

// The line is sure to run straight into or out of this node, so it can't pass through it as well.
fn Terminus.only_straight_node(self) -> Int? {
  if @turn_cost is none and @ports is [port] { port.node } else { none }
}

fn Terminus.away_from(self, cell: Point, gap: Int) -> Terminus {
  Terminus { ..self, ports: @ports.filter(port => port.at.steps_to(cell) >= gap) }
}

fn ports(
  laid: Layout,
  grid: Grid,
  shape: Item,
  has_head: Bool,
  only_side: Direction?,
) -> List<Port> {
  rect = laid.rect_of(shape) else panic("a connector has lost an end")
  center = rect.center()
  grid.nodes_in(rect.grown(1, 1)).filter_map(node => {
    at = grid.point(node)
    side = try rect.side_next_to(at)
    if only_side is some(wanted) and side != wanted { return none }
    if not grid.is_free(node) or not is_port(laid.drawn, laid.outlines, shape, at) { return none }
    if has_head and not grid.allows_arrowhead(node) { return none }
    if not has_head and not grid.allows_junction(node, rect) { return none }

    // Each cell off center costs more than the cell of line that it could save.
    cost = if side.is_horizontal() {
      (at.y - center.y).abs() * (row_cost + 1)
    } else {
      (at.x - center.x).abs() * (column_cost + 1)
    }

    Port { node, at, side, cost }
  })
}

// A state is a node and the heading that the line arrives with, packed into one number.
fn state_of(node: Int, heading: Direction) -> Int { node * 4 + Int(heading) }
fn node_of(state: Int) -> Int { state / 4 }
fn heading_of(state: Int) -> Direction { Direction.all[state % 4] }

// `estimate` is `cost` plus the least that the rest of the line could cost.
data Candidate { estimate: Int, cost: Int, state: Int }

// Of two equal estimates, the one that has come further goes first.
fn is_more_promising(a: Candidate, b: Candidate) -> Bool {
  a.estimate < b.estimate or (a.estimate == b.estimate and a.cost > b.cost)
}

// The cheapest way to a state that's known so far.
data Trail { cost: Int = Int.max_value(), previous: Direction? = none }

type Frontier { trails: List<Trail>, queue: Heap<Candidate> = Heap(), goal: Rect }

fn Frontier.offer(edit self, at: Point, state: Int, trail: Trail) {
  if trail.cost >= @trails[state].cost { return }
  @trails[state] = trail
  columns = max(max(@goal.left - at.x, at.x - @goal.right), 0)
  rows = max(max(@goal.top - at.y, at.y - @goal.bottom), 0)
  bend = if columns > 0 and rows > 0 { bend_cost } else { 0 }
  estimate = trail.cost + columns * column_cost + rows * row_cost + bend
  @queue.push(Candidate { estimate, cost: trail.cost, state }, is_more_promising)
}

// Only looks for a way that costs less than `limit`.
fn search(grid: Grid, from: Terminus, to: Terminus, limit: Int) -> Outcome {
  trails = List.filled(grid.node_count() * 4, Trail {})
  var frontier = Frontier { trails, goal: to.rect.grown(1, 1) }
  for start in from.ports {
    frontier.offer(start.at, state_of(start.node, start.side), Trail { cost: start.cost })
  }

  end_at = Map.of(to.ports, end => (end.node, end))
  (only_start, only_end) = (from.only_straight_node(), to.only_straight_node())
  var best_state: Int? = none, best_cost = limit, has_reached_edge = false
  while frontier.queue.pop(is_more_promising) is some(current) and current.estimate < best_cost {
    if current.cost > frontier.trails[current.state].cost { continue }
    (node, heading) = (node_of(current.state), heading_of(current.state))
    here = grid.point(node)
    may_turn = grid.allows_turn(node)
    is_start = frontier.trails[current.state].previous is none
    turn_cost: Int? = if not may_turn { none } else if is_start { from.turn_cost } else { 0 }
    if frontier.goal.has(here)
        and end_at.get(node) is some(end)
        and cost_to_head(heading, opposite(end.side), if may_turn { to.turn_cost } else { none })
          is some(turn) {
      total = current.cost + end.cost + turn
      if total < best_cost { (best_state, best_cost) = (current.state, total) }
    }

    if node == only_end or (node == only_start and not is_start) { continue }
    for direction in Direction.all {
      if direction == opposite(heading) or grid.passage(node, direction).is_closed { continue }
      turn = cost_to_head(heading, direction, turn_cost) else continue
      next = grid.neighbor(node, direction) else {
        has_reached_edge = true
        continue
      }

      passage = grid.passage(next, direction)
      if passage.is_closed { continue }
      there = grid.point(next)
      (columns, rows) = ((there.x - here.x).abs(), (there.y - here.y).abs())
      cost =
        current.cost + columns * column_cost + rows * row_cost + (columns + rows) * passage.penalty
      frontier.offer(there, state_of(next, direction), Trail {
        cost: cost + turn,
        previous: heading,
      })
    }
  }

  last = best_state else return if has_reached_edge { :reached_edge } else { :enclosed }
  :found(Way { points: trace_back(grid, frontier.trails, last), cost: best_cost })
}

// Returns none if it takes a turn, and none is allowed.
fn cost_to_head(heading: Direction, next: Direction, turn_cost: Int?) -> Int? {
  if next == heading { 0 } else { bend_cost + try turn_cost }
}

fn trace_back(grid: Grid, trails: [Trail], last: Int) -> List<Point> {
  var points: List<Point> = [grid.point(node_of(last))], state = last
  while trails[state].previous is some(earlier) {
    heading = heading_of(state)
    node = grid.neighbor(node_of(state), opposite(heading)) else panic("a trail left the grid")
    state = state_of(node, earlier)
    if earlier != heading or trails[state].previous is none { points.push(grid.point(node)) }
  }

  points.reversed()
}
