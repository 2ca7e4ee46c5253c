// The part of the canvas that one search covers. It keeps only the rows and columns that are near
// the edge of something, so empty space costs nothing, however wide it is.
import ./forks { Hook, cell_behind }
import ./geometry { Direction, Point, Rect }
import ./layout { Obstacle }

// What it takes to move through a cell, either horizontally or vertically. `penalty` is for each
// cell, on top of the distance.
pub data Passage { is_closed: Bool = false, penalty: u8 = 0 }

data Spot {
  horizontal: Passage = Passage {},
  vertical: Passage = Passage {},
  allows_turn: Bool = true,
  allows_arrowhead: Bool = true,
}

const crossing_penalty: u8 = 24

// Lines look best with a little air around them, and columns are closer together than rows.
const above_solid_penalty: u8 = 4
const beside_solid_penalty: u8 = 9
const above_stretch_penalty: u8 = 1
const beside_stretch_penalty: u8 = 4

// A node is a position in `spots`, which goes row by row.
pub type Grid {
  columns: List<Int>,
  rows: List<Int>,
  spots: List<Spot>,
  // Other lines' turns that are just inside the two ends, where they'd be behind a junction.
  inner_turns: List<Point>,
}

// A grid for a line between the two `ends`, which mustn't make a fork with any hook that's
// `avoided`.
pub fn Grid.new(area: Rect, obstacles: [Obstacle], ends: [Rect], avoided: [Hook]) -> Grid {
  inner_turns = ends.flat_map(end => turns_just_inside(end, avoided))

  // A line is best joined at the middle of a side, or if an inner turn rules that cell out, at one
  // next to it. Nothing inside a group that the line joins is an obstacle, so these rows and
  // columns wouldn't otherwise be kept.
  landmarks = ends.map(end => end.center()) + inner_turns
  rects = obstacles.map(obstacle => obstacle.rect()) + landmarks.map(at => Rect.spanning(at, at))
  columns = lines_near(rects.flat_map(rect => [rect.left, rect.right]), area.left, area.right)
  rows = lines_near(rects.flat_map(rect => [rect.top, rect.bottom]), area.top, area.bottom)
  spots = List.filled(columns.size * rows.size, Spot {})
  var grid = Grid { columns, rows, spots, inner_turns }
  for obstacle in obstacles {
    match obstacle {
      :solid(rect) => grid.add_solid(rect)
      :stretch(rect) => grid.add_stretch(rect)
    }
  }

  for hook in avoided { grid.avoid(hook) }
  grid
}

fn turns_just_inside(outline: Rect, hooks: [Hook]) -> List<Point> {
  hooks
    .filter(
      hook => hook.kind is :turn and outline.has(hook.at) and not outline.grown(-2, -2).has(hook.at)
    )
    .map(hook => hook.at)
}

fn lines_near(edges: [Int], low: Int, high: Int) -> List<Int> {
  var lines: List<Int> = [low, high]
  for edge in Set.of(edges) {
    for line in max(edge - 2, low)..=min(edge + 2, high) { lines.push(line) }
  }

  lines.sort()
  lines.dedup()
  lines
}

fn Grid.add_solid(edit self, rect: Rect) {
  @close(rect)
  for node in @nodes_in(rect.grown(0, 1)) {
    @spots[node].horizontal.discourage(above_solid_penalty)
  }

  for node in @nodes_in(rect.grown(1, 0)) { @spots[node].vertical.discourage(beside_solid_penalty) }
}

fn Grid.add_stretch(edit self, rect: Rect) {
  @close(Rect { ..rect, right: rect.left, bottom: rect.top })
  @close(Rect { ..rect, left: rect.right, top: rect.bottom })
  is_horizontal = rect.height() == 1
  for node in @nodes_in(rect) {
    @spots[node].passage(is_horizontal).is_closed = true
    @spots[node].passage(not is_horizontal).discourage(crossing_penalty)
  }

  (nearby, penalty) = if is_horizontal {
    (rect.grown(0, 1), above_stretch_penalty)
  } else {
    (rect.grown(1, 0), beside_stretch_penalty)
  }

  for node in @nodes_in(nearby) { @spots[node].passage(is_horizontal).discourage(penalty) }
}

// Rules out the turns and arrowheads that would make a fork with this hook.
fn Grid.avoid(edit self, hook: Hook) {
  columns = if hook.kind is :behind_junction { 0 } else { 1 }
  for node in @nodes_in(Rect.spanning(hook.at, hook.at).grown(columns, 0)) {
    @spots[node].allows_turn = false
    if hook.kind is :turn { @spots[node].allows_arrowhead = false }
  }
}

// These three are false where that part of a line would make a fork with a hook that's avoided.
pub fn Grid.allows_turn(self, node: Int) -> Bool { @spots[node].allows_turn }
pub fn Grid.allows_arrowhead(self, node: Int) -> Bool { @spots[node].allows_arrowhead }

pub fn Grid.allows_junction(self, node: Int, outline: Rect) -> Bool {
  not @inner_turns.has(cell_behind(outline, @point(node)))
}

fn Grid.close(edit self, rect: Rect) {
  for node in @nodes_in(rect) {
    @spots[node].horizontal.is_closed = true
    @spots[node].vertical.is_closed = true
  }
}

fn Spot.passage(self, is_horizontal: Bool) -> edit Passage {
  if is_horizontal { @horizontal } else { @vertical }
}

fn Passage.discourage(edit self, penalty: u8) { @penalty = max(@penalty, penalty) }

pub fn Grid.nodes_in(self, rect: Rect) -> List<Int> {
  first_column = @columns.partition_point(x => x < rect.left)
  end_column = @columns.partition_point(x => x <= rect.right)
  var nodes = List<Int>()
  for row in @rows.partition_point(y => y < rect.top)..@rows.partition_point(
    y => y <= rect.bottom
  ) {
    for column in first_column..end_column { nodes.push(row * @columns.size + column) }
  }

  nodes
}

pub fn Grid.node_count(self) -> Size { @spots.size }

pub fn Grid.point(self, node: Int) -> Point {
  Point { x: @columns[node % @columns.size], y: @rows[node / @columns.size] }
}

// Returns none at the edge of the grid.
pub fn Grid.neighbor(self, node: Int, direction: Direction) -> Int? {
  column = node % @columns.size + direction.dx
  row = node / @columns.size + direction.dy
  if 0 <= column < @columns.size and 0 <= row < @rows.size {
    row * @columns.size + column
  } else {
    none
  }
}

pub fn Grid.passage(self, node: Int, direction: Direction) -> Passage {
  @spots[node].passage(direction.is_horizontal())
}

// Whether there's nothing here at all, so that a line may start, turn or end.
pub fn Grid.is_free(self, node: Int) -> Bool {
  not @spots[node].horizontal.is_closed and not @spots[node].vertical.is_closed
}
