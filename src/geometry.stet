// Cells and rectangles on the canvas. x grows to the right, and y grows downward.

pub data Point { x: Int, y: Int }

pub table Direction | dx: Int | dy: Int {
  up                | 0       | -1
  down              | 0       | 1
  left              | -1      | 0
  right             | 1       | 0
}

pub fn Direction.is_horizontal(self) -> Bool { self is :left | :right }

pub table opposite(direction: Direction) -> Direction {
  :up    => :down
  :down  => :up
  :left  => :right
  :right => :left
}

pub fn Point.step(self, direction: Direction) -> Point { @shifted(direction.dx, direction.dy) }

// Returns none unless `other` is another cell of the same row or column.
pub fn Point.direction_to(self, other: Point) -> Direction? {
  if (@x == other.x) == (@y == other.y) { return none }
  if @x == other.x {
    return if other.y < @y { :up } else { :down }
  }

  if other.x < @x { :left } else { :right }
}

pub fn Point.shifted(self, dx: Int, dy: Int) -> Point { Point { x: @x + dx, y: @y + dy } }

pub fn Point.steps_to(self, other: Point) -> Int { (@x - other.x).abs() + (@y - other.y).abs() }

// A block of cells. All four edges are part of it.
pub data Rect { left: Int, top: Int, right: Int, bottom: Int }

pub fn Rect.at(corner: Point, width: Int, height: Int) -> Rect {
  Rect { left: corner.x, top: corner.y, right: corner.x + width - 1, bottom: corner.y + height - 1 }
}

pub fn Rect.spanning(a: Point, b: Point) -> Rect {
  Rect { left: min(a.x, b.x), top: min(a.y, b.y), right: max(a.x, b.x), bottom: max(a.y, b.y) }
}

pub fn Rect.corner(self) -> Point { Point { x: @left, y: @top } }
pub fn Rect.width(self) -> Int { @right - @left + 1 }
pub fn Rect.height(self) -> Int { @bottom - @top + 1 }

pub fn Rect.center(self) -> Point {
  Point { x: (@left + @right).floor_div(2), y: (@top + @bottom).floor_div(2) }
}

pub fn Rect.shifted(self, dx: Int, dy: Int) -> Rect {
  Rect { left: @left + dx, top: @top + dy, right: @right + dx, bottom: @bottom + dy }
}

pub fn Rect.grown(self, dx: Int, dy: Int) -> Rect {
  Rect { left: @left - dx, top: @top - dy, right: @right + dx, bottom: @bottom + dy }
}

// The top row, the bottom row, the left column and the right column.
pub fn Rect.edges(self) -> [Rect; 4] {
  [
    Rect { ..self, bottom: @top },
    Rect { ..self, top: @bottom },
    Rect { ..self, right: @left },
    Rect { ..self, left: @right },
  ]
}

pub fn Rect.has(self, cell: Point) -> Bool {
  @left <= cell.x <= @right and @top <= cell.y <= @bottom
}

pub spec fn Rect.has_cells(self) -> Bool { @left <= @right and @top <= @bottom }

pub spec fn Rect.contains(self, other: Rect) -> Bool {
  @left <= other.left and other.right <= @right and @top <= other.top and other.bottom <= @bottom
}

pub spec fn Rect.is_apart_from(self, other: Rect) -> Bool {
  @right < other.left or other.right < @left or @bottom < other.top or other.bottom < @top
}

// Whether `other` is wholly inside its border.
pub spec fn Rect.surrounds(self, other: Rect) -> Bool {
  @left < other.left and other.right < @right and @top < other.top and other.bottom < @bottom
}

pub spec fn Rect.has_on_border(self, cell: Point) -> Bool {
  @has(cell) and (cell.x == @left or cell.x == @right or cell.y == @top or cell.y == @bottom)
}

pub spec fn Rect.has_corner_at(self, cell: Point) -> Bool {
  (cell.x == @left or cell.x == @right) and (cell.y == @top or cell.y == @bottom)
}

pub fn Rect.overlaps(self, other: Rect) -> Bool {
  @left <= other.right and other.left <= @right and @top <= other.bottom and other.top <= @bottom
}

// The smallest rectangle that holds both.
pub fn Rect.union(self, other: Rect) -> Rect {
  Rect {
    left: min(@left, other.left),
    top: min(@top, other.top),
    right: max(@right, other.right),
    bottom: max(@bottom, other.bottom),
  }
}

pub fn enclosing(rects: [Rect]) -> Rect? {
  claim if result is some(whole) {
    rects.size > 0 and every rect in rects { whole.contains(rect) }
  }

  var whole = try rects.first()
  for rect in rects { whole = whole.union(rect) }
  whole
}

// The side that `cell` is just outside. A cell that's next to a corner doesn't count, since a line
// can't be joined to a corner.
pub fn Rect.side_next_to(self, cell: Point) -> Direction? {
  if @left < cell.x < @right {
    if cell.y < @top and cell.y + 1 == @top { return :up }
    if cell.y > @bottom and cell.y - 1 == @bottom { return :down }
  }

  if @top < cell.y < @bottom {
    if cell.x < @left and cell.x + 1 == @left { return :left }
    if cell.x > @right and cell.x - 1 == @right { return :right }
  }

  none
}

// The cells that are in both. If there are none, its width or height is 0 or less.
pub fn Rect.intersection(self, other: Rect) -> Rect {
  Rect {
    left: max(@left, other.left),
    top: max(@top, other.top),
    right: min(@right, other.right),
    bottom: min(@bottom, other.bottom),
  }
}

pub fn Rect.each_cell(self, visit: fn(Point)) {
  for y in @top..=@bottom {
    for x in @left..=@right { visit(Point { x, y }) }
  }
}
