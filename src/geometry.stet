// Cells and rectangles on the canvas. x grows to the right, and y grows downward.

pub data Point { x: Int, y: Int }

pub table Direction | dx: Int | dy: Int {
  up                | 0       | -1
  down              | 0       | 1
  left              | -1      | 0
  right             | 1       | 0
}

pub fn Direction.is_horizontal(self) -> Bool { self is :left | :right }

pub fn Point.shifted(self, dx: Int, dy: Int) -> Point { Point { x: @x + dx, y: @y + dy } }

// A block of cells. All four edges are part of it.
pub data Rect { left: Int, top: Int, right: Int, bottom: Int }

pub fn Rect.at(corner: Point, width: Int, height: Int) -> Rect {
  Rect { left: corner.x, top: corner.y, right: corner.x + width - 1, bottom: corner.y + height - 1 }
}

pub fn Rect.corner(self) -> Point { Point { x: @left, y: @top } }
pub fn Rect.width(self) -> Int { @right - @left + 1 }
pub fn Rect.height(self) -> Int { @bottom - @top + 1 }

pub fn Rect.center(self) -> Point {
  Point { x: (@left + @right).floor_div(2), y: (@top + @bottom).floor_div(2) }
}

pub fn Rect.shifted(self, dx: Int, dy: Int) -> Rect {
  Rect { left: @left + dx, top: @top + dy, right: @right + dx, bottom: @bottom + dy }
}

pub fn Rect.has(self, cell: Point) -> Bool {
  @left <= cell.x <= @right and @top <= cell.y <= @bottom
}

pub fn Rect.overlaps(self, other: Rect) -> Bool {
  @left <= other.right and other.left <= @right and @top <= other.bottom and other.top <= @bottom
}

// The cells that are in both. If there are none, its width or height is 0 or less.
pub fn Rect.intersection(self, other: Rect) -> Rect {
  Rect {
    left: max(@left, other.left),
    top: max(@top, other.top),
    right: min(@right, other.right),
    bottom: min(@bottom, other.bottom),
  }
}

pub fn Rect.each_cell(self, visit: fn(Point)) {
  for y in @top..=@bottom {
    for x in @left..=@right { visit(Point { x, y }) }
  }
}
