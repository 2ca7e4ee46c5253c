// The path that a connector's line takes.
import ./geometry { Direction, Point, Rect }

// `points` has the first cell, each bend, and the last cell. Both ends are just outside
// their boxes, so between boxes that are one cell apart there's only one point.
pub type Route { pub readonly points: List<Point>, pub readonly bounds: Rect }
  claim @points.size > 0
  claim every point in @points { @bounds.has(point) }
  claim every i in 1..@points.size { is_straight(@points[i - 1], @points[i]) }

spec fn is_straight(a: Point, b: Point) -> Bool { a.x == b.x or a.y == b.y }

spec fn distance(a: Point, b: Point) -> Int {
  max(a.x - b.x, b.x - a.x) + max(a.y - b.y, b.y - a.y)
}

spec fn is_between(a: Int, n: Int, b: Int) -> Bool { a <= n <= b or b <= n <= a }

// Whether the stretch that ends at point `i` runs through this cell.
spec fn Route.leg_covers(self, i: Int, cell: Point) -> Bool {
  0 <= i < @points.size
    and is_between(@points[max(i - 1, 0)].x, cell.x, @points[i].x)
    and is_between(@points[max(i - 1, 0)].y, cell.y, @points[i].y)
}

pub spec fn Route.covers(self, cell: Point) -> Bool {
  any i in 0..@points.size { @leg_covers(i, cell) }
}

// No cell of the line is in `rect`.
pub spec fn Route.avoids(self, rect: Rect) -> Bool {
  every cell: Point { not (@covers(cell) and rect.has(cell)) }
}

// Some cell of the line is in `rect` or next to it.
pub spec fn Route.passes_by(self, rect: Rect) -> Bool {
  any cell: Point {
    @covers(cell)
      and rect.left - 1 <= cell.x <= rect.right + 1
      and rect.top - 1 <= cell.y <= rect.bottom + 1
  }
}

// Neither line has a bend or an end on the other.
pub spec fn Route.never_joins(self, other: Route) -> Bool {
  (every point in @points { not other.covers(point) })
    and (every point in other.points { not @covers(point) })
}

// The line has no bend or end on the border of `rect`, and goes through none of its corners.
pub spec fn Route.never_follows(self, rect: Rect) -> Bool {
  (every point in @points { not rect.has_on_border(point) })
    and (every cell: Point { not (@covers(cell) and rect.has_corner_at(cell)) })
}

// Each line is two cells side by side, and one is directly above the other.
pub spec fn Route.makes_square_with(self, other: Route) -> Bool {
  @points is [a, b]
    and other.points is [c, d]
    and a.y == b.y
    and c.y == d.y
    and distance(a, b) == 1
    and min(a.x, b.x) == min(c.x, d.x)
    and max(a.x, b.x) == max(c.x, d.x)
    and (a.y == c.y + 1 or c.y == a.y + 1)
}

// Returns none unless the path turns a right angle at each bend, and never meets itself.
pub fn Route.through(take points: List<Point>) -> Route? {
  first = try points.first()
  var bounds = Rect.spanning(first, first), was_horizontal: Bool? = none
  for i in 1..points.size {
    heading = try points[i - 1].direction_to(points[i])
    if was_horizontal == heading.is_horizontal() { return none }
    was_horizontal = heading.is_horizontal()
    bounds = bounds.union(Rect.spanning(points[i], points[i]))
  }

  route = Route { points, bounds }
  if route.meets_itself() { none } else { route }
}

fn Route.meets_itself(self) -> Bool {
  any i in 1..@points.size {
    any j in 1..i - 1 { @leg(i).overlaps(@leg(j)) }
  }
}

pub fn Route.start(self) -> Point { @points[0] }
pub fn Route.end(self) -> Point { @points[@points.size - 1] }

// The straight stretch that ends at point `i`. Leg 0 is just the first cell.
pub fn Route.leg(self, i: Size) -> Rect { Rect.spanning(@points[max(i - 1, 0)], @points[i]) }

pub fn Route.touches(self, rect: Rect) -> Bool {
  claim result or @avoids(rect)
  claim if result and rect.has_cells() { not @avoids(rect) }
  claim if rect.left == rect.right and rect.top == rect.bottom { result == @covers(rect.corner()) }

  // If a leg overlaps `rect`, they share the top left cell of the overlap.
  prove every i in 0..@points.size {
    if rect.has_cells() and @leg(i).overlaps(rect) {
      @covers(@leg(i).intersection(rect).corner()) and rect.has(@leg(i).intersection(rect).corner())
    }
  }

  @bounds.overlaps(rect) and any i in 0..@points.size { @leg(i).overlaps(rect) }
}

// Whether the two meet only where both run straight, one across the other. It's enough to look at
// the points, since if two stretches lie along each other then one of them ends on the other.
pub fn Route.only_crosses(self, other: Route) -> Bool {
  claim result == @never_joins(other)

  if not @bounds.overlaps(other.bounds) { return true }
  not @points.any(point => other.touches(Rect.spanning(point, point)))
    and not other.points.any(point => @touches(Rect.spanning(point, point)))
}

// Whether it meets the border of `rect` only by running straight across an edge.
pub fn Route.only_crosses_border(self, rect: Rect) -> Bool {
  claim if rect.has_cells() { result == @never_follows(rect) }

  if not @bounds.overlaps(rect) { return true }
  rect.edges().all(edge => {
    not @points.any(point => edge.has(point))
      and not @touches(Rect { ..edge, right: edge.left, bottom: edge.top })
      and not @touches(Rect { ..edge, left: edge.right, top: edge.bottom })
  })
}

// The left cell, if the line is just two that are side by side.
pub fn Route.left_of_pair(self) -> Point? {
  [a, b] = @points else return none
  if a.y == b.y and (a.x - b.x).abs() == 1 { Point { x: min(a.x, b.x), y: a.y } } else { none }
}

// Where two lines that never join do share a cell, one is horizontal there and the other vertical.
pub proof fn shared_cells_are_crossings(a: Route, i: Size, b: Route, j: Size, cell: Point) {
  require a.never_joins(b) and a.leg_covers(i, cell) and b.leg_covers(j, cell)

  claim i > 0 and j > 0
  claim (a.points[i - 1].y == a.points[i].y) != (b.points[j - 1].y == b.points[j].y)
}

// Where such a line does meet a border, it's vertical at the top or bottom and horizontal at a
// side.
pub proof fn borders_are_crossed_squarely(line: Route, i: Size, rect: Rect, cell: Point) {
  require line.never_follows(rect) and line.leg_covers(i, cell) and rect.has_on_border(cell)

  claim i > 0
  claim (line.points[i - 1].x == line.points[i].x) == (cell.y == rect.top or cell.y == rect.bottom)

  prove not line.leg_covers(i, Point { x: rect.left, y: cell.y })
    or not rect.has_corner_at(Point { x: rect.left, y: cell.y })
  prove not line.leg_covers(i, Point { x: cell.x, y: rect.top })
    or not rect.has_corner_at(Point { x: cell.x, y: rect.top })
}

pub fn Route.shifted(self, dx: Int, dy: Int) -> Route {
  Route { points: @points.map(point => point.shifted(dx, dy)), bounds: @bounds.shifted(dx, dy) }
}

pub fn Route.reversed(self) -> Route { Route { points: @points.reversed(), bounds: @bounds } }

// The same line, with the part that's furthest to that side moved further out.
pub fn Route.stretched(self, side: Direction, cells: Int) -> Route? {
  Route.through(@points.map(point => {
    if @bounds.has(point.step(side)) {
      point
    } else {
      point.shifted(side.dx * cells, side.dy * cells)
    }
  }))
}

// For comparing lines. Bends count first, and then length.
pub fn Route.complexity(self) -> (Int, Int) {
  claim result.0 == @points.size
  claim result.1 == range_list(1, @points.size).sum(i => distance(@points[i - 1], @points[i]))

  var length = 0
  for i in 1..@points.size { length += @leg(i).width() + @leg(i).height() - 2 }
  (@points.size, length)
}
