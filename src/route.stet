// The path that a connector's line takes.
import ./geometry { Point, Rect }

// `points` has the first cell, each bend, and the cell of the arrowhead. Both ends are just outside
// their boxes, so between boxes that are one cell apart there's only one point.
pub type Route { pub readonly points: List<Point>, pub readonly bounds: Rect }
  claim @points.size > 0

// Returns none unless the path turns a right angle at each bend, and never meets itself.
pub fn Route.through(take points: List<Point>) -> Route? {
  first = try points.first()
  var bounds = Rect.spanning(first, first), was_horizontal: Bool? = none
  for i in 1..points.size {
    heading = try points[i - 1].direction_to(points[i])
    if was_horizontal == heading.is_horizontal() { return none }
    was_horizontal = heading.is_horizontal()
    bounds = bounds.union(Rect.spanning(points[i], points[i]))
  }

  route = Route { points, bounds }
  if route.meets_itself() { none } else { route }
}

fn Route.meets_itself(self) -> Bool {
  any i in 1..@points.size {
    any j in 1..i - 1 { @leg(i).overlaps(@leg(j)) }
  }
}

pub fn Route.start(self) -> Point { @points[0] }
pub fn Route.end(self) -> Point { @points[@points.size - 1] }

// The straight stretch that ends at point `i`. Leg 0 is just the first cell.
pub fn Route.leg(self, i: Size) -> Rect { Rect.spanning(@points[max(i - 1, 0)], @points[i]) }

pub fn Route.touches(self, rect: Rect) -> Bool {
  @bounds.overlaps(rect) and any i in 0..@points.size { @leg(i).overlaps(rect) }
}

// Whether the two meet only where both run straight, one across the other. It's enough to look at
// the points, since if two stretches lie along each other then one of them ends on the other.
pub fn Route.only_crosses(self, other: Route) -> Bool {
  if not @bounds.overlaps(other.bounds) { return true }
  not @points.any(point => other.touches(Rect.spanning(point, point)))
    and not other.points.any(point => @touches(Rect.spanning(point, point)))
}

// Whether it meets the border of `rect` only by running straight across an edge.
pub fn Route.only_crosses_border(self, rect: Rect) -> Bool {
  if not @bounds.overlaps(rect) { return true }
  rect.edges().all(edge => {
    not @points.any(point => edge.has(point))
      and not @touches(Rect { ..edge, right: edge.left, bottom: edge.top })
      and not @touches(Rect { ..edge, left: edge.right, top: edge.bottom })
  })
}

pub fn Route.shifted(self, dx: Int, dy: Int) -> Route {
  Route { points: @points.map(point => point.shifted(dx, dy)), bounds: @bounds.shifted(dx, dy) }
}

// For comparing lines. Bends count first, and then length.
pub fn Route.complexity(self) -> (Int, Int) {
  var length = 0
  for i in 1..@points.size { length += @leg(i).width() + @leg(i).height() - 2 }
  (@points.size, length)
}
