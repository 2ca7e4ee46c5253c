// Short ways for tests to build diagrams and lines.
import ./diagram { BoxId, ConnectorId, Diagram }
import ./geometry { Point }
import ./label { Label }
import ./layout { Layout }
import ./route { Route }

// Boxes of 7 by 3 cells with these top left corners, and arrows between them by position.
pub fn sketch(corners: [(Int, Int)], arrows: [(Int, Int)]) -> Diagram {
  var drawn = Diagram.new()
  ids = corners.map(((x, y)) => drawn.add_box(Point { x, y }, Label("")))
  for (from, to) in arrows { _ = drawn.connect(:box(ids[from]), :box(ids[to])) }
  drawn
}

pub fn nth_box(drawn: Diagram, n: Int) -> BoxId { drawn.boxes.keys()[n] }
pub fn nth_connector(drawn: Diagram, n: Int) -> ConnectorId { drawn.connectors.keys()[n] }

pub fn points_at(cells: [(Int, Int)]) -> List<Point> { cells.map(((x, y)) => Point { x, y }) }

pub fn line_through(cells: [(Int, Int)]) -> Route {
  Route.through(points_at(cells)) else panic("the test's line is crooked")
}

// A sketch whose first arrows have these lines.
pub fn laid_by_hand(
  corners: [(Int, Int)],
  arrows: [(Int, Int)],
  lines: [List<(Int, Int)>],
) -> Layout {
  var laid = Layout(sketch(corners, arrows))
  for n, cells in lines {
    expect laid.lay_line(laid.drawn.connectors.keys()[n], line_through(cells))
  }

  laid
}
