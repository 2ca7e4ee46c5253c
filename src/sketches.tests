// Short ways for tests to build diagrams and lines.
import random
import ./diagram { BoxId, ConnectorId, Diagram, Heads, Item }
import ./geometry { Point }
import ./label { Label }
import ./layout { Layout }
import ./route { Route }
import ./router { reroute }

// Boxes of 7 by 3 cells with these top left corners, and arrows between them by position.
pub fn sketch(corners: [(Int, Int)], arrows: [(Int, Int)]) -> Diagram {
  var drawn = Diagram.new()
  ids = corners.map(((x, y)) => drawn.add_box(Point { x, y }, Label("")))
  for (from, to) in arrows { _ = drawn.connect(:box(ids[from]), :box(ids[to])) }
  drawn
}

// Adds up to two groups, which may be nested or named.
pub fn add_random_groups(edit drawn: Diagram, edit rng: random.Rng) {
  for _ in 0..rng.below(3) {
    members =
      List.filled_by(1 + rng.below(2), _ => Item.box(nth_box(drawn, rng.below(drawn.boxes.size))))
    drawn.relabel(:group(drawn.group(members)), Label("G".repeat(rng.below(4))))
  }
}

// Tries this many times to add an arrow, of any kind.
pub fn add_random_arrows(edit drawn: Diagram, edit rng: random.Rng, tries: Int) {
  ends = drawn.boxes.map((id, _) => Item.box(id)) + drawn.groups.map((id, _) => Item.group(id))
  for _ in 0..tries {
    (from, to) = (ends[rng.below(ends.size)], ends[rng.below(ends.size)])
    if not drawn.nesting.are_nested(from, to) {
      _ = drawn.connect(from, to, Heads.all[rng.below(3)])
    }
  }
}

pub fn nth_box(drawn: Diagram, n: Int) -> BoxId { drawn.boxes.keys()[n] }
pub fn nth_connector(drawn: Diagram, n: Int) -> ConnectorId { drawn.connectors.keys()[n] }

pub fn points_at(cells: [(Int, Int)]) -> List<Point> { cells.map(((x, y)) => Point { x, y }) }

pub fn line_through(cells: [(Int, Int)]) -> Route {
  Route.through(points_at(cells)) else panic("the test's line is crooked")
}

// A sketch whose first arrows have these lines.
pub fn laid_by_hand(
  corners: [(Int, Int)],
  arrows: [(Int, Int)],
  lines: [List<(Int, Int)>],
) -> Layout {
  var laid = Layout(sketch(corners, arrows))
  for n, cells in lines {
    expect laid.lay_line(laid.drawn.connectors.keys()[n], line_through(cells))
  }

  laid
}

// Every cell of the line, from its start to its end.
pub fn cells_of(line: Route) -> List<Point> {
  var at = line.points[0], cells: List<Point> = [at]
  for next in line.points {
    while at != next {
      at = at.shifted((next.x - at.x).sign(), (next.y - at.y).sign())
      cells.push(at)
    }
  }

  cells
}

// Boxes, some in groups, that are so close together that long labels often have no room.
pub fn crowded(edit rng: random.Rng) -> Layout {
  count = 4 + rng.below(5)
  corners = List.filled_by(count, _ => (rng.below(40), rng.below(14)))
  arrows = List.filled_by(5, _ => (rng.below(count), rng.below(count)))
  var drawn = sketch(corners, arrows.filter(((from, to)) => from != to))
  for n in 0..rng.below(3) {
    _ = drawn.group([:box(nth_box(drawn, 2 * n)), :box(nth_box(drawn, 2 * n + 1))])
  }

  for id in drawn.connectors.keys() {
    row = "x".repeat(4 + rng.below(14)) + "\n"
    drawn.relabel(:connector(id), Label(row.repeat(1 + rng.below(4))))
  }

  reroute(Layout(Diagram.new()), drawn)
}

// Offers the layout every cell near the line. It's proved to refuse a place only if it has to.
pub fn has_place_for_label(take laid: Layout, id: ConnectorId) -> Bool {
  words = laid.drawn.connector(id).label
  area = laid.lines[id].bounds.grown(words.width + 3, words.height() + 1)
  area.each_cell(corner => _ = laid.pin_label(id, corner))
  laid.labels.has(id)
}
