// What a fork is, in the words of NOTES.md. This goes cell by cell, and shares no code with the
// editor's own test for one.
import random
import ./diagram { ConnectorId }
import ./geometry { Point, Rect }
import ./layout { Layout }
import ./route { Route }
import ./search { find_line }
import ./sketches { cells_of, sketch }

fn joint(box: Rect, end: Point) -> Point {
  Point { x: end.x.clamp(box.left, box.right), y: end.y.clamp(box.top, box.bottom) }
}

// The cells where the line would turn, on its way from the border of one box to that of the other.
pub fn turns_of(laid: Layout, id: ConnectorId, line: Route) -> List<Point> {
  connector = laid.drawn.connector(id)
  var path = cells_of(line), turns = List<Point>()
  path.insert(0, joint(laid.drawn.box(connector.from).rect, line.start()))
  path.push(joint(laid.drawn.box(connector.to).rect, line.end()))
  for i in 1..path.size - 1 {
    if path[i - 1].x != path[i + 1].x and path[i - 1].y != path[i + 1].y { turns.push(path[i]) }
  }

  turns
}

// How many forks the two connectors would make with these lines.
pub fn forks_between(
  laid: Layout,
  a: ConnectorId,
  a_line: Route,
  b: ConnectorId,
  b_line: Route,
) -> Int {
  (a_turns, b_turns) = (turns_of(laid, a, a_line), turns_of(laid, b, b_line))
  cells_of(a_line).sum(here => {
    [here.shifted(-1, 0), here.shifted(1, 0)].count(there => {
      (a_turns.has(here) and (b_turns.has(there) or there == b_line.end()))
        or (b_turns.has(there) and here == a_line.end())
    })
  })
}

// The two connectors of each fork, the earlier first. A pair that makes two forks is here twice.
pub fn forked_pairs(laid: Layout) -> List<(ConnectorId, ConnectorId)> {
  var pairs = List<(ConnectorId, ConnectorId)>()
  for a, a_line in laid.lines {
    for b, b_line in laid.lines {
      if a < b {
        pairs.grow_by(forks_between(laid, a, a_line, b, b_line), (a, b))
      }
    }
  }

  pairs
}

// A crowded diagram whose lines were found with no thought for forks, as in an older file.
pub fn tangled(edit rng: random.Rng) -> Layout {
  count = 4 + rng.below(6)
  corners = List.filled_by(count, _ => (rng.below(44), rng.below(18)))
  arrows = List.filled_by(12, _ => (rng.below(count), rng.below(count)))
  var laid = Layout(sketch(corners, arrows.filter(((from, to)) => from != to)))
  for id in laid.drawn.connectors.keys() {
    if find_line(laid, id) is some(line) { expect laid.lay_line(id, line) }
  }

  laid
}
