// What a fork is, in the words of NOTES.md. This goes cell by cell, and shares no code with the
// editor's own test for one.
import ./cells { cells_of, heads_of, joint, turns_of }
import ./diagram { ConnectorId }
import ./geometry { Point, Rect }
import ./layout { Layout }
import ./route { Route }

// The cell just inside the outline, for a line that's joined to it at `end`.
pub fn cell_behind(outline: Rect, end: Point) -> Point {
  at = joint(outline, end)
  at.shifted(at.x - end.x, at.y - end.y)
}

// The cells that are directly behind the line's junctions on groups.
pub fn behind_junctions(laid: Layout, id: ConnectorId, line: Route) -> List<Point> {
  (connector, (from, to)) = (laid.drawn.connector(id), laid.end_rects(id))
  var cells = List<Point>()
  if connector.from is :group(_) and connector.heads is not :two {
    cells.push(cell_behind(from, line.start()))
  }

  if connector.to is :group(_) and connector.heads is :zero {
    cells.push(cell_behind(to, line.end()))
  }

  cells
}

// How many forks the two connectors would make with these lines.
pub fn forks_between(
  laid: Layout,
  a: ConnectorId,
  a_line: Route,
  b: ConnectorId,
  b_line: Route,
) -> Int {
  (a_turns, b_turns) = (turns_of(laid, a, a_line), turns_of(laid, b, b_line))
  (a_heads, b_heads) = (heads_of(laid, a, a_line), heads_of(laid, b, b_line))
  hidden = behind_junctions(laid, a, a_line).count(at => b_turns.has(at))
    + behind_junctions(laid, b, b_line).count(at => a_turns.has(at))
  hidden + cells_of(a_line).sum(here => {
    [here.shifted(-1, 0), here.shifted(1, 0)].count(there => {
      (a_turns.has(here) and (b_turns.has(there) or b_heads.has(there)))
        or (b_turns.has(there) and a_heads.has(here))
    })
  })
}

// The two connectors of each fork, the earlier first. A pair that makes two forks is here twice.
pub fn forked_pairs(laid: Layout) -> List<(ConnectorId, ConnectorId)> {
  var pairs = List<(ConnectorId, ConnectorId)>()
  for a, a_line in laid.lines {
    for b, b_line in laid.lines {
      if a < b {
        pairs.grow_by(forks_between(laid, a, a_line, b, b_line), (a, b))
      }
    }
  }

  pairs
}
