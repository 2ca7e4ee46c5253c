// Finds the places where two separate lines look like one line that forks.
import ./diagram { ConnectorId }
import ./geometry { Point, Rect }
import ./layout { Layout }
import ./route { Route }

// A cell where a line turns or has its arrowhead, or both. Only these can make a fork.
pub data Hook { id: ConnectorId, at: Point, is_turn: Bool }

pub data Fork { left: Hook, right: Hook }

pub fn forks_in(laid: Layout) -> List<Fork> {
  hooks = hooks_in(laid)
  by_cell = hooks.group_by(hook => hook.at)
  var forks = List<Fork>()
  for left in hooks {
    for right in by_cell.get(left.at.shifted(1, 0)) else continue {
      if left.id != right.id and (left.is_turn or right.is_turn) {
        forks.push(Fork { left, right })
      }
    }
  }

  forks
}

pub fn hooks_in(laid: Layout) -> List<Hook> {
  var hooks = List<Hook>()
  for id, line in laid.lines {
    connector = laid.drawn.connector(id)
    (from, to) = (laid.drawn.box(connector.from).rect, laid.drawn.box(connector.to).rect)
    for i, at in line.points {
      is_last = i == line.points.size - 1
      comes_sideways = if i == 0 { is_level_with(from, at) } else { line.points[i - 1].y == at.y }
      goes_sideways = if is_last { is_level_with(to, at) } else { line.points[i + 1].y == at.y }
      is_turn = comes_sideways != goes_sideways
      if is_turn or is_last { hooks.push(Hook { id, at, is_turn }) }
    }
  }

  hooks
}

// Whether the end of a line is to the left or the right of its box.
fn is_level_with(box: Rect, end: Point) -> Bool { box.top < end.y < box.bottom }

pub fn Fork.involves(self, id: ConnectorId) -> Bool { @left.id == id or @right.id == id }

// The hook that isn't this connector's.
pub fn Fork.hook_facing(self, id: ConnectorId) -> Hook {
  if @left.id == id { @right } else { @left }
}

// The two connectors, the earlier one first.
pub fn Fork.pair(self) -> (ConnectorId, ConnectorId) {
  if @left.id < @right.id { (@left.id, @right.id) } else { (@right.id, @left.id) }
}
