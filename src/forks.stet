// Finds the places where two separate lines look like one line that forks.
import ./diagram { ConnectorId, Heads }
import ./geometry { Point, Rect }
import ./layout { Layout }
import ./route { Route }

// A cell where a line turns or has an arrowhead, or both. Only these can make a fork.
pub data Hook { id: ConnectorId, at: Point, is_turn: Bool }

pub data Fork { left: Hook, right: Hook }

// One line turns directly beside a cell where a different line turns or has an arrowhead.
pub spec fn is_fork(laid: Layout, fork: Fork) -> Bool {
  is_hook(laid, fork.left)
    and is_hook(laid, fork.right)
    and fork.left.id != fork.right.id
    and (fork.left.is_turn or fork.right.is_turn)
    and fork.left.at.y == fork.right.at.y
    and fork.left.at.x + 1 == fork.right.at.x
}

spec fn is_hook(laid: Layout, hook: Hook) -> Bool {
  laid.lines.get(hook.id) is some(line)
    and laid.drawn.connectors.get(hook.id) is some(connector)
    and laid.rect_of(connector.from) is some(from)
    and laid.rect_of(connector.to) is some(to)
    and any i in 0..line.points.size { is_hook_at(line, connector.heads, from, to, i, hook) }
}

// A line turns at a point if just one of the places that it comes from and goes to is in that
// point's row. At each end, that place is the nearest cell of the box.
spec fn is_hook_at(line: Route, heads: Heads, from: Rect, to: Rect, i: Int, hook: Hook) -> Bool {
  at = line.points.get(i) else return false
  earlier_row = line.points.get(i - 1)?.y else max(from.top, min(at.y, from.bottom))
  later_row = line.points.get(i + 1)?.y else max(to.top, min(at.y, to.bottom))
  hook.at == at
    and hook.is_turn == ((earlier_row == at.y) != (later_row == at.y))
    and (hook.is_turn
      or (i == 0 and heads == :two)
      or (i == line.points.size - 1 and heads != :zero))
}

pub fn forks_in(laid: Layout) -> List<Fork> {
  claim every fork: Fork { result.has(fork) == is_fork(laid, fork) }

  hooks = hooks_in(laid)
  by_cell = hooks.group_by(hook => hook.at)
  var forks = List<Fork>()
  for done, left in hooks {
    invariant every fork: Fork {
      if is_fork(laid, fork) and hooks[..done].has(fork.left) { forks.has(fork) }
    }

    neighbors = by_cell.get(left.at.shifted(1, 0)) else continue
    rights = neighbors.filter(right => left.id != right.id and (left.is_turn or right.is_turn))
    prove every fork: Fork {
      if is_fork(laid, fork) and fork.left == left { rights.has(fork.right) }
    }

    forks.extend(rights.map(right => Fork { left, right }))
  }

  forks
}

pub fn hooks_in(laid: Layout) -> List<Hook> {
  claim every hook: Hook { result.has(hook) == is_hook(laid, hook) }

  var hooks = List<Hook>()
  for id, line in laid.lines {
    invariant every hook in hooks { is_hook(laid, hook) }
    invariant every hook: Hook {
      if is_hook(laid, hook) and not _rest.has(hook.id) { hooks.has(hook) }
    }

    connector = laid.drawn.connector(id)
    (from, to) = laid.end_rects(id)
    hooks.extend(hooks_of(id, line, connector.heads, from, to))
  }

  hooks
}

// Whether the connector would make a fork with one of these hooks, if it had this line.
pub fn would_fork(laid: Layout, id: ConnectorId, line: Route, others: [Hook]) -> Bool {
  connector = laid.drawn.connector(id)
  (from, to) = laid.end_rects(id)
  hooks_of(id, line, connector.heads, from, to).any(own => others.any(other => {
    (own.is_turn or other.is_turn) and own.at.y == other.at.y and own.at.steps_to(other.at) == 1
  }))
}

fn hooks_of(id: ConnectorId, line: Route, heads: Heads, from: Rect, to: Rect) -> List<Hook> {
  proved require from.has_cells() and to.has_cells()
  claim every hook: Hook {
    result.has(hook)
      == (hook.id == id
        and any i in 0..line.points.size { is_hook_at(line, heads, from, to, i, hook) })
  }

  var hooks = List<Hook>()
  for i, at in line.points {
    is_last = i == line.points.size - 1
    comes_sideways = if i == 0 { is_level_with(from, at) } else { line.points[i - 1].y == at.y }
    goes_sideways = if is_last { is_level_with(to, at) } else { line.points[i + 1].y == at.y }
    is_turn = comes_sideways != goes_sideways
    has_head = (i == 0 and heads.at_start) or (is_last and heads.at_end)
    if is_turn or has_head { hooks.push(Hook { id, at, is_turn }) }
  }

  hooks
}

// Whether the end of a line is to the left or the right of its box.
fn is_level_with(box: Rect, end: Point) -> Bool { box.top <= end.y <= box.bottom }

pub fn Fork.involves(self, id: ConnectorId) -> Bool { @left.id == id or @right.id == id }

// The hook that isn't this connector's.
pub fn Fork.hook_facing(self, id: ConnectorId) -> Hook {
  if @left.id == id { @right } else { @left }
}

// The two connectors, the earlier one first.
pub fn Fork.pair(self) -> (ConnectorId, ConnectorId) {
  claim result == (@left.id, @right.id) or result == (@right.id, @left.id)

  if @left.id < @right.id { (@left.id, @right.id) } else { (@right.id, @left.id) }
}
