// Finds the places where two separate lines look like one line that forks.
import ./diagram { Connector, ConnectorId, Heads }
import ./geometry { Point, Rect }
import ./layout { Layout }
import ./route { Route }

// A turn may have an arrowhead too. The cell that's `behind_junction` isn't one of the line's own,
// but is just inside the outline that the line is joined to.
pub type HookKind = turn | head | behind_junction

// Only these cells can make a fork.
pub data Hook { id: ConnectorId, at: Point, kind: HookKind }

// The first is the one on the left, or else the junction's.
pub data Fork { first: Hook, second: Hook }

// One line turns directly beside a cell where a different line turns or has an arrowhead, or
// directly behind a different line's junction.
pub spec fn is_fork(laid: Layout, fork: Fork) -> Bool {
  (first, second) = (fork.first, fork.second)
  are_side_by_side = first.at.y == second.at.y
    and first.at.x + 1 == second.at.x
    and ((first.kind == :turn and second.kind != :behind_junction)
      or (first.kind == :head and second.kind == :turn))
  is_behind = first.kind == :behind_junction and second.kind == :turn and first.at == second.at
  is_hook(laid, first)
    and is_hook(laid, second)
    and first.id != second.id
    and (are_side_by_side or is_behind)
}

spec fn is_hook(laid: Layout, hook: Hook) -> Bool {
  laid.lines.get(hook.id) is some(line)
    and laid.drawn.connectors.get(hook.id) is some(connector)
    and laid.rect_of(connector.from) is some(from)
    and laid.rect_of(connector.to) is some(to)
    and is_hook_of(line, connector, from, to, hook)
}

spec fn is_hook_of(line: Route, connector: Connector, from: Rect, to: Rect, hook: Hook) -> Bool {
  if hook.kind == :behind_junction {
    (connector.from is :group(_)
        and connector.heads != :two
        and is_across(from, line.points[0], hook.at))
      or (connector.to is :group(_)
        and connector.heads == :zero
        and is_across(to, line.points[line.points.size - 1], hook.at))
  } else {
    any i in 0..line.points.size { is_hook_at(line, connector.heads, from, to, i, hook) }
  }
}

// The cell of the outline that's nearest to `end` is halfway between that and `cell`.
spec fn is_across(outline: Rect, end: Point, cell: Point) -> Bool {
  end.x + cell.x == 2 * max(outline.left, min(end.x, outline.right))
    and end.y + cell.y == 2 * max(outline.top, min(end.y, outline.bottom))
}

// A line turns at a point if just one of the places that it comes from and goes to is in that
// point's row. At each end, that place is the nearest cell of the box.
spec fn is_hook_at(line: Route, heads: Heads, from: Rect, to: Rect, i: Int, hook: Hook) -> Bool {
  at = line.points.get(i) else return false
  earlier_row = line.points.get(i - 1)?.y else max(from.top, min(at.y, from.bottom))
  later_row = line.points.get(i + 1)?.y else max(to.top, min(at.y, to.bottom))
  hook.at == at
    and if (earlier_row == at.y) != (later_row == at.y) {
      hook.kind == :turn
    } else {
      hook.kind == :head
        and ((i == 0 and heads == :two) or (i == line.points.size - 1 and heads != :zero))
    }
}

pub fn forks_in(laid: Layout) -> List<Fork> {
  claim every fork: Fork { result.has(fork) == is_fork(laid, fork) }

  hooks = hooks_in(laid)
  by_cell = hooks.group_by(hook => hook.at)
  var forks = List<Fork>()
  for done, first in hooks {
    invariant every fork in forks { is_fork(laid, fork) }
    invariant every fork: Fork {
      if is_fork(laid, fork) and hooks[..done].has(fork.first) { forks.has(fork) }
    }

    neighbors = by_cell.get(first.cell_of_second()) else continue
    seconds = neighbors.filter(second => makes_fork(first, second))
    prove every fork: Fork {
      if is_fork(laid, fork) and fork.first == first { seconds.has(fork.second) }
    }

    forks.extend(seconds.map(second => Fork { first, second }))
  }

  forks
}

// Where the other hook is, in a fork that has this one first.
fn Hook.cell_of_second(self) -> Point {
  if @kind is :behind_junction { @at } else { @at.shifted(1, 0) }
}

fn makes_fork(first: Hook, second: Hook) -> Bool {
  first.id != second.id
    and second.at == first.cell_of_second()
    and (second.kind is :turn or (first.kind is :turn and second.kind is :head))
}

pub fn hooks_in(laid: Layout) -> List<Hook> {
  claim every hook: Hook { result.has(hook) == is_hook(laid, hook) }

  var hooks = List<Hook>()
  for id, line in laid.lines {
    invariant every hook in hooks { is_hook(laid, hook) }
    invariant every hook: Hook {
      if is_hook(laid, hook) and not _rest.has(hook.id) { hooks.has(hook) }
    }

    (from, to) = laid.end_rects(id)
    hooks.extend(hooks_of(id, line, laid.drawn.connector(id), from, to))
  }

  hooks
}

// Whether the connector would make a fork with one of these hooks, if it had this line.
pub fn would_fork(laid: Layout, id: ConnectorId, line: Route, others: [Hook]) -> Bool {
  (from, to) = laid.end_rects(id)
  hooks_of(id, line, laid.drawn.connector(id), from, to)
    .any(own => others.any(other => makes_fork(own, other) or makes_fork(other, own)))
}

fn hooks_of(
  id: ConnectorId,
  line: Route,
  connector: Connector,
  from: Rect,
  to: Rect,
) -> List<Hook> {
  proved require from.has_cells() and to.has_cells()
  claim every hook: Hook {
    result.has(hook) == (hook.id == id and is_hook_of(line, connector, from, to, hook))
  }

  heads = connector.heads
  var hooks = List<Hook>()
  for i, at in line.points {
    invariant every hook: Hook {
      hooks.has(hook)
        == (hook.id == id and any done in 0..i { is_hook_at(line, heads, from, to, done, hook) })
    }

    is_last = i == line.points.size - 1
    comes_sideways = if i == 0 { is_level_with(from, at) } else { line.points[i - 1].y == at.y }
    goes_sideways = if is_last { is_level_with(to, at) } else { line.points[i + 1].y == at.y }
    is_turn = comes_sideways != goes_sideways
    has_head = (i == 0 and heads.at_start) or (is_last and heads.at_end)
    if is_turn or has_head {
      hooks.push(Hook { id, at, kind: if is_turn { :turn } else { :head } })
    }
  }

  if connector.from is :group(_) and not heads.at_start {
    hooks.push(Hook { id, at: cell_behind(from, line.start()), kind: :behind_junction })
  }

  if connector.to is :group(_) and not heads.at_end {
    hooks.push(Hook { id, at: cell_behind(to, line.end()), kind: :behind_junction })
  }

  hooks
}

// Whether the end of a line is to the left or the right of its box.
fn is_level_with(box: Rect, end: Point) -> Bool { box.top <= end.y <= box.bottom }

// The cell just inside the outline, for a line that ends just outside it.
pub fn cell_behind(outline: Rect, end: Point) -> Point {
  end.shifted(
    2 * (end.x.clamp(outline.left, outline.right) - end.x),
    2 * (end.y.clamp(outline.top, outline.bottom) - end.y),
  )
}

pub fn Fork.involves(self, id: ConnectorId) -> Bool { @first.id == id or @second.id == id }

// The hook that isn't this connector's.
pub fn Fork.hook_facing(self, id: ConnectorId) -> Hook {
  if @first.id == id { @second } else { @first }
}

// The two connectors, the earlier one first.
pub fn Fork.pair(self) -> (ConnectorId, ConnectorId) {
  claim result == (@first.id, @second.id) or result == (@second.id, @first.id)

  if @first.id < @second.id { (@first.id, @second.id) } else { (@second.id, @first.id) }
}
