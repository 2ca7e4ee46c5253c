// Lines that are found or carried, and their forks. label_model.tests covers labels at a corner.
import random
import ../cells { has_place_for_label }
import ../crowds { crowded, tangles }
import ../diagram { Diagram }
import ../document
import ../fork_model { forked_pairs }
import ../label { Label }
import ../maze { has_way_without_fork, needlessly_forked }
import ../search { Constraints, find_line }
import ../sketches { laid_by_hand, line_through, nth_connector }
import ../written_files { saved_fork }
import ./edits { connected, is_flawless, moved, nth_line, routed }
import ./missing { add_what_fits }
import ./router { reroute }

test "a new line doesn't turn beside another's turn" {
  laid = connected(routed([(0, 5), (10, 0), (23, 5), (11, 10)], [(0, 1)]), 2, 0)
  expect nth_line(laid, 0) == line_through([(7, 6), (13, 6), (13, 3)]) and is_flawless(laid)
}

test "a new line doesn't turn beside another's arrowhead" {
  laid = connected(routed([(2, 1), (3, 8), (11, 3)], [(1, 0)]), 0, 2)
  expect nth_line(laid, 0) == line_through([(6, 7), (6, 4)]) and is_flawless(laid)
}

test "lines that are found together make a fork only if neither has another way" (seed: u32) {
  set_time_limit(120s)
  for laid in tangles(seed, 10) {
    expect needlessly_forked(reroute(Layout(Diagram.new()), laid.drawn)) == []
  }
}

// The diagram with each line found in turn, as if forks didn't matter.
fn routed_regardless(drawn: Diagram) -> Layout {
  var laid = Layout(drawn)
  lay_missing(edit laid, Layout(Diagram.new()))
  laid
}

test "avoiding forks costs no arrow its line or its label, and adds no fork" (seed: u32) {
  set_time_limit(120s)
  var rng = random.new(seed)
  for tangle in tangles(seed, 5) {
    var drawn = copy tangle.drawn
    for id in drawn.connectors.keys() {
      drawn.relabel(:connector(id), Label("x".repeat(6 * rng.below(3))))
    }

    (plain, laid) = (routed_regardless(drawn), reroute(Layout(Diagram.new()), drawn))
    expect plain.lines.keys().all(id => laid.lines.has(id))
    expect plain.labels.keys().all(id => laid.labels.has(id))
    if (laid.lines.size, laid.labels.size) == (plain.lines.size, plain.labels.size) {
      expect forked_pairs(laid).size <= forked_pairs(plain).size
    }

    expect document.encode(document.decode(document.encode(laid))) == document.encode(laid)
  }
}

test "a line that would be carried into a fork is found afresh, and the other stays" {
  start = laid_by_hand(
    [(0, 5), (10, 0), (24, 5), (12, 10)],
    [(0, 1), (2, 3)],
    [[(7, 6), (13, 6), (13, 3)], [(23, 6), (15, 6), (15, 9)]],
  )
  after = moved(start, [2, 3], -1, 0)
  expect is_flawless(start) and is_flawless(after) and nth_line(after, 0) == nth_line(start, 0)
}

test "two lines that move together keep the fork that they had" {
  start = saved_fork.open()
  after = moved(start, [0, 1, 2, 3], 1, 2)
  expect after.lines.values() == start.lines.values().map(line => line.shifted(1, 2))
}

test "a line is carried into a fork only if it has no other way" (seed: u32) {
  set_time_limit(120s)
  var rng = random.new(seed)
  corners = List.filled_by(12, _ => (rng.below(44), rng.below(18)))
  var before = routed(corners, List.filled_by(6, n => (2 * n, 2 * n + 1)))
  for _ in 0..150 {
    n = rng.below(6)
    (dx, dy) = [(-1, 0), (1, 0), (0, -1), (0, 1)][rng.below(4)]
    (id, after) = (nth_connector(before.drawn, n), moved(before, [2 * n, 2 * n + 1], dx, dy))
    for (a, b) in forked_pairs(after).filter(((a, b)) => a == id or b == id) {
      other = if a == id { b } else { a }
      if before.lines.get(other) == after.lines[other] {
        expect not has_way_without_fork(after, id)
      }
    }

    before = after
  }
}

test "a line that has to make one fork still does without another" {
  corners = [(0, 8), (10, 0), (15, 8), (15, 5), (15, 11), (22, 8), (-10, 11), (-1, 20)]
  start = laid_by_hand(
    corners,
    [(0, 1), (6, 7), (2, 0)],
    [[(7, 9), (13, 9), (13, 3)], [(-3, 12), (2, 12), (2, 19)]],
  )
  var regardless = copy start
  add_what_fits(edit regardless)
  expect forked_pairs(regardless).size == 2 and forked_pairs(reroute(start, start.drawn)).size == 1
}

test "a fork stays if the only other way would leave the canvas" {
  (x, forks) = each((999_970, 0), (999_979, 1))
  corners = [(x, 8), (x + 10, 0), (x + 15, 8), (x + 15, 5), (x + 15, 11)]
  start = laid_by_hand(corners, [(0, 1)], [[(x + 7, 9), (x + 13, 9), (x + 13, 3)]])
  after = connected(start, 2, 0)
  expect after.fits_canvas() and after.lines.size == 2 and forked_pairs(after).size == forks
}

test "a labeled line makes a fork only if its label has no room on the best way without one" (
  seed: u32,
) {
  set_time_limit(120s)
  var rng = random.new(seed)
  for _ in 0..8 {
    laid = crowded(edit rng)
    for id in forked_pairs(laid).flat_map(((a, b)) => [a, b]) {
      if not has_way_without_fork(laid, id) { continue }
      var tried = copy laid
      avoided = hooks_in(laid).filter(hook => hook.id != id)
      line = find_line(laid, id, Constraints { avoided })
      expect line is some(found) and tried.lay_line(id, found)
      expect laid.labels.has(id) and not has_place_for_label(tried, id)
    }
  }
}
