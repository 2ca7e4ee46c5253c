import random
import ./crowds { add_random_arrows, add_random_groups }
import ./maze { has_way_through }
import ./reading { check_readable }
import ./random_edits { random_changes }
import ./sketches { nth_connector, points_at, sketch }

fn found_points(corners: [(Int, Int)]) -> List<Point>? {
  laid = Layout(sketch(corners, [(0, 1)]))
  find_line(laid, nth_connector(laid.drawn, 0))?.points
}

test "a line is straight if it can be, and otherwise bends once, between the middles of two sides" {
  expect found_points([(0, 0), (20, 0)]) == points_at([(7, 1), (19, 1)])
  expect found_points([(0, 0), (8, 0)]) == points_at([(7, 1)])
  expect found_points([(0, 0), (20, 9)])?.size == 3
}

test "a line keeps a little way off a box that it goes round" {
  expect found_points([(0, 0), (0, 20), (0, 10), (-7, 10)])
    == points_at([(7, 1), (8, 1), (8, 21), (7, 21)])
}

test "a way round is found however far it leads" {
  wall = List.filled_by(201, i => (10, 3 * i - 300))
  expect found_points([(0, 0), (20, 0)] + wall) is some(points)
    and points.any(at => at.y.abs() > 300)
}

test "boxes that are very far apart are no trouble" {
  expect found_points([(-900_000, -900_000), (900_000, 900_000)])?.size == 3
}

test "a line is found exactly when a plain walk gets through, and it's allowed" (seed: u32) {
  var rng = random.new(seed)
  count = 2 + rng.below(14)
  corners = List.filled_by(count, _ => (rng.below(36), rng.below(16)))
  var drawn = sketch(corners, [])
  add_random_groups(edit drawn, edit rng)
  add_random_arrows(edit drawn, edit rng, 14)
  var laid = Layout(drawn)
  for id in laid.drawn.connectors.keys() {
    found = find_line(laid, id)
    expect (found is not none) == has_way_through(laid, id)
    if found is some(line) { expect laid.lay_line(id, line) }
  }

  check_readable(laid)
}

test "after any key, an arrow lacks a line only if a plain walk can't get through" (seed: u32) {
  set_time_limit(120s)
  for change in random_changes(seed) {
    expect change.after.blocked_connectors().all(id => not has_way_through(change.after, id))
  }
}
