import random
import ./random_edits { random_changes }
import ./sketches { nth_connector, points_at, sketch }

fn found_points(corners: [(Int, Int)]) -> List<Point>? {
  laid = Layout(sketch(corners, [(0, 1)]))
  find_line(laid, nth_connector(laid.drawn, 0))?.points
}

test "a line is straight if it can be, and otherwise bends once, between the middles of two sides" {
  expect found_points([(0, 0), (20, 0)]) == points_at([(7, 1), (19, 1)])
  expect found_points([(0, 0), (8, 0)]) == points_at([(7, 1)])
  expect found_points([(0, 0), (20, 9)])?.size == 3
}

test "a line keeps a little way off a box that it goes round" {
  expect found_points([(0, 0), (0, 20), (0, 10), (-7, 10)])
    == points_at([(7, 1), (8, 1), (8, 21), (7, 21)])
}

test "a way round is found however far it leads" {
  wall = List.filled_by(201, i => (10, 3 * i - 300))
  expect found_points([(0, 0), (20, 0)] + wall) is some(points)
    and points.any(at => at.y.abs() > 300)
}

test "boxes that are very far apart are no trouble" {
  expect found_points([(-900_000, -900_000), (900_000, 900_000)])?.size == 3
}

// Walks cell by cell, and asks nothing of the grid.
fn has_way_through(laid: Layout, id: ConnectorId) -> Bool {
  connector = laid.drawn.connector(id)
  area = (laid.extent() else return false).grown(2, 1)
  var taken = Set<(Point, Bool)>()
  boxes = laid.drawn.boxes.map((_, box) => box.rect)
  for solid in boxes
      + laid.labels.values()
      + laid.outlines.filter_map((_, outline) => outline.title) {
    solid.each_cell(at => taken.extend([(at, true), (at, false)]))
  }

  for _, outline in laid.outlines {
    for edge in outline.rect.edges() {
      edge.each_cell(at => _ = taken.add((at, edge.height() == 1)))
    }
  }

  for _, line in laid.lines {
    for i, point in line.points {
      taken.extend([(point, true), (point, false)])
      line.leg(i).each_cell(at => _ = taken.add((at, line.leg(i).height() == 1)))
    }
  }

  var pending = List<Point>(), seen = Set<Point>()
  area.each_cell(at => if is_port(laid.drawn, connector.from, at) { pending.push(at) })
  while pending.pop() is some(at) {
    if seen.has(at) or taken.has((at, true)) or taken.has((at, false)) { continue }
    if is_port(laid.drawn, connector.to, at) { return true }
    seen.add(at)
    for direction in Direction.all {
      var next = at.step(direction)
      (along, across) = (direction.is_horizontal(), not direction.is_horizontal())
      while taken.has((next, across)) and not taken.has((next, along)) {
        next = next.step(direction)
      }

      if area.has(next) { pending.push(next) }
    }
  }

  false
}

test "a line is found exactly when a plain walk gets through, and it's allowed" (seed: u32) {
  var rng = random.new(seed)
  count = 2 + rng.below(14)
  corners = List.filled_by(count, _ => (rng.below(36), rng.below(16)))
  arrows = List.filled_by(14, _ => (rng.below(count), rng.below(count)))
  var laid = Layout(sketch(corners, arrows.filter(((from, to)) => from != to)))
  for id in laid.drawn.connectors.keys() {
    found = find_line(laid, id)
    expect (found is not none) == has_way_through(laid, id)
    if found is some(line) { expect laid.lay_line(id, line) }
  }
}

test "among groups and labels too, an arrow lacks a line only if a plain walk can't get through" (
  seed: u32,
) {
  set_time_limit(120s)
  for change in random_changes(seed) {
    expect change.after.blocked_connectors().all(id => not has_way_through(change.after, id))
  }
}
