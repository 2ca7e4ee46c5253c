// Lines, borders and labels, cell by cell. The models build on these, and not on the geometry that
// the editor uses.
import ./diagram { ConnectorId }
import ./geometry { Point, Rect }
import ./layout { Layout }
import ./route { Route }

// Every cell of the line, from its start to its end.
pub fn cells_of(line: Route) -> List<Point> {
  var at = line.points[0], cells: List<Point> = [at]
  for next in line.points {
    while at != next {
      at = at.shifted((next.x - at.x).sign(), (next.y - at.y).sign())
      cells.push(at)
    }
  }

  cells
}

pub fn is_on_border(at: Point, rect: Rect) -> Bool {
  rect.has(at) and not rect.grown(-1, -1).has(at)
}

// The cell of the border that a line is joined to, if it ends at `end`.
pub fn joint(box: Rect, end: Point) -> Point {
  Point { x: end.x.clamp(box.left, box.right), y: end.y.clamp(box.top, box.bottom) }
}

// The cells where the line would turn, on its way from the border of one box to that of the other.
pub fn turns_of(laid: Layout, id: ConnectorId, line: Route) -> List<Point> {
  (from, to) = laid.end_rects(id)
  var path = cells_of(line), turns = List<Point>()
  path.insert(0, joint(from, line.start()))
  path.push(joint(to, line.end()))
  for i in 1..path.size - 1 {
    if path[i - 1].x != path[i + 1].x and path[i - 1].y != path[i + 1].y { turns.push(path[i]) }
  }

  turns
}

pub fn heads_of(laid: Layout, id: ConnectorId, line: Route) -> List<Point> {
  match laid.drawn.connector(id).heads {
    :one => [line.end()]
    :two => [line.start(), line.end()]
    :zero => []
  }
}

// Every place that the arrow's label could have. This offers the layout each cell near the line,
// and that's proved to refuse a place only if it has to.
pub fn places_for_label(take laid: Layout, id: ConnectorId) -> List<Rect> {
  words = laid.drawn.connector(id).label
  var places = List<Rect>()
  laid.lines[id].bounds.grown(words.width + 3, words.height() + 1).each_cell(corner => {
    if laid.pin_label(id, corner) { places.push(laid.labels[id]) }
  })

  places
}

pub fn has_place_for_label(laid: Layout, id: ConnectorId) -> Bool {
  not places_for_label(laid, id).is_empty()
}
