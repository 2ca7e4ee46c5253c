// Chooses where a connector's label goes. It's beside the line, so that the line stays unbroken.
import ./diagram { ConnectorId }
import ./geometry { Point, Rect }
import ./label { Label }
import ./layout { Layout, Obstacle, label_rect }
import ./route { Route }

// On a long stretch, this many places are tried on each side of its middle.
const tries_each_way = 40

// A label that's next to another line could be taken for that line's.
const ambiguity_cost = 200

data Spot { rect: Rect, cost: Int }

// Returns the top left corner of the best empty place, if the connector were given this line. It's
// against the line if any is. Returns none only if there's no empty place anywhere beside the line.
pub fn find_spot(laid: Layout, id: ConnectorId, line: Route) -> Point? {
  words = laid.drawn.connector(id).label
  obstacles = laid.obstacles(id, reach(line.bounds, words))
  legs = List.filled_by(line.points.size, i => line.leg(i))
  usual = legs.flat_map(leg => spots_beside(leg, words))
  best_of(usual, line, obstacles, are_against: true) else {
    blockers = legs + obstacles.map(obstacle => obstacle.rect())
    tight = legs.flat_map(leg => tight_spots(leg, words, blockers))
    best_of(tight, line, obstacles, are_against: true)
      else best_of(usual, line, obstacles, are_against: false)
      else best_of(tight, line, obstacles, are_against: false)
  }
}

// The line is directly above or below the label's text, or is level with it across the one blank
// that `label` has on each side.
spec fn runs_against(line: Route, label: Rect) -> Bool {
  any cell: Point {
    line.covers(cell)
      and ((label.left < cell.x < label.right
          and (cell.y == label.top - 1 or cell.y == label.bottom + 1))
        or (label.top <= cell.y <= label.bottom
          and (cell.x == label.left - 1 or cell.x == label.right + 1)))
  }
}

pub fn is_against(label: Rect, line: Route) -> Bool {
  require label.left + 1 < label.right and label.top <= label.bottom
  claim result == runs_against(line, label)

  [above, below, _, _] = label.grown(-1, 1).edges()
  [_, _, left, right] = label.grown(1, 0).edges()
  line.touches(above) or line.touches(below) or line.touches(left) or line.touches(right)
}

pub spec fn is_against_only_another(laid: Layout, id: ConnectorId) -> Bool {
  laid.labels.get(id) is some(label)
    and laid.lines.get(id) is some(own)
    and not runs_against(own, label)
    and any _, line in laid.lines { runs_against(line, label) }
}

pub fn may_be_misread(laid: Layout, id: ConnectorId) -> Bool {
  claim result == is_against_only_another(laid, id)

  label = laid.labels.get(id) else return false
  not is_against(label, laid.lines[id]) and laid.lines.any((_, line) => is_against(label, line))
}

// The cells that a label beside something in `area` could take or be next to.
pub fn reach(area: Rect, words: Label) -> Rect { area.grown(words.width + 3, words.height() + 1) }

// Only looks at the spots that are against the line, or only at those that just meet it by a
// corner.
fn best_of(spots: [Spot], line: Route, obstacles: [Obstacle], are_against: Bool) -> Point? {
  var best: Spot? = none
  for spot in spots {
    if best is some(rival) and rival.cost <= spot.cost { continue }
    if is_against(spot.rect, line) != are_against { continue }
    if line.touches(spot.rect) or obstacles.any(other => other.rect().overlaps(spot.rect)) {
      continue
    }

    is_ambiguous =
      obstacles.any(other => other is :stretch(rect) and rect.overlaps(spot.rect.grown(1, 1)))
    cost = spot.cost + if is_ambiguous { ambiguity_cost } else { 0 }
    if not (best is some(leader) and leader.cost <= cost) { best = Spot { rect: spot.rect, cost } }
  }

  best?.rect.corner()
}

// The places at the middle of each side of a stretch: above, below, to the right and to the left.
fn middles(leg: Rect, words: Label) -> [Rect; 4] {
  size = label_rect(words, Point { x: 0, y: 0 })
  centered = size.shifted(leg.center().x - size.center().x, leg.center().y - size.center().y)
  [
    centered.shifted(0, leg.top - 1 - centered.bottom),
    centered.shifted(0, leg.bottom + 1 - centered.top),
    centered.shifted(leg.right + 1 - centered.left, 0),
    centered.shifted(leg.left - 1 - centered.right, 0),
  ]
}

// The middle of a long stretch is best, and above or to the right is a little better.
fn spots_beside(leg: Rect, words: Label) -> List<Spot> {
  is_horizontal = leg.width() > 1
  length = max(leg.width(), leg.height())
  stride = length.ceil_div(2 * tries_each_way)
  [above, below, right, left] = middles(leg, words)
  spare = if is_horizontal { length - above.width() / 2 } else { 2 * (length - right.height()) }
  var spots = List<Spot>()
  for step in -(length / 2 / stride)..=length / 2 / stride {
    offset = step * stride
    cost = 2 * step.abs() - min(spare, 40)
    if is_horizontal {
      spots.push(Spot { rect: above.shifted(offset, 0), cost })
      spots.push(Spot { rect: below.shifted(offset, 0), cost: cost + 1 })
    } else {
      spots.push(Spot { rect: right.shifted(0, offset), cost })
      spots.push(Spot { rect: left.shifted(0, offset), cost: cost + 1 })
    }
  }

  spots
}

// For when none of those is free. If a side of the stretch has any room, then a label can slide
// from there toward the middle, until it either gets there or is right up against a blocker.
fn tight_spots(leg: Rect, words: Label, blockers: [Rect]) -> List<Spot> {
  [above, below, right, left] = middles(leg, words)
  var rects: List<Rect> = [above, below, right, left]
  for blocker in blockers.filter(rect => rect.overlaps(reach(leg, words))) {
    for rect in [above, below] {
      rects.push(rect.shifted(blocker.left - 1 - rect.right, 0))
      rects.push(rect.shifted(blocker.right + 1 - rect.left, 0))
    }

    for rect in [right, left] {
      rects.push(rect.shifted(0, blocker.top - 1 - rect.bottom))
      rects.push(rect.shifted(0, blocker.bottom + 1 - rect.top))
    }
  }

  rects.filter(rect => rect.grown(1, 1).overlaps(leg)).map(rect => Spot {
    rect,
    cost: (rect.center().x - leg.center().x).abs() + 2 * (rect.center().y - leg.center().y).abs(),
  })
}
