// Chooses where a connector's label goes. It's beside the line, so that the line stays unbroken.
import ./diagram { ConnectorId }
import ./geometry { Point, Rect }
import ./label { Label }
import ./layout { Layout, Obstacle, label_rect }
import ./route { Route }

// On a long stretch, this many places are tried on each side of its middle.
const tries_each_way = 40

// A label that's next to another line could be taken for that line's.
const ambiguity_cost = 200

data Spot { rect: Rect, cost: Int }

// Returns the top left corner of the best empty place, if the connector were given this line.
// Returns none only if there's no empty place anywhere beside the line.
pub fn find_spot(laid: Layout, id: ConnectorId, line: Route) -> Point? {
  words = laid.drawn.connector(id).label
  obstacles = laid.obstacles(id, reach(line.bounds, words))
  legs = List.filled_by(line.points.size, i => line.leg(i))
  best_of(legs.flat_map(leg => spots_beside(leg, words)), line, obstacles) else {
    blockers = legs + obstacles.map(obstacle => obstacle.rect())
    best_of(legs.flat_map(leg => tight_spots(leg, words, blockers)), line, obstacles)
  }
}

// The cells that a label beside something in `area` could take or be next to.
pub fn reach(area: Rect, words: Label) -> Rect { area.grown(words.width + 3, words.height() + 1) }

fn best_of(spots: [Spot], line: Route, obstacles: [Obstacle]) -> Point? {
  var best: Spot? = none
  for spot in spots {
    if best is some(rival) and rival.cost <= spot.cost { continue }
    if line.touches(spot.rect) or obstacles.any(other => other.rect().overlaps(spot.rect)) {
      continue
    }

    is_ambiguous =
      obstacles.any(other => other is :stretch(rect) and rect.overlaps(spot.rect.grown(1, 1)))
    cost = spot.cost + if is_ambiguous { ambiguity_cost } else { 0 }
    if not (best is some(leader) and leader.cost <= cost) { best = Spot { rect: spot.rect, cost } }
  }

  best?.rect.corner()
}

// The places at the middle of each side of a stretch: above, below, to the right and to the left.
fn middles(leg: Rect, words: Label) -> [Rect; 4] {
  size = label_rect(words, Point { x: 0, y: 0 })
  centered = size.shifted(leg.center().x - size.center().x, leg.center().y - size.center().y)
  [
    centered.shifted(0, leg.top - 1 - centered.bottom),
    centered.shifted(0, leg.bottom + 1 - centered.top),
    centered.shifted(leg.right + 1 - centered.left, 0),
    centered.shifted(leg.left - 1 - centered.right, 0),
  ]
}

// The middle of a long stretch is best, and above or to the right is a little better.
fn spots_beside(leg: Rect, words: Label) -> List<Spot> {
  is_horizontal = leg.width() > 1
  length = max(leg.width(), leg.height())
  stride = length.ceil_div(2 * tries_each_way)
  [above, below, right, left] = middles(leg, words)
  spare = if is_horizontal { length - above.width() / 2 } else { 2 * (length - right.height()) }
  var spots = List<Spot>()
  for step in -(length / 2 / stride)..=length / 2 / stride {
    offset = step * stride
    cost = 2 * step.abs() - min(spare, 40)
    if is_horizontal {
      spots.push(Spot { rect: above.shifted(offset, 0), cost })
      spots.push(Spot { rect: below.shifted(offset, 0), cost: cost + 1 })
    } else {
      spots.push(Spot { rect: right.shifted(0, offset), cost })
      spots.push(Spot { rect: left.shifted(0, offset), cost: cost + 1 })
    }
  }

  spots
}

// For when none of those is free. If a side of the stretch has any room, then a label can slide
// from there toward the middle, until it either gets there or is right up against a blocker.
fn tight_spots(leg: Rect, words: Label, blockers: [Rect]) -> List<Spot> {
  [above, below, right, left] = middles(leg, words)
  var rects: List<Rect> = [above, below, right, left]
  for blocker in blockers.filter(rect => rect.overlaps(reach(leg, words))) {
    for rect in [above, below] {
      rects.push(rect.shifted(blocker.left - 1 - rect.right, 0))
      rects.push(rect.shifted(blocker.right + 1 - rect.left, 0))
    }

    for rect in [right, left] {
      rects.push(rect.shifted(0, blocker.top - 1 - rect.bottom))
      rects.push(rect.shifted(0, blocker.bottom + 1 - rect.top))
    }
  }

  rects.filter(rect => rect.grown(1, 1).overlaps(leg)).map(rect => Spot {
    rect,
    cost: (rect.center().x - leg.center().x).abs() + 2 * (rect.center().y - leg.center().y).abs(),
  })
}
