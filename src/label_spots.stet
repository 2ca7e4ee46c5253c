// Chooses where a connector's label goes. It's beside the line, so that the line stays unbroken.
import ./diagram { ConnectorId }
import ./geometry { Point, Rect }
import ./label { Label }
import ./layout { Layout, label_rect }
import ./route { Route }

// On a long stretch, this many places are tried on each side of its middle.
const tries_each_way = 40

// A label that's next to another line could be taken for that line's.
const ambiguity_cost = 200

data Spot { rect: Rect, cost: Int }

// Returns the top left corner of the best empty place, if the connector were given this line.
pub fn find_spot(laid: Layout, id: ConnectorId, line: Route) -> Point? {
  words = laid.drawn.connector(id).label
  obstacles = laid.obstacles(id, line.bounds.grown(words.width + 3, words.height() + 1))
  var best: Spot? = none
  for i in 0..line.points.size {
    for spot in spots_beside(line.leg(i), words) {
      if best is some(rival) and rival.cost <= spot.cost { continue }
      if line.touches(spot.rect) or obstacles.any(other => other.rect().overlaps(spot.rect)) {
        continue
      }

      is_ambiguous =
        obstacles.any(other => other is :stretch(rect) and rect.overlaps(spot.rect.grown(1, 1)))
      cost = spot.cost + if is_ambiguous { ambiguity_cost } else { 0 }
      if not (best is some(leader) and leader.cost <= cost) {
        best = Spot { rect: spot.rect, cost }
      }
    }
  }

  best?.rect.corner()
}

// The middle of a long stretch is best, and above or to the right is a little better.
fn spots_beside(leg: Rect, words: Label) -> List<Spot> {
  is_horizontal = leg.width() > 1
  length = max(leg.width(), leg.height())
  stride = length.ceil_div(2 * tries_each_way)
  size = label_rect(words, Point { x: 0, y: 0 })
  centered = size.shifted(leg.center().x - size.center().x, leg.center().y - size.center().y)
  spare = if is_horizontal { length - size.width() / 2 } else { 2 * (length - size.height()) }
  var spots = List<Spot>()
  for step in -(length / 2 / stride)..=length / 2 / stride {
    offset = step * stride
    cost = 2 * step.abs() - min(spare, 40)
    if is_horizontal {
      spots.push(Spot { rect: centered.shifted(offset, leg.top - 1 - centered.bottom), cost })
      spots.push(Spot {
        rect: centered.shifted(offset, leg.top + 1 - centered.top),
        cost: cost + 1,
      })
    } else {
      spots.push(Spot { rect: centered.shifted(leg.left + 1 - centered.left, offset), cost })
      spots.push(Spot {
        rect: centered.shifted(leg.left - 1 - centered.right, offset),
        cost: cost + 1,
      })
    }
  }

  spots
}
