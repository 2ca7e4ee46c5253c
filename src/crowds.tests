// Random diagrams that are crowded enough for lines and labels to get in each other's way.
import random
import ./cells { turns_of }
import ./diagram { Diagram, Heads, Item }
import ./fork_model { behind_junctions }
import ./geometry { Direction }
import ./label { Label }
import ./layout { Layout }
import ./routing/router { reroute }
import ./search { find_line }
import ./sketches { nth_box, sketch }

// Adds up to two groups, which may be nested or named.
pub fn add_random_groups(edit drawn: Diagram, edit rng: random.Rng) {
  for _ in 0..rng.below(3) {
    members =
      List.filled_by(1 + rng.below(2), _ => Item.box(nth_box(drawn, rng.below(drawn.boxes.size))))
    drawn.relabel(:group(drawn.group(members)), Label("G".repeat(rng.below(4))))
  }
}

// Tries this many times to add an arrow, of any kind.
pub fn add_random_arrows(edit drawn: Diagram, edit rng: random.Rng, tries: Int) {
  ends = drawn.boxes.map((id, _) => Item.box(id)) + drawn.groups.map((id, _) => Item.group(id))
  for _ in 0..tries {
    (from, to) = (ends[rng.below(ends.size)], ends[rng.below(ends.size)])
    if not drawn.nesting.are_nested(from, to) {
      _ = drawn.connect(from, to, Heads.all[rng.below(3)])
    }
  }
}

// Boxes, some in groups, that are so close together that long labels often have no room.
pub fn crowded(edit rng: random.Rng) -> Layout {
  count = 4 + rng.below(5)
  corners = List.filled_by(count, _ => (rng.below(40), rng.below(14)))
  arrows = List.filled_by(5, _ => (rng.below(count), rng.below(count)))
  var drawn = sketch(corners, arrows.filter(((from, to)) => from != to))
  for n in 0..rng.below(3) {
    _ = drawn.group([:box(nth_box(drawn, 2 * n)), :box(nth_box(drawn, 2 * n + 1))])
  }

  for id in drawn.connectors.keys() {
    row = "x".repeat(4 + rng.below(14)) + "\n"
    drawn.relabel(:connector(id), Label(row.repeat(1 + rng.below(4))))
  }

  reroute(Layout(Diagram.new()), drawn)
}

// A crowded diagram whose lines were found in any order, ignoring forks, as in an older file.
pub fn tangled(edit rng: random.Rng) -> Layout {
  count = 4 + rng.below(6)
  corners = List.filled_by(count, _ => (rng.below(44), rng.below(18)))
  arrows = List.filled_by(12, _ => (rng.below(count), rng.below(count)))
  laid_in_any_order(sketch(corners, arrows.filter(((from, to)) => from != to)), edit rng)
}

// The same with arrows of every kind.
pub fn tangled_mix(edit rng: random.Rng) -> Layout {
  count = 4 + rng.below(6)
  var drawn = sketch(List.filled_by(count, _ => (rng.below(44), rng.below(18))), [])
  add_random_groups(edit drawn, edit rng)
  add_random_arrows(edit drawn, edit rng, 12)
  laid_in_any_order(drawn, edit rng)
}

// The same with a group of two boxes, which has many lines ending on its outline and just inside.
pub fn tangled_group(edit rng: random.Rng) -> Layout {
  inner = [(0, 0), (rng.below(12), 4 + rng.below(2))]
  outer = [(-14, rng.below(8)), (24, rng.below(8)), (rng.below(12), -8), (rng.below(12), 13)]
  var drawn = sketch(inner[..] + outer, [])
  boxes = drawn.boxes.map((id, _) => Item.box(id))
  group = Item.group(drawn.group(boxes[..2]))
  for _ in 0..12 {
    from = [group, boxes[rng.below(2)]][rng.below(2)]
    to = boxes[if from == group { 2 + rng.below(4) } else { rng.below(6) }]
    _ = drawn.connect(from, to, Heads.all[rng.below(3)])
  }

  laid_in_any_order(drawn, edit rng)
}

// This many of each of the first two, and half as many of the third.
pub fn tangles(seed: u32, count: Size) -> List<Layout> {
  var rng = random.new(seed)
  plain = List.filled_by(count, _ => tangled(edit rng))
  mixed = List.filled_by(count, _ => tangled_mix(edit rng))
  plain + mixed + List.filled_by(count / 2, _ => tangled_group(edit rng))
}

fn laid_in_any_order(drawn: Diagram, edit rng: random.Rng) -> Layout {
  var laid = Layout(drawn), ids = drawn.connectors.keys()
  rng.shuffle(edit ids)
  for id in ids {
    if find_line(laid, id) is some(line) { expect laid.lay_line(id, line) }
  }

  laid
}

test "the tangles have a turn behind a junction on every side of a group" {
  var rng = random.new(1), sides = Set<Direction?>()
  for _ in 0..200 {
    laid = tangled_group(edit rng)
    turns = laid.lines.keys().flat_map(id => turns_of(laid, id, laid.lines[id]))
    for id, line in laid.lines {
      if behind_junctions(laid, id, line).any(at => turns.has(at)) {
        sides.add(laid.end_rects(id).0.side_next_to(line.start()))
      }
    }
  }

  expect Direction.all.all(side => sides.has(side))
}
