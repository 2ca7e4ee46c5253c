// Where a line's blanks are, in the words of NOTES.md. This goes cell by cell, and shares no code
// with the editor's own rule.
import random
import ./cells { cells_of, heads_of, is_on_border, turns_of }
import ./crowds { tangled_mix, tangles }
import ./diagram { ConnectorId }
import ./geometry { Point, Rect }
import ./layout { Layout }
import ./picture { Charset, Picture }
import ./problems { problems_in }
import ./random_edits { random_changes, tangled_changes }
import ./reading { check_readable, exported_glyphs }

fn expected_blanks(laid: Layout, id: ConnectorId) -> Set<Point> {
  var blanks = Set<Point>()
  if not laid.drawn.connector(id).is_dashed { return blanks }
  line = laid.lines[id]
  cells = cells_of(line)
  others = Set.of(laid.lines.filter((other, _) => other != id).values().flat_map(cells_of))
  crossings = cells.filter(at => {
    others.has(at) or laid.outlines.any((_, outline) => is_on_border(at, outline.rect))
  })

  breaks = turns_of(laid, id, line) + heads_of(laid, id, line)
  for run in cells.split_where(at => breaks.has(at)) {
    stretch = run.sorted_by(at => (at.x, at.y))
    for n in 1..stretch.size - 1 by 2 {
      if not stretch[n - 1..n + 2].any(at => crossings.has(at)) { blanks.add(stretch[n]) }
    }
  }

  blanks
}

fn check_blanks(laid: Layout) {
  blanks = Map.of(laid.lines.keys(), id => (id, expected_blanks(laid, id)))
  for charset in Charset.all {
    expect not picture.export(laid, charset).contains(" \n")
    glyphs = exported_glyphs(laid, charset)
    for id, line in laid.lines {
      expect Set.of(cells_of(line).filter(at => not glyphs.has(at))) == blanks[id]

      // The cursor looks through a window of one cell.
      for at in blanks[id] {
        expect Picture.new(laid, Rect.at(at, 1, 1), charset).cells[at].owner == :connector(id)
      }
    }
  }

  problems = problems_in(laid)
  for id, connector in laid.drawn.connectors {
    looks_solid = connector.is_dashed and blanks.get(id)?.size == 0
    expect problems.count(problem => problem == :looks_solid(id)) == if looks_solid { 1 } else { 0 }
  }
}

test "in a crowd of dashed lines, each has just its blanks or a warning, and can be followed" (
  seed: u32,
) {
  set_time_limit(120s)
  var rng = random.new(seed), crowds = tangles(seed, 10)
  for edit laid in crowds {
    for id in laid.drawn.connectors.keys() {
      if rng.below(4) > 0 { laid.toggle_dashes(id) }
    }

    check_blanks(laid)
    check_readable(laid)
  }
}

test "only o dashes an arrow or makes it solid, and it moves no line or label" (seed: u32) {
  set_time_limit(120s)
  for change in random_changes(seed) + tangled_changes(seed, tangled_mix) {
    (before, after) = (change.before, change.after)
    for id, now in after.drawn.connectors {
      if before.drawn.connectors.get(id) is some(was) {
        is_switched = change.key == 'o' and change.targets.has(:connector(id))
        expect (now.is_dashed != was.is_dashed) == is_switched
      } else {
        expect change.key == 'p' or not now.is_dashed
      }
    }

    if change.key == 'o' {
      expect after.lines == before.lines and after.labels == before.labels
      check_blanks(after)
    }
  }
}
