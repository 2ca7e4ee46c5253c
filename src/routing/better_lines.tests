import ../crowds { tangles }
import ../document
import ../fork_model { forked_pairs }
import ../maze { needlessly_forked }
import ../sketches { nth_connector }
import ./edits { nth_line }

fn check_forks_can_be_removed(before: Layout) {
  for id in needlessly_forked(before) {
    after = with_new_lines(before, [id])
    expect before.lines.all((other, line) => other == id or after.lines.get(other) == line)
    if after.lines.size > before.lines.size { continue }
    expect after.lines.has(id) and forked_pairs(after).all(((a, b)) => a != id and b != id)
  }
}

test "finding one line again removes its forks if it has another way" (seed: u32) {
  set_time_limit(120s)
  for laid in tangles(seed, 5) { check_forks_can_be_removed(laid) }
}

// From a random tangle. The fourth arrow makes a fork. The second has no line, and would take the
// fourth's only way out of box 0 if that were lifted.
const waiting_arrow = """
  \{
    "boxes": [\{"x":40,"y":17}, \{"x":41,"y":16}, \{"x":38,"y":4}],
    "connectors": [
      \{"from":1,"to":0,"line":[[48,17],[49,17],[49,21],[43,21],[43,20]]},
      \{"from":1,"to":0},
      \{"from":2,"to":0,"line":[[43,3],[53,3],[53,22],[44,22],[44,20]]},
      \{"from":0,"to":2,"line":[[45,20],[50,20],[50,14],[41,14],[41,7]]},
      \{"from":2,"to":0,"line":[[37,5],[36,5],[36,21],[41,21],[41,20]]},
      \{"from":2,"to":0,"line":[[45,5],[51,5],[51,23],[42,23],[42,20]]},
      \{"from":0,"to":2,"line":[[39,18],[39,7]]}
    ]
  }
  """

test "r removes an arrow's fork without giving its room to an earlier arrow that has no line" {
  before = document.decode(waiting_arrow)
  expect nth_line(before, 1) is none
    and needlessly_forked(before).has(nth_connector(before.drawn, 3))
  check_forks_can_be_removed(before)
}
