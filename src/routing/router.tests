// Shortcuts that make a fork, which only show once all of the passes have run.
import ../crowds { tangled, tangled_mix }
import ../document
import ../fork_model { forked_pairs }
import ../maze { needlessly_forked }
import ../random_edits { Change, tangled_changes }
import ../sketches { laid_by_hand, line_through, nth_box, nth_connector }
import ./edits { is_flawless, moved, nth_line }

test "a line gives up its detour for the best way that makes no fork" {
  start = laid_by_hand(
    [(0, 5), (10, 0), (23, 5), (11, 10), (16, 5), (18, 10)],
    [(0, 1), (2, 3)],
    [[(7, 6), (13, 6), (13, 3)], [(26, 8), (26, 15), (14, 15), (14, 13)]],
  )
  after = moved(start, [4], 0, -30)
  expect nth_line(after, 1) == line_through([(22, 6), (15, 6), (15, 9)]) and is_flawless(after)
}

// The second line goes round box 4. Its simpler way would start with a turn at 14,9, beside the
// first line's. Its detour has a bend in the only way out of box 7.
fn with_detour(more_arrows: [(Int, Int)]) -> Layout {
  corners = [(0, 8), (10, 0), (15, 8), (11, 20), (10, 15), (15, 5), (15, 11), (24, 8)]
  laid_by_hand(corners + [(24, 5), (24, 11), (31, 8)], [(0, 1), (2, 3)] + more_arrows, [
    [(7, 9), (13, 9), (13, 3)],
    [(22, 9), (23, 9), (23, 21), (18, 21)],
  ])
}

test "a line keeps its detour if the way that has opened makes a fork, even for a blocked arrow" {
  start = with_detour(each(List<(Int, Int)>(), [(7, 1)]))
  expect moved(start, [4], -40, 0).lines == start.lines
}

test "a line gives up its detour for a fork if another arrow would otherwise lose its line" {
  start = moved(with_detour([(7, 1)]), [10], 40, 0)
  expect is_flawless(start)
  after = moved(start, [4, 10], -40, 0)
  expect after.blocked_connectors().is_empty() and forked_pairs(after).size == 1
}

// Whether the line is where it would be if it had only gone along with its first box.
fn has_kept_line(change: Change, id: ConnectorId) -> Bool {
  (before, after) = (change.before, change.after)
  line = change.old_line(id) else return false
  from = before.drawn.connector(id).from
  (some(was), some(now)) = (before.rect_of(from), after.rect_of(from)) else return false
  after.lines[id] == line or after.lines[id] == line.shifted(now.left - was.left, now.top - was.top)
}

// Whether the line gave up a detour, and another arrow would otherwise have lost its line or label.
fn has_yielded_detour(change: Change, id: ConnectorId) -> Bool {
  (before, after) = (change.before, change.after)
  detour = before.lines.get(id) else return false
  var refused: List<Route> = [after.lines[id]]
  loop {
    other = run_passes(before, after.drawn, refused)
    line = other.laid.lines.get(id) else return false
    if line == detour {
      return not change.redoes_lines() and not other.laid.shows_all_of(before)
    }

    if not other.shortcuts.has(line) { return false }
    refused.push(line)
  }
}

fn check_found_lines(change: Change) {
  expect needlessly_forked(change.after)
    .all(id => has_kept_line(change, id) or has_yielded_detour(change, id))
}

test "whatever the key, a line that's found makes a fork only if it has no other way" (seed: u32) {
  set_time_limit(120s)
  for change in tangled_changes(seed, tangled) + tangled_changes(seed, tangled_mix) {
    check_found_lines(change)
  }
}

// From a random session. When boxes 1, 2, 4 and 5 move left, the fifth arrow has a shortcut that
// makes a fork. Taking it would leave room for the label of the ninth, which had no line.
const shortcut_for_blocked_arrow = """
  \{
    "boxes": [
      \{"x":37,"y":7}, \{"x":3,"y":13}, \{"x":15,"y":1}, \{"x":32,"y":12,"height":4}, \{"x":17,"y":6},
      \{"x":37,"y":5}
    ],
    "connectors": [
      \{"from":0,"to":3,"label":"CAFE\\n\\nA","line":[[41,10],[41,13],[39,13]],"label_at":[39,14]},
      \{"from":1,"to":0,"line":[[6,12],[6,10],[35,10],[35,8],[36,8]]},
      \{"from":0,"to":1,"line":[[38,10],[38,11],[8,11],[8,12]]},
      \{"from":2,"to":0,"line":[[22,2],[45,2],[45,8],[44,8]]},
      \{"from":0,"to":3,"line":[[42,10],[42,12],[47,12],[47,18],[37,18],[37,16]]},
      \{"from":0,"to":2,"line":[[40,10],[40,11],[48,11],[48,-3],[20,-3],[20,0]]},
      \{"from":3,"to":2,"line":[[31,14],[27,14],[27,-4],[18,-4],[18,0]]},
      \{"from":4,"to":5,"line":[[24,7],[25,7],[25,6],[36,6]]},
      \{"from":4,"to":0,"label":"TWO\\nLINES"},
      \{"from":2,"to":4,"line":[[16,0],[13,0],[13,5],[18,5]]}
    ]
  }
  """

test "a shortcut with a fork isn't taken for the sake of an arrow that was already blocked" {
  before = document.decode(shortcut_for_blocked_arrow)
  after = moved(before, [1, 2, 4, 5], -1, 0)
  expect nth_line(before, 8) is none and nth_line(after, 4) == nth_line(before, 4)
  check_found_lines(Change { key: 'H', before, after })
}

// From a random session. When box 2 grows taller, the seventh arrow has a shortcut that makes a
// fork. Its detour would be in the only way of the eighth.
const costly_detour = """
  \{
    "boxes": [
      \{"x":2,"y":1}, \{"x":11,"y":6}, \{"x":8,"y":4,"height":4}, \{"x":6,"y":5}, \{"x":3,"y":2},
      \{"x":20,"y":8}, \{"x":23,"y":2}, \{"x":10,"y":11}
    ],
    "connectors": [
      \{"from":6,"to":1,"heads":"zero","line":[[22,3],[16,3],[16,5]]},
      \{"from":5,"to":2,"heads":"zero","line":[[21,7],[21,2],[11,2],[11,3]]},
      \{"from":4,"to":2,"line":[[10,3]]},
      \{"from":7,"to":5,"heads":"two","line":[[15,10],[15,9],[19,9]]},
      \{"from":2,"to":1,"heads":"two","line":[[13,3],[13,1],[15,1],[15,5]]},
      \{"from":2,"to":1,"heads":"zero","line":[[12,3],[12,0],[19,0],[19,7],[18,7]]},
      \{"from":4,"to":6,"line":[[5,5],[5,6],[0,6],[0,-2],[26,-2],[26,1]]},
      \{"from":6,"to":1,"line":[[24,1],[24,-1],[1,-1],[1,10],[12,10],[12,9]]}
    ]
  }
  """

test "a shortcut may keep its fork where the detour would cost another arrow its line" {
  before = document.decode(costly_detour)
  var drawn = copy before.drawn
  drawn.resize([:box(nth_box(drawn, 2))], 0, 1)
  after = reroute(before, drawn)
  expect needlessly_forked(after) == [nth_connector(drawn, 6)] and nth_line(after, 7) is not none
  check_found_lines(Change { key: '+', before, after })
}

// From a random session. When box 5 moves left, the last arrow but one takes a shortcut.
const costly_second_shortcut = """
  \{
    "boxes": [
      \{"x":0,"y":13}, \{"x":38,"y":7}, \{"x":7,"y":-1}, \{"x":18,"y":16}, \{"x":9,"y":15,"width":8},
      \{"x":5,"y":3}, \{"x":40,"y":4}, \{"x":1,"y":9,"width":8,"height":5}, \{"x":16,"y":12}
    ],
    "connectors": [
      \{"from":2,"to":1,"line":[[14,0],[36,0],[36,8],[37,8]]},
      \{"from":7,"to":6,"heads":"two","line":[[2,8],[2,-6],[43,-6],[43,3]]},
      \{"from":4,"to":6,"heads":"two","line":[[15,14],[15,5],[39,5]]},
      \{"from":7,"to":0,"heads":"zero","line":[[0,11],[-2,11],[-2,14],[-1,14]]},
      \{"from":2,"to":5,"heads":"two","line":[[6,0],[6,2]]},
      \{"from":7,"to":4,"line":[[4,8],[4,7],[12,7],[12,14]]},
      \{"from":5,"to":2,"heads":"two","line":[[12,4],[12,2]]},
      \{"from":0,"to":5,"heads":"two","line":[[7,14],[9,14],[9,6]]},
      \{"from":4,"to":7,"heads":"two","line":[[11,14],[11,8],[7,8]]},
      \{"from":0,"to":3,"line":[[3,16],[3,20],[21,20],[21,19]]},
      \{"from":7,"to":1,"heads":"two","line":[[0,10],[-4,10],[-4,23],[43,23],[43,10]]},
      \{"from":1,"to":0,"heads":"zero","line":[[41,10],[41,22],[1,22],[1,16]]},
      \{"from":7,"to":2,"label":"CAFE\\n\\nA","line":[[3,8],[3,-4],[8,-4],[8,-2]]},
      \{"from":5,"to":6,"label":"LONGER 1","line":[[4,4],[4,-3],[45,-3],[45,3]],"label_at":[19,-4]},
      \{"from":2,"to":7,"line":[[10,-2],[10,-5],[-1,-5],[-1,12],[0,12]]},
      \{"from":8,"to":0,"line":[[17,15],[17,19],[5,19],[5,16]]}
    ]
  }
  """

test "a shortcut with a fork isn't taken just because the next best would cost another arrow" {
  before = document.decode(costly_second_shortcut)
  (id, after) = (nth_connector(before.drawn, 14), moved(before, [5], -1, 0))
  expect not needlessly_forked(after).has(id) and after.shows_all_of(before)
}

// From a random session. When box 1 moves up, the eighth arrow has a shortcut that makes a fork.
const rival_shortcuts = """
  \{
    "boxes": [
      \{"x":3,"y":1}, \{"x":21,"y":10}, \{"x":15,"y":7}, \{"x":32,"y":12}, \{"x":19,"y":16},
      \{"x":16,"y":13}
    ],
    "groups": [\{"boxes":[4]}, \{"name":"G","boxes":[3]}],
    "connectors": [
      \{"from":4,"to":0,"line":[[18,17],[11,17],[11,5],[6,5],[6,4]]},
      \{"from_group":0,"to":0,"heads":"two","line":[[15,18],[0,18],[0,2],[2,2]]},
      \{"from":0,"to_group":1,"line":[[10,2],[35,2],[35,9]]},
      \{"from_group":1,"to":2,"line":[[34,9],[34,6],[20,6]]},
      \{"from":5,"to_group":0,"heads":"zero","line":[[18,12],[18,10],[13,10],[13,16],[15,16]]},
      \{"from":2,"to":2,"line":[[16,6],[16,5],[18,5],[18,6]]},
      \{"from":5,"to":5,"heads":"zero","line":[[19,12],[19,11],[17,11],[17,12]]},
      \{"from":3,"to":5,"heads":"zero","line":[[33,15],[33,19],[17,19],[17,16]]},
      \{"from":1,"to":5,"heads":"two","line":[[20,11],[20,12]]},
      \{"from":0,"to":4,"line":[[8,0],[28,0],[28,13],[24,13],[24,15]]},
      \{"from_group":1,"to":5,"heads":"two","line":[[35,17],[35,22],[14,22],[14,14],[15,14]]},
      \{"from":2,"to_group":1,"heads":"zero","line":[[19,6],[19,4],[37,4],[37,9]]},
      \{"from_group":0,"to":5},
      \{"from":3,"to":3,"line":[[37,11],[40,11],[40,13],[39,13]]},
      \{"from":4,"to":2,"line":[[26,17],[30,17],[30,8],[22,8]]},
      \{"from_group":1,"to_group":0,"line":[[42,13],[43,13],[43,18],[29,18]]}
    ]
  }
  """

test "a line doesn't give up its detour for a fork just to keep another shortcut out of the way" {
  before = document.decode(rival_shortcuts)
  after = moved(before, [1], 0, -1)
  expect after.shows_all_of(before) and nth_line(after, 7) == nth_line(before, 7)
}
