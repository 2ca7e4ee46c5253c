import random
import ../app { App }
import ../cells { has_place_for_label, turns_of }
import ../crowds { crowded, tangled, tangled_mix, tangles }
import ../diagram { Item }
import ../document
import ../driver { Driver }
import ../fork_model { forked_pairs }
import ../forks { hooks_in }
import ../geometry { Direction }
import ../label { Label }
import ../maze { has_way_without_fork, needlessly_forked }
import ../picture
import ../problems { problems_in }
import ../random_edits { Change, random_changes, tangled_changes }
import ../search { find_line }
import ../sketches { laid_by_hand, line_through, nth_box, nth_connector, sketch }
import ../written_files { WrittenArrow, WrittenFile, boxes_at, saved_fork }

fn routed(corners: [(Int, Int)], arrows: [(Int, Int)]) -> Layout {
  reroute(Layout(Diagram.new()), sketch(corners, arrows))
}

fn moved(before: Layout, boxes: [Int], dx: Int, dy: Int) -> Layout {
  var drawn = copy before.drawn
  drawn.move(boxes.map(n => Item.box(nth_box(drawn, n))), dx, dy)
  reroute(before, drawn)
}

fn nth_line(laid: Layout, n: Int) -> Route? { laid.lines.get(nth_connector(laid.drawn, n)) }

test "a box that's dragged across a line pushes it aside, and leaves it straight again" {
  start = routed([(0, 0), (40, 0), (20, -8)], [(0, 1)])
  var laid = start
  for step in 1..=16 {
    laid = moved(laid, [2], 0, 1)
    expect nth_line(laid, 0) is some(line)
      and not line.touches(laid.drawn.box(nth_box(laid.drawn, 2)).rect)
    if step < 7 { expect laid.lines == start.lines }
  }

  expect laid.lines == start.lines
}

test "a new connector leaves the others alone" {
  start = routed([(0, 0), (30, 0)], [(0, 1), (0, 1)])
  var drawn = copy start.drawn
  _ = drawn.connect(:box(nth_box(drawn, 1)), :box(nth_box(drawn, 0)))
  after = reroute(start, drawn)
  expect nth_line(after, 0) == nth_line(start, 0) and nth_line(after, 1) == nth_line(start, 1)
}

test "a moved box's line gives way to one that was there first" {
  start = routed([(10, -9), (30, -9), (0, 0), (40, 0)], [(0, 1), (2, 3)])
  after = moved(start, [0], 0, 14)
  expect nth_line(after, 1) == nth_line(start, 1) and nth_line(after, 0) is not none
}

test "boxes that move together take their lines along" {
  start = routed([(0, 0), (30, 0), (15, 0)], [(0, 1)])
  expect nth_line(moved(start, [0, 1, 2], 3, 1), 0) == nth_line(start, 0)?.shifted(3, 1)
}

test "nudging a group that's the whole diagram changes nothing in its export" {
  var drawn = sketch([(0, 12), (32, 6), (16, 12)], [(2, 0), (0, 2), (0, 1)])
  _ = drawn.group(drawn.boxes.map((id, _) => Item.box(id)))
  start = reroute(Layout(Diagram.new()), drawn)
  expect picture.export(moved(start, [0, 1, 2], 1, 0), :lines) == picture.export(start, :lines)
}

test "a box with no arrows doesn't send a line along a way that was just as free before" {
  start = routed([(13, 0), (13, 10), (0, 10), (0, 5)], [(1, 2), (2, 1), (2, 1), (1, 0)])
  side = each(Direction.right, :left, :up)  // Below it, it would land on the line.
  expect moved(start, [3], side.dx, side.dy).lines == start.lines
}

test "a box that leaves doesn't send a line along a way that was its best even beside the box" {
  start =
    laid_by_hand([(0, 0), (40, 0), (20, 2)], [(0, 1)], [[(3, -1), (3, -2), (43, -2), (43, -1)]])
  expect moved(start, [2], 0, 1).lines == start.lines
}

test "a connector that's walled in is kept, and gets its line back when there's a gap" {
  start = routed([(0, 0), (30, 0), (0, -3), (0, 3), (-7, 0), (7, 0)], [(0, 1)])
  expect start.blocked_connectors() == start.drawn.connectors.keys()
  expect moved(start, [5], 0, 2).blocked_connectors().is_empty()
}

test "each connector of a crowded box has a cell of its own, until they run out" {
  laid = routed([(0, 0), (40, 20)], List.filled(13, (0, 1)))
  expect laid.lines.size >= 8 and laid.lines.size + laid.blocked_connectors().size == 13
}

test "a line that has no reason to change stays, though a better way has opened" {
  start = routed([(0, 0), (30, 0)], [(0, 1), (0, 1)])
  var drawn = copy start.drawn
  drawn.delete([:connector(nth_connector(drawn, 0))])
  expect nth_line(reroute(start, drawn), 0) == nth_line(start, 1)
}

fn labeled(before: Layout, n: Int, words: Str) -> Layout {
  var drawn = copy before.drawn
  drawn.relabel(:connector(nth_connector(drawn, n)), Label(words))
  reroute(before, drawn)
}

test "a box that lands on a label moves the label and not the line" {
  start = labeled(routed([(0, 0), (40, 0), (20, -3)], [(0, 1)]), 0, "label")
  after = moved(start, [2], 0, 1)
  expect after.lines == start.lines and after.labels.size == 1 and after.labels != start.labels
}

test "a new line goes round a label" {
  start = labeled(routed([(0, 0), (40, 0), (20, -9), (20, 9)], [(0, 1)]), 0, "label")
  var drawn = copy start.drawn
  id = drawn.connect(:box(nth_box(drawn, 2)), :box(nth_box(drawn, 3)))
  after = reroute(start, drawn)
  expect after.labels == start.labels
  expect after.lines.get(id) is some(line) and not line.touches(start.labels.values()[0])
}

test "a label with no room is kept, and comes back when there is some" {
  walls = [(0, -3), (7, -3), (-7, 0), (15, 0), (0, 3), (7, 3)]
  start = labeled(routed([(0, 0), (8, 0)] + walls, [(0, 1)]), 0, "label")
  expect start.lacks_label(nth_connector(start.drawn, 0))
  expect moved(start, [2, 3], 0, -9).labels.size == 1
}

test "a group that's dragged across a line leaves it straight again" {
  var drawn = sketch([(0, 0), (60, 0), (30, -9)], [(0, 1)])
  drawn.relabel(:group(drawn.group([:box(nth_box(drawn, 2))])), Label("name"))
  start = reroute(Layout(Diagram.new()), drawn)
  var laid = start
  for _ in 0..20 { laid = moved(laid, [2], 0, 1) }
  expect laid.lines == start.lines
}

type Growth = Int where 0 <= it <= 30

test "a line ends up straight when a box of any size is dragged across it, or it across the box" (
  wider: Growth,
  taller: Growth,
  is_upright: Bool,
  is_line_dragged: Bool,
) {
  set_time_limit(120s)
  (far, aside, dx, dy) = if is_upright {
    ((0, 60), (9, 12), 1, 0)
  } else {
    ((70, 0), (18, 5), 0, 1)
  }

  var drawn = sketch([(0, 0), far, aside], [(0, 1)])
  drawn.resize([:box(nth_box(drawn, 2))], wider, taller)
  var laid = reroute(Layout(Diagram.new()), drawn)
  for _ in 0..50 {
    laid = if is_line_dragged { moved(laid, [0, 1], dx, dy) } else { moved(laid, [2], -dx, -dy) }
  }

  id = nth_connector(drawn, 0)
  expect turns_of(laid, id, laid.lines[id]).is_empty()
}

test "a label that was pushed aside stays there, and goes along with its boxes" {
  start = labeled(routed([(0, 0), (40, 0), (20, -3)], [(0, 1)]), 0, "label")
  pushed = moved(start, [2], 0, 1)
  freed = moved(pushed, [2], 0, -9)
  expect freed.labels == pushed.labels
  expect moved(freed, [0, 1], 3, 1).labels.values() == [pushed.labels.values()[0].shifted(3, 1)]
}

fn arrows_lacking_labels(laid: Layout) -> List<ConnectorId> {
  laid.drawn.connectors.keys().filter(id => laid.lacks_label(id))
}

test "a label is left out only if there's no place for it beside its line" (seed: u32) {
  set_time_limit(120s)
  var rng = random.new(seed)
  for _ in 0..40 {
    laid = crowded(edit rng)
    expect not arrows_lacking_labels(laid).any(id => has_place_for_label(laid, id))
  }
}

// Whether the label would have a place if its line were found again, by a loop or otherwise, within
// the ten cells around its boxes that NOTES.md gives.
fn could_make_room(laid: Layout, id: ConnectorId) -> Bool {
  (from, to) = laid.end_rects(id)
  nearby = from.union(to).grown(10, 10)
  lines = [find_line(laid, id)] + Direction.all.map(side => find_line(laid, id, only_side: side))
  lines.any(found => {
    line = found else return false
    var tried = copy laid
    nearby.union(line.bounds) == nearby
      and tried.lay_line(id, line)
      and has_place_for_label(tried, id)
  })
}

test "a label comes back as soon as there's room, whatever made the room" (seed: u32) {
  set_time_limit(120s)
  var rng = random.new(seed), editor = Driver("", (40, 6))
  edits = ["d", "nd", "nne\x15\r", "G", "r", "nr", "H", "J", "K", "L", "fHf", "fJf", "fKf", "fLf"]
  for _ in 0..4 {
    editor.state = App.new(crowded(edit rng), "")
    for _ in 0..8 {
      editor.press("\t".repeat(rng.below(4)) + edits[rng.below(edits.size)])
      laid = editor.state.laid()
      expect not arrows_lacking_labels(laid).any(id => could_make_room(laid, id))
    }
  }
}

test "a diagram with labels that have no room opens exactly as it was saved" (seed: u32) {
  set_time_limit(120s)
  var rng = random.new(seed)
  for _ in 0..8 {
    saved = document.encode(crowded(edit rng))
    expect document.encode(document.decode(saved)) == saved
  }
}

test "a line whose label was left out moves with the whole diagram" {
  // The line is too short for its label, which a loop would have room for.
  arrow = WrittenArrow { from: 0, to: 1, label: "sends mail", line: [(7, 1), (9, 1)] }
  start = WrittenFile { boxes: boxes_at([(0, 0), (10, 0)]), connectors: [arrow] }.open()
  expect start.labels.is_empty()
  expect picture.export(moved(start, [0, 1], 0, 1), :lines) == picture.export(start, :lines)
}

test "moving the whole diagram changes nothing in its export, grouped or marked" (seed: u32) {
  set_time_limit(120s)
  var rng = random.new(seed), editor = Driver("", (40, 6))
  edited = random_changes(seed).last_items(4).map(change => change.after)
  for laid in tangles(seed, 2) + List.filled_by(4, _ => crowded(edit rng)) + edited {
    editor.state = App.new(laid, "")
    editor.press(" \t".repeat(laid.shapes().size) + ["", "g\r"][rng.below(2)])
    text = picture.export(editor.state.laid(), :lines)
    for _ in 0..3 {
      corner = editor.state.laid().extent()
      editor.press(["H", "J", "K", "L", "fHf", "fJf"][rng.below(6)])
      expect editor.state.laid().extent() != corner
      expect picture.export(editor.state.laid(), :lines) == text
    }
  }
}

fn connected(before: Layout, from: Int, to: Int) -> Layout {
  var drawn = copy before.drawn
  _ = drawn.connect(:box(nth_box(drawn, from)), :box(nth_box(drawn, to)))
  reroute(before, drawn)
}

fn is_flawless(laid: Layout) -> Bool {
  forked_pairs(laid).is_empty() and problems_in(laid).is_empty()
}

test "a new line doesn't turn beside another's turn" {
  laid = connected(routed([(0, 5), (10, 0), (23, 5), (11, 10)], [(0, 1)]), 2, 0)
  expect nth_line(laid, 0) == line_through([(7, 6), (13, 6), (13, 3)]) and is_flawless(laid)
}

test "a new line doesn't turn beside another's arrowhead" {
  laid = connected(routed([(2, 1), (3, 8), (11, 3)], [(1, 0)]), 0, 2)
  expect nth_line(laid, 0) == line_through([(6, 7), (6, 4)]) and is_flawless(laid)
}

test "a line gives up its detour for the best way that makes no fork" {
  start = laid_by_hand(
    [(0, 5), (10, 0), (23, 5), (11, 10), (16, 5), (18, 10)],
    [(0, 1), (2, 3)],
    [[(7, 6), (13, 6), (13, 3)], [(26, 8), (26, 15), (14, 15), (14, 13)]],
  )
  after = moved(start, [4], 0, -30)
  expect nth_line(after, 1) == line_through([(22, 6), (15, 6), (15, 9)]) and is_flawless(after)
}

// The second line goes round box 4. Its simpler way would start with a turn at 14,9, beside the
// first line's. Its detour has a bend in the only way out of box 7.
fn with_detour(more_arrows: [(Int, Int)]) -> Layout {
  corners = [(0, 8), (10, 0), (15, 8), (11, 20), (10, 15), (15, 5), (15, 11), (24, 8)]
  laid_by_hand(corners + [(24, 5), (24, 11), (31, 8)], [(0, 1), (2, 3)] + more_arrows, [
    [(7, 9), (13, 9), (13, 3)],
    [(22, 9), (23, 9), (23, 21), (18, 21)],
  ])
}

test "a line keeps its detour if the way that has opened makes a fork, even for a blocked arrow" {
  start = with_detour(each(List<(Int, Int)>(), [(7, 1)]))
  expect moved(start, [4], -40, 0).lines == start.lines
}

test "a line gives up its detour for a fork if another arrow would otherwise lose its line" {
  start = moved(with_detour([(7, 1)]), [10], 40, 0)
  expect is_flawless(start)
  after = moved(start, [4, 10], -40, 0)
  expect after.blocked_connectors().is_empty() and forked_pairs(after).size == 1
}

test "lines that are found together make a fork only if neither has another way" (seed: u32) {
  set_time_limit(120s)
  for laid in tangles(seed, 10) {
    expect needlessly_forked(reroute(Layout(Diagram.new()), laid.drawn)) == []
  }
}

// Whether the line is where it would be if it had only gone along with its first box.
fn has_kept_line(change: Change, id: ConnectorId) -> Bool {
  (before, after) = (change.before, change.after)
  line = change.old_line(id) else return false
  from = before.drawn.connector(id).from
  (some(was), some(now)) = (before.rect_of(from), after.rect_of(from)) else return false
  after.lines[id] == line or after.lines[id] == line.shifted(now.left - was.left, now.top - was.top)
}

// Whether the line gave up a detour, and another arrow would otherwise have lost its line or label.
fn has_yielded_detour(change: Change, id: ConnectorId) -> Bool {
  (before, after) = (change.before, change.after)
  detour = before.lines.get(id) else return false
  var refused: List<Route> = [after.lines[id]]
  loop {
    other = attempt(before, after.drawn, refused)
    line = other.laid.lines.get(id) else return false
    if line == detour {
      return not change.redoes_lines() and not other.laid.shows_all_of(before)
    }

    if not other.shortcuts.has(line) { return false }
    refused.push(line)
  }
}

fn check_found_lines(change: Change) {
  expect needlessly_forked(change.after)
    .all(id => has_kept_line(change, id) or has_yielded_detour(change, id))
}

test "whatever the key, a line that's found makes a fork only if it has no other way" (seed: u32) {
  set_time_limit(120s)
  for change in tangled_changes(seed, tangled) + tangled_changes(seed, tangled_mix) {
    check_found_lines(change)
  }
}

// From a random session. When boxes 1, 2, 4 and 5 move left, the fifth arrow has a shortcut that
// makes a fork. Taking it would leave room for the label of the ninth, which had no line.
const shortcut_for_blocked_arrow = """
  \{
    "boxes": [
      \{"x":37,"y":7}, \{"x":3,"y":13}, \{"x":15,"y":1}, \{"x":32,"y":12,"height":4}, \{"x":17,"y":6},
      \{"x":37,"y":5}
    ],
    "connectors": [
      \{"from":0,"to":3,"label":"CAFE\\n\\nA","line":[[41,10],[41,13],[39,13]],"label_at":[39,14]},
      \{"from":1,"to":0,"line":[[6,12],[6,10],[35,10],[35,8],[36,8]]},
      \{"from":0,"to":1,"line":[[38,10],[38,11],[8,11],[8,12]]},
      \{"from":2,"to":0,"line":[[22,2],[45,2],[45,8],[44,8]]},
      \{"from":0,"to":3,"line":[[42,10],[42,12],[47,12],[47,18],[37,18],[37,16]]},
      \{"from":0,"to":2,"line":[[40,10],[40,11],[48,11],[48,-3],[20,-3],[20,0]]},
      \{"from":3,"to":2,"line":[[31,14],[27,14],[27,-4],[18,-4],[18,0]]},
      \{"from":4,"to":5,"line":[[24,7],[25,7],[25,6],[36,6]]},
      \{"from":4,"to":0,"label":"TWO\\nLINES"},
      \{"from":2,"to":4,"line":[[16,0],[13,0],[13,5],[18,5]]}
    ]
  }
  """

test "a shortcut with a fork isn't taken for the sake of an arrow that was already blocked" {
  before = document.decode(shortcut_for_blocked_arrow)
  after = moved(before, [1, 2, 4, 5], -1, 0)
  expect nth_line(before, 8) is none and nth_line(after, 4) == nth_line(before, 4)
  check_found_lines(Change { key: 'H', before, after })
}

// From a random session. When box 2 grows taller, the seventh arrow has a shortcut that makes a
// fork. Its detour would be in the only way of the eighth.
const costly_detour = """
  \{
    "boxes": [
      \{"x":2,"y":1}, \{"x":11,"y":6}, \{"x":8,"y":4,"height":4}, \{"x":6,"y":5}, \{"x":3,"y":2},
      \{"x":20,"y":8}, \{"x":23,"y":2}, \{"x":10,"y":11}
    ],
    "connectors": [
      \{"from":6,"to":1,"heads":"zero","line":[[22,3],[16,3],[16,5]]},
      \{"from":5,"to":2,"heads":"zero","line":[[21,7],[21,2],[11,2],[11,3]]},
      \{"from":4,"to":2,"line":[[10,3]]},
      \{"from":7,"to":5,"heads":"two","line":[[15,10],[15,9],[19,9]]},
      \{"from":2,"to":1,"heads":"two","line":[[13,3],[13,1],[15,1],[15,5]]},
      \{"from":2,"to":1,"heads":"zero","line":[[12,3],[12,0],[19,0],[19,7],[18,7]]},
      \{"from":4,"to":6,"line":[[5,5],[5,6],[0,6],[0,-2],[26,-2],[26,1]]},
      \{"from":6,"to":1,"line":[[24,1],[24,-1],[1,-1],[1,10],[12,10],[12,9]]}
    ]
  }
  """

test "a shortcut may keep its fork where the detour would cost another arrow its line" {
  before = document.decode(costly_detour)
  var drawn = copy before.drawn
  drawn.resize([:box(nth_box(drawn, 2))], 0, 1)
  after = reroute(before, drawn)
  expect needlessly_forked(after) == [nth_connector(drawn, 6)] and nth_line(after, 7) is not none
  check_found_lines(Change { key: '+', before, after })
}

// From a random session. When box 5 moves left, the last arrow but one takes a shortcut.
const costly_second_shortcut = """
  \{
    "boxes": [
      \{"x":0,"y":13}, \{"x":38,"y":7}, \{"x":7,"y":-1}, \{"x":18,"y":16}, \{"x":9,"y":15,"width":8},
      \{"x":5,"y":3}, \{"x":40,"y":4}, \{"x":1,"y":9,"width":8,"height":5}, \{"x":16,"y":12}
    ],
    "connectors": [
      \{"from":2,"to":1,"line":[[14,0],[36,0],[36,8],[37,8]]},
      \{"from":7,"to":6,"heads":"two","line":[[2,8],[2,-6],[43,-6],[43,3]]},
      \{"from":4,"to":6,"heads":"two","line":[[15,14],[15,5],[39,5]]},
      \{"from":7,"to":0,"heads":"zero","line":[[0,11],[-2,11],[-2,14],[-1,14]]},
      \{"from":2,"to":5,"heads":"two","line":[[6,0],[6,2]]},
      \{"from":7,"to":4,"line":[[4,8],[4,7],[12,7],[12,14]]},
      \{"from":5,"to":2,"heads":"two","line":[[12,4],[12,2]]},
      \{"from":0,"to":5,"heads":"two","line":[[7,14],[9,14],[9,6]]},
      \{"from":4,"to":7,"heads":"two","line":[[11,14],[11,8],[7,8]]},
      \{"from":0,"to":3,"line":[[3,16],[3,20],[21,20],[21,19]]},
      \{"from":7,"to":1,"heads":"two","line":[[0,10],[-4,10],[-4,23],[43,23],[43,10]]},
      \{"from":1,"to":0,"heads":"zero","line":[[41,10],[41,22],[1,22],[1,16]]},
      \{"from":7,"to":2,"label":"CAFE\\n\\nA","line":[[3,8],[3,-4],[8,-4],[8,-2]]},
      \{"from":5,"to":6,"label":"LONGER 1","line":[[4,4],[4,-3],[45,-3],[45,3]],"label_at":[19,-4]},
      \{"from":2,"to":7,"line":[[10,-2],[10,-5],[-1,-5],[-1,12],[0,12]]},
      \{"from":8,"to":0,"line":[[17,15],[17,19],[5,19],[5,16]]}
    ]
  }
  """

test "a shortcut with a fork isn't taken just because the next best would cost another arrow" {
  before = document.decode(costly_second_shortcut)
  (id, after) = (nth_connector(before.drawn, 14), moved(before, [5], -1, 0))
  expect not needlessly_forked(after).has(id) and after.shows_all_of(before)
}

// From a random session. When box 1 moves up, the eighth arrow has a shortcut that makes a fork.
const rival_shortcuts = """
  \{
    "boxes": [
      \{"x":3,"y":1}, \{"x":21,"y":10}, \{"x":15,"y":7}, \{"x":32,"y":12}, \{"x":19,"y":16},
      \{"x":16,"y":13}
    ],
    "groups": [\{"boxes":[4]}, \{"name":"G","boxes":[3]}],
    "connectors": [
      \{"from":4,"to":0,"line":[[18,17],[11,17],[11,5],[6,5],[6,4]]},
      \{"from_group":0,"to":0,"heads":"two","line":[[15,18],[0,18],[0,2],[2,2]]},
      \{"from":0,"to_group":1,"line":[[10,2],[35,2],[35,9]]},
      \{"from_group":1,"to":2,"line":[[34,9],[34,6],[20,6]]},
      \{"from":5,"to_group":0,"heads":"zero","line":[[18,12],[18,10],[13,10],[13,16],[15,16]]},
      \{"from":2,"to":2,"line":[[16,6],[16,5],[18,5],[18,6]]},
      \{"from":5,"to":5,"heads":"zero","line":[[19,12],[19,11],[17,11],[17,12]]},
      \{"from":3,"to":5,"heads":"zero","line":[[33,15],[33,19],[17,19],[17,16]]},
      \{"from":1,"to":5,"heads":"two","line":[[20,11],[20,12]]},
      \{"from":0,"to":4,"line":[[8,0],[28,0],[28,13],[24,13],[24,15]]},
      \{"from_group":1,"to":5,"heads":"two","line":[[35,17],[35,22],[14,22],[14,14],[15,14]]},
      \{"from":2,"to_group":1,"heads":"zero","line":[[19,6],[19,4],[37,4],[37,9]]},
      \{"from_group":0,"to":5},
      \{"from":3,"to":3,"line":[[37,11],[40,11],[40,13],[39,13]]},
      \{"from":4,"to":2,"line":[[26,17],[30,17],[30,8],[22,8]]},
      \{"from_group":1,"to_group":0,"line":[[42,13],[43,13],[43,18],[29,18]]}
    ]
  }
  """

test "a line doesn't give up its detour for a fork just to keep another shortcut out of the way" {
  before = document.decode(rival_shortcuts)
  after = moved(before, [1], 0, -1)
  expect after.shows_all_of(before) and nth_line(after, 7) == nth_line(before, 7)
}

fn check_forks_can_be_removed(before: Layout) {
  for id in needlessly_forked(before) {
    after = find_again(before, [id])
    expect before.lines.all((other, line) => other == id or after.lines.get(other) == line)
    if after.lines.size > before.lines.size { continue }
    expect after.lines.has(id) and forked_pairs(after).all(((a, b)) => a != id and b != id)
  }
}

test "finding one line again removes its forks if it has another way" (seed: u32) {
  set_time_limit(120s)
  for laid in tangles(seed, 5) { check_forks_can_be_removed(laid) }
}

// From a random tangle. The fourth arrow makes a fork. The second has no line, and would take the
// fourth's only way out of box 0 if that were lifted.
const waiting_arrow = """
  \{
    "boxes": [\{"x":40,"y":17}, \{"x":41,"y":16}, \{"x":38,"y":4}],
    "connectors": [
      \{"from":1,"to":0,"line":[[48,17],[49,17],[49,21],[43,21],[43,20]]},
      \{"from":1,"to":0},
      \{"from":2,"to":0,"line":[[43,3],[53,3],[53,22],[44,22],[44,20]]},
      \{"from":0,"to":2,"line":[[45,20],[50,20],[50,14],[41,14],[41,7]]},
      \{"from":2,"to":0,"line":[[37,5],[36,5],[36,21],[41,21],[41,20]]},
      \{"from":2,"to":0,"line":[[45,5],[51,5],[51,23],[42,23],[42,20]]},
      \{"from":0,"to":2,"line":[[39,18],[39,7]]}
    ]
  }
  """

test "r removes an arrow's fork without giving its room to an earlier arrow that has no line" {
  before = document.decode(waiting_arrow)
  expect nth_line(before, 1) is none
    and needlessly_forked(before).has(nth_connector(before.drawn, 3))
  check_forks_can_be_removed(before)
}

// The diagram with each line found in turn, as if forks didn't matter.
fn routed_regardless(drawn: Diagram) -> Layout {
  var laid = Layout(drawn)
  complete(edit laid)
  make_room_for_labels(edit laid, Layout(Diagram.new()))
  laid
}

test "avoiding forks costs no arrow its line or its label, and adds no fork" (seed: u32) {
  set_time_limit(120s)
  var rng = random.new(seed)
  for tangle in tangles(seed, 5) {
    var drawn = copy tangle.drawn
    for id in drawn.connectors.keys() {
      drawn.relabel(:connector(id), Label("x".repeat(6 * rng.below(3))))
    }

    (plain, laid) = (routed_regardless(drawn), reroute(Layout(Diagram.new()), drawn))
    expect plain.lines.keys().all(id => laid.lines.has(id))
    expect plain.labels.keys().all(id => laid.labels.has(id))
    if (laid.lines.size, laid.labels.size) == (plain.lines.size, plain.labels.size) {
      expect forked_pairs(laid).size <= forked_pairs(plain).size
    }

    expect document.encode(document.decode(document.encode(laid))) == document.encode(laid)
  }
}

test "a line that would be carried into a fork is found afresh, and the other stays" {
  start = laid_by_hand(
    [(0, 5), (10, 0), (24, 5), (12, 10)],
    [(0, 1), (2, 3)],
    [[(7, 6), (13, 6), (13, 3)], [(23, 6), (15, 6), (15, 9)]],
  )
  after = moved(start, [2, 3], -1, 0)
  expect is_flawless(start) and is_flawless(after) and nth_line(after, 0) == nth_line(start, 0)
}

test "two lines that move together keep the fork that they had" {
  start = saved_fork.open()
  after = moved(start, [0, 1, 2, 3], 1, 2)
  expect after.lines.values() == start.lines.values().map(line => line.shifted(1, 2))
}

test "a line is carried into a fork only if it has no other way" (seed: u32) {
  set_time_limit(120s)
  var rng = random.new(seed)
  corners = List.filled_by(12, _ => (rng.below(44), rng.below(18)))
  var before = routed(corners, List.filled_by(6, n => (2 * n, 2 * n + 1)))
  for _ in 0..150 {
    n = rng.below(6)
    (dx, dy) = [(-1, 0), (1, 0), (0, -1), (0, 1)][rng.below(4)]
    (id, after) = (nth_connector(before.drawn, n), moved(before, [2 * n, 2 * n + 1], dx, dy))
    for (a, b) in forked_pairs(after).filter(((a, b)) => a == id or b == id) {
      other = if a == id { b } else { a }
      if before.lines.get(other) == after.lines[other] {
        expect not has_way_without_fork(after, id)
      }
    }

    before = after
  }
}

test "a line that has to make one fork still does without another" {
  corners = [(0, 8), (10, 0), (15, 8), (15, 5), (15, 11), (22, 8), (-10, 11), (-1, 20)]
  start = laid_by_hand(
    corners,
    [(0, 1), (6, 7), (2, 0)],
    [[(7, 9), (13, 9), (13, 3)], [(-3, 12), (2, 12), (2, 19)]],
  )
  var regardless = copy start
  complete(edit regardless)
  expect forked_pairs(regardless).size == 2 and forked_pairs(reroute(start, start.drawn)).size == 1
}

test "a fork stays if the only other way would leave the canvas" {
  (x, forks) = each((999_970, 0), (999_979, 1))
  corners = [(x, 8), (x + 10, 0), (x + 15, 8), (x + 15, 5), (x + 15, 11)]
  start = laid_by_hand(corners, [(0, 1)], [[(x + 7, 9), (x + 13, 9), (x + 13, 3)]])
  after = connected(start, 2, 0)
  expect after.fits_canvas() and after.lines.size == 2 and forked_pairs(after).size == forks
}

test "a labeled line makes a fork only if its label has no room on the best way without one" (
  seed: u32,
) {
  set_time_limit(120s)
  var rng = random.new(seed)
  for _ in 0..8 {
    laid = crowded(edit rng)
    for id in forked_pairs(laid).flat_map(((a, b)) => [a, b]) {
      if not has_way_without_fork(laid, id) { continue }
      var tried = copy laid
      line = find_line(laid, id, avoided: hooks_in(laid).filter(hook => hook.id != id))
      expect line is some(found) and tried.lay_line(id, found)
      expect laid.labels.has(id) and not has_place_for_label(tried, id)
    }
  }
}
