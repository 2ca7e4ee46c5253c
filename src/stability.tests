// Lines and labels stay put unless a key gives them one of the reasons that NOTES.md lists. This
// goes cell by cell, and asks the layout and the router nothing about what's in the way.
import ./cells { cells_of, has_place_for_label, heads_of, is_on_border, joint, turns_of }
import ./crowds { tangled, tangled_mix }
import ./diagram { Connector, ConnectorId, Item }
import ./document
import ./fork_model { behind_junctions, forked_pairs, forks_between }
import ./geometry { Point, Rect }
import ./layout { Layout }
import ./random_edits { Change, each_edit, random_changes, tangled_changes }
import ./route { Route }
import ./routing/router { reroute }
import ./sketches { nth_box, nth_connector }

fn boxes_of(laid: Layout, connector: Connector) -> List<Rect> {
  [connector.from, connector.to].map(end => laid.rect_of(end) else panic("an end is gone"))
}

// Where a line and its label would be if they had only gone along with their boxes.
data Carried { id: ConnectorId, line: Route, label: Rect?, step: (Int, Int) }

// How far a box or all of a group has moved. Returns none for a box that's new or was resized.
fn step_of(change: Change, shape: Item) -> (Int, Int)? {
  if shape is :group(_) {
    steps =
      Set.of(change.after.drawn.boxes_in([shape]).map(id => step_of(change, :box(id)) else (0, 0)))
    return if steps.keys() is [step] { step } else { (0, 0) }
  }

  (was, now) = (try change.before.rect_of(shape), try change.after.rect_of(shape))
  (dx, dy) = (now.left - was.left, now.top - was.top)
  if was.shifted(dx, dy) == now { (dx, dy) } else { none }
}

// Returns none if the connector is gone or had no line, or if its boxes didn't keep together.
fn carried(change: Change, id: ConnectorId) -> Carried? {
  line = try change.old_line(id)
  connector = try change.after.drawn.connectors.get(id)
  (dx, dy) = try step_of(change, connector.from)
  if step_of(change, connector.to) != (dx, dy) { return none }
  Carried {
    id,
    line: line.shifted(dx, dy),
    label: change.before.labels.get(id)?.shifted(dx, dy),
    step: (dx, dy),
  }
}

fn is_in_box_or_name(laid: Layout, at: Point) -> Bool {
  laid.drawn.boxes.any((_, box) => box.rect.has(at))
    or laid.outlines.any((_, outline) => outline.title?.has(at) == true)
}

// Whether something else covers the place where a line that ends at `end` is joined to `shape`.
fn is_joint_covered(laid: Layout, shape: Item, rect: Rect, end: Point) -> Bool {
  at = joint(rect, end)
  if shape is :box(_) {
    return laid.drawn.boxes.count((_, other) => other.rect.has(at)) > 1
  }

  is_in_box_or_name(laid, at)
    or laid.outlines.count((_, outline) => is_on_border(at, outline.rect)) > 1
}

// Whether the line bends or ends on the border of `rect`, or runs along it.
fn follows_border(line: Route, rect: Rect) -> Bool {
  cells = cells_of(line)
  line.points.any(at => is_on_border(at, rect)) or any i in 1..cells.size {
    is_on_border(cells[i - 1], rect) and is_on_border(cells[i], rect)
  }
}

fn has_shape_landed_on_line(laid: Layout, id: ConnectorId, line: Route) -> Bool {
  connector = laid.drawn.connector(id)
  boxes = boxes_of(laid, connector)
  cells_of(line).any(at => is_in_box_or_name(laid, at) or boxes.any(rect => rect.has(at)))
    or boxes[0].side_next_to(line.start()) is none
    or boxes[1].side_next_to(line.end()) is none
    or is_joint_covered(laid, connector.from, boxes[0], line.start())
    or is_joint_covered(laid, connector.to, boxes[1], line.end())
    or laid.outlines.any((_, outline) => follows_border(line, outline.rect))
}

fn has_shape_landed_on_label(laid: Layout, label: Rect) -> Bool {
  var is_hit = false
  label.each_cell(at => {
    is_on_outline = laid.outlines.any((_, outline) => is_on_border(at, outline.rect))
    if is_on_outline or is_in_box_or_name(laid, at) { is_hit = true }
  })

  is_hit
}

fn runs_through(line: Route, label: Rect?) -> Bool {
  label is some(rect) and cells_of(line).any(at => rect.has(at))
}

fn runs_into(line: Route, other: Route, other_label: Rect?) -> Bool {
  runs_through(line, other_label)
    or cells_of(line).any(at => other.points.has(at))
    or cells_of(other).any(at => line.points.has(at))
}

// A line that's on the move gives way to the other lines and labels that it comes up against.
fn rivals_of(change: Change, id: ConnectorId, own: Carried) -> List<Carried> {
  if own.step == (0, 0) { return [] }
  change.before.lines.filter_map((other, _) => if other == id {
    none
  } else {
    carried(change, other)
  })
}

fn is_line_displaced(change: Change, id: ConnectorId, own: Carried) -> Bool {
  has_shape_landed_on_line(change.after, id, own.line) or rivals_of(change, id, own).any(rival => {
    runs_into(own.line, rival.line, rival.label)
      or (rival.step != own.step
        and forks_between(change.after, id, own.line, rival.id, rival.line) > 0)
  })
}

// Whether its new heads don't fit on the line, or a new head or junction would make a fork.
fn is_spoiled_by_heads(change: Change, id: ConnectorId, line: Route) -> Bool {
  (heads, turns) = (heads_of(change.after, id, line), turns_of(change.after, id, line))
  old_heads = heads_of(change.before, id, change.before.lines[id])
  new_heads = heads.filter(at => not old_heads.has(at) and not turns.has(at))
  if change.after.drawn.connector(id).is_loop() and heads.any(at => turns.has(at)) { return true }
  was_behind = behind_junctions(change.before, id, change.before.lines[id])
  newly_behind = behind_junctions(change.after, id, line).filter(at => not was_behind.has(at))
  heads.size > cells_of(line).size or change.before.lines.any((other, other_line) => {
    other != id and turns_of(change.before, other, other_line).any(turn => {
      newly_behind.has(turn) or new_heads.any(at => turn.y == at.y and (turn.x - at.x).abs() == 1)
    })
  })
}

// Whether the label is new, had no place or has lost it.
fn needs_new_place(change: Change, id: ConnectorId, own: Carried) -> Bool {
  words = change.after.drawn.connector(id).label
  if words.is_empty() { return false }
  label = own.label else return true
  words != change.before.drawn.connector(id).label
    or has_shape_landed_on_label(change.after, label)
    or rivals_of(change, id, own)
      .any(rival => runs_through(rival.line, label) or rival.label?.overlaps(label) == true)
}

// Whether the arrow could have had this line before the key, with room for any label.
fn was_free(before: Layout, id: ConnectorId, line: Route) -> Bool {
  is_in_the_way = has_shape_landed_on_line(before, id, line)
    or before.lines.any(
      (other, other_line) => other != id and runs_into(line, other_line, before.labels.get(other))
    )
  if is_in_the_way { return false }
  var tried = copy before
  before.drawn.connector(id).label.is_empty()
    or (tried.lay_line(id, line) and has_place_for_label(tried, id))
}

// Whether the line has fewer bends now that a shape it would have been right next to has left it.
fn was_keeping_its_distance(change: Change, own: Carried, now: Route) -> Bool {
  now.points.size < own.line.points.size and change.before.shapes().any(((item, rect)) => {
    runs_through(now, rect.shifted(own.step.0, own.step.1).grown(1, 1))
      and not runs_through(now, change.after.rect_of(item)?.grown(1, 1))
  })
}

// Whether `now` is simpler, wasn't as free before, and goes through or next to a place that a shape
// has left. One has to have left the rectangle around the old line and its boxes, too.
fn takes_opened_way(change: Change, own: Carried, now: Route) -> Bool {
  (from, to) = change.after.end_rects(own.id)
  vacated = change.before.shapes().filter_map(((item, rect)) => {
    if change.after.rect_of(item) == rect { none } else { rect.grown(1, 1) }
  })

  (now.points.size, cells_of(now).size) < (own.line.points.size, cells_of(own.line).size)
    and (not was_free(change.before, own.id, now.shifted(-own.step.0, -own.step.1))
      or was_keeping_its_distance(change, own, now))
    and vacated.any(rect => runs_through(now, rect))
    and vacated.any(rect => rect.overlaps(own.line.bounds.union(from).union(to)))
}

// Whether the line makes a fork, though no other arrow has used the room that its detour left.
fn is_needless_fork(laid: Layout, id: ConnectorId, detour: Route) -> Bool {
  forked_pairs(laid).any(((a, b)) => a == id or b == id)
    and not laid.lines.any(
      (other, line) => other != id and runs_into(detour, line, laid.labels.get(other))
    )
}

fn is_asked_for(change: Change, id: ConnectorId) -> Bool {
  connector = change.before.drawn.connector(id)
  holders = [connector.from, connector.to].flat_map(end => {
    [end] + change.before.drawn.ancestors(end).map(group => Item.group(group))
  })

  change.redoes_lines()
    and (change.targets.is_empty()
      or change.targets.has(:connector(id))
      or holders.any(item => change.targets.has(item)))
}

fn check_connector(change: Change, id: ConnectorId) {
  own = carried(change, id) else return
  if is_asked_for(change, id) or is_line_displaced(change, id, own) { return }
  if is_spoiled_by_heads(change, id, own.line) { return }
  expect change.after.lines.has(id)
  now = change.after.lines[id]
  if now != own.line {
    has_made_room = needs_new_place(change, id, own) and change.after.labels.has(id)
    expect has_made_room
      or (takes_opened_way(change, own, now) and not is_needless_fork(change.after, id, own.line))
  } else if change.after.drawn.connector(id).label.is_empty() {
    expect not change.after.labels.has(id)
  } else if not needs_new_place(change, id, own) {
    expect change.after.labels.get(id) == own.label
  }
}

fn check_connectors(change: Change) {
  for id, _ in change.before.lines { check_connector(change, id) }
}

test "a nudge after any edit changes only the lines that it gives a reason to" (seed: u32) {
  set_time_limit(120s)
  each_edit(seed, (edit editor, _) => {
    before = copy editor.state.laid()
    key = "HJKL".char_list()[before.lines.size % 4]
    editor.press("\t{key}")
    after = editor.state.laid()
    expect after.drawn.connectors == before.drawn.connectors
    check_connectors(Change { key, before, after })
  })
}

test "no key changes a line or moves a label without a reason" (seed: u32) {
  set_time_limit(120s)
  for change in random_changes(seed)
      + tangled_changes(seed, tangled)
      + tangled_changes(seed, tangled_mix) {
    check_connectors(change)
  }
}

// From a random session. When boxes 0 and 1 are grouped, the first and the sixth arrows each have a
// shortcut that makes a fork. Refusing both would cost another arrow.
const two_forked_shortcuts = """
  \{
    "boxes": [
      \{"x":17,"y":14}, \{"x":26,"y":12}, \{"x":15,"y":1,"width":15}, \{"x":15,"y":9}, \{"x":25,"y":8},
      \{"x":11,"y":17}
    ],
    "groups": [\{"name":"SHARED","boxes":[0,5]}],
    "connectors": [
      \{"from":0,"to":2,"line":[[21,17],[21,19],[38,19],[38,2],[30,2]]},
      \{"from":3,"to":1,"line":[[14,10],[7,10],[7,24],[30,24],[30,15]]},
      \{"from":0,"to":1,"line":[[22,17],[31,17],[31,15]]},
      \{"from":0,"to":4,"line":[[19,17],[19,20],[36,20],[36,6],[28,6],[28,7]]},
      \{"from":4,"to":0,"label":"TWO\\nLINES","label_at":[15,7],
       "line":[[30,7],[34,7],[34,4],[22,4],[22,13]]},
      \{"from":1,"to":4,"label":"SECOND","label_at":[25,5],
       "line":[[27,11],[24,11],[24,6],[26,6],[26,7]]},
      \{"from":3,"to":2},
      \{"from":3,"to":0,"label":"TWO\\nLINES"},
      \{"from":4,"to":0,"label":"A LONGER ONE","label_at":[41,18],
       "line":[[30,11],[40,11],[40,26],[9,26],[9,16],[15,16],[15,13],[18,13]]}
    ]
  }
  """

test "a shortcut that another arrow needs doesn't excuse the fork of a second shortcut" {
  before = document.decode(two_forked_shortcuts)
  var drawn = copy before.drawn
  _ = drawn.group([0, 1].map(n => Item.box(nth_box(drawn, n))))
  after = reroute(before, drawn)
  forked = forked_pairs(after).flat_map(((a, b)) => [a, b])
  expect forked.has(nth_connector(drawn, 0)) and not forked.has(nth_connector(drawn, 5))
  check_connectors(Change { key: 'g', before, after })
}

test "r changes only lines and labels, and never leaves more of them out, or else more forks" (
  seed: u32,
) {
  set_time_limit(120s)
  changes =
    random_changes(seed) + tangled_changes(seed, tangled) + tangled_changes(seed, tangled_mix)
  for change in changes.filter(change => change.redoes_lines()) {
    (before, after) = (change.before, change.after)
    expect after.drawn == before.drawn
    expect (after.lines.size, after.labels.size) >= (before.lines.size, before.labels.size)
    if (after.lines.size, after.labels.size) == (before.lines.size, before.labels.size) {
      expect forked_pairs(after).size <= forked_pairs(before).size
    }
  }
}

test "a box goes only if d is aimed at it, and an arrow only then or with an end" (seed: u32) {
  set_time_limit(120s)
  for change in random_changes(seed) {
    (before, after) = (change.before.drawn, change.after.drawn)
    deleted = if change.key == 'd' { change.targets } else { [] }
    for id, _ in before.boxes {
      holders = [Item.box(id)] + before.ancestors(:box(id)).map(group => Item.group(group))
      expect after.boxes.has(id) != holders.any(item => deleted.has(item))
    }

    for id, connector in before.connectors {
      has_ends = after.has(connector.from) and after.has(connector.to)
      expect after.connectors.has(id) == (has_ends and not deleted.has(:connector(id)))
    }
  }
}
