// When a label is against a line, in the words of NOTES.md. This goes cell by cell, and shares no
// code with the editor's own rule.
import random
import ./app { App }
import ./cells { cells_of, places_for_label }
import ./crowds { crowded, tangles }
import ./diagram { ConnectorId, Diagram, Item }
import ./document
import ./fork_model { forked_pairs }
import ./geometry { Point, Rect }
import ./label { Label }
import ./layout { Layout }
import ./problems { problems_in }
import ./random_edits { random_changes }
import ./route { Route }
import ./routing/router { reroute }
import ./sketches { nth_connector }

fn is_against(label: Rect, line: Route) -> Bool {
  text = Rect { ..label, left: label.left + 1, right: label.right - 1 }
  cells_of(line).any(at => {
    [(0, -1), (0, 1), (-2, 0), (2, 0)].any(((dx, dy)) => text.has(at.shifted(dx, dy)))
  })
}

fn misread_arrows(laid: Layout) -> List<ConnectorId> {
  laid.drawn.connectors.keys().filter(id => {
    label = laid.labels.get(id) else return false
    not is_against(label, laid.lines[id]) and laid.lines.any((_, line) => is_against(label, line))
  })
}

fn could_be_against_own_line(laid: Layout, id: ConnectorId) -> Bool {
  places_for_label(laid, id).any(place => is_against(place, laid.lines[id]))
}

// Crowded diagrams whose lines and labels were all found together.
fn freshly_laid(seed: u32) -> List<Layout> {
  var rng = random.new(seed)
  labeled = tangles(seed, 2).map(tangle => {
    var drawn = copy tangle.drawn
    for id in drawn.connectors.keys() {
      drawn.relabel(:connector(id), Label("x".repeat(rng.below(14))))
    }

    reroute(Layout(Diagram.new()), drawn)
  })

  labeled + List.filled_by(10, _ => crowded(edit rng))
}

// The same with the labels anywhere that's allowed, as in an older file.
fn carelessly_labeled(seed: u32) -> List<Layout> {
  var rng = random.new(seed), layouts = freshly_laid(seed)
  for edit laid in layouts {
    for id in laid.labels.keys() {
      places = places_for_label(laid, id)
      expect laid.pin_label(id, places[rng.below(places.size)].corner())
    }

    laid = reroute(laid, laid.drawn)
  }

  layouts
}

fn check_placed_labels(before: Layout, after: Layout) {
  for id, label in after.labels {
    if is_against(label, after.lines[id]) { continue }
    start = after.end_rects(id).0
    has_stayed = before.labels.get(id) is some(was)
      and (was == label or {
        earlier = before.end_rects(id).0
        was.shifted(start.left - earlier.left, start.top - earlier.top) == label
      })

    expect has_stayed or not could_be_against_own_line(after, id)
  }
}

test "a label that's being placed goes against its own line, if that has such a place" (seed: u32) {
  set_time_limit(120s)
  for laid in freshly_laid(seed) { check_placed_labels(Layout(Diagram.new()), laid) }
  for change in random_changes(seed) { check_placed_labels(change.before, change.after) }
}

// From a random tangle. The label of the last arrow, a loop, has only a corner of its line until
// another line has moved.
const place_opens_late = """
  \{
    "boxes": [\{"x":0,"y":0}, \{"x":5,"y":4}, \{"x":24,"y":4}],
    "groups": [\{"boxes":[0,1]}],
    "connectors": [
      \{"from":1,"to":2},
      \{"from_group":0,"to":2,"label":"xxxxxx"},
      \{"from":0,"to":2},
      \{"from":1,"to":0,"heads":"zero","label":"xxxxxxxxxxxx"},
      \{"from":0,"to":0,"heads":"two","label":"xxx"}
    ]
  }
  """

test "a label goes against its own line if a place opens there later in the same edit" {
  laid = document.decode(place_opens_late)
  id = nth_connector(laid.drawn, 4)
  expect is_against(laid.labels[id], laid.lines[id])
  check_placed_labels(Layout(Diagram.new()), laid)
}

test "a label has a warning exactly when it's against another line and not its own" (seed: u32) {
  set_time_limit(120s)
  for laid in carelessly_labeled(seed) {
    warned = problems_in(laid)
      .filter(problem => problem.message(laid.drawn).contains("may be misread"))
      .flat_map(problem => problem.items(laid.drawn))
    expect warned == misread_arrows(laid).map(id => Item.connector(id))
  }
}

// An editor whose focus is on this arrow.
fn aimed_at(laid: Layout, id: ConnectorId) -> App {
  var state = App.new(laid, "")
  while state.focus != laid.drawn.connector(id).from { state.jump(1) }
  while state.focus != :connector(id) { state.focus_next_connector() }
  state
}

fn check_r_clears_warnings(before: Layout) {
  for id in misread_arrows(before).filter(id => could_be_against_own_line(before, id)) {
    var state = aimed_at(before, id)
    state.redo_lines()
    after = state.laid()
    has_gained = (after.lines.size, after.labels.size, -forked_pairs(after).size)
      > (before.lines.size, before.labels.size, -forked_pairs(before).size)
    expect has_gained or (after.labels.has(id) and not misread_arrows(after).has(id))
    check_placed_labels(before, after)
  }
}

test "r on its arrow clears a label's warning, if it has a place against its line" (seed: u32) {
  set_time_limit(120s)
  for laid in carelessly_labeled(seed) { check_r_clears_warnings(laid) }
}

// From a random diagram. The first arrow's label may be misread, and has no room beside the line
// that would be found afresh.
const no_room_on_new_line = """
  \{
    "boxes": [\{"x":36,"y":2}, \{"x":15,"y":7}, \{"x":17,"y":3}],
    "groups": [\{"boxes":[0,1]}],
    "connectors": [
      \{"from":0,"to":1,"line":[[35,3],[25,3],[25,6],[13,6],[13,8],[14,8]],"label_at":[25,7],
       "label":"xxxxxxxxxxxxxxxx\\nxxxxxxxxxxxxxxxx\\nxxxxxxxxxxxxxxxx\\nxxxxxxxxxxxxxxxx"},
      \{"from":2,"to":1,"line":[[24,4],[24,8],[22,8]]}
    ]
  }
  """

// From a random tangle. The second arrow's label may be misread, and still could be beside the line
// that would be found afresh.
const misread_on_new_line = """
  \{
    "boxes": [\{"x":5,"y":0}, \{"x":31,"y":17}, \{"x":27,"y":13}, \{"x":20,"y":15}, \{"x":30,"y":6}],
    "groups": [\{"boxes":[3,4]}, \{"boxes":[2]}],
    "connectors": [
      \{"from_group":1,"to":0,"heads":"zero","label":"xxxxxxxxxxxx","label_at":[24,0],
       "line":[[25,10],[25,1],[12,1]]},
      \{"from":4,"to":0,"label":"xxxxxxxxxx","line":[[29,7],[8,7],[8,3]],"label_at":[-4,8]},
      \{"from":2,"to":0,"heads":"two","line":[[29,16],[29,20],[10,20],[10,3]]},
      \{"from":1,"to":0,"heads":"zero","line":[[35,20],[35,24],[-5,24],[-5,1],[4,1]]},
      \{"from":1,"to":0,"line":[[36,20],[36,26],[8,26],[8,8],[9,8],[9,3]]}
    ]
  }
  """

test "r moves a label that may be misread along its old line, if a new line is no better" {
  before = document.decode(each(no_room_on_new_line, misread_on_new_line))
  expect misread_arrows(before) is [id] and could_be_against_own_line(before, id)
  check_r_clears_warnings(before)
}
