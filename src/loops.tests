// Arrows that return to the box that they left.
import random
import ./cells { heads_of, turns_of }
import ./crowds { add_random_groups, tangles }
import ./diagram { Heads }
import ./driver { Driver, editing, lettered }
import ./label { Label }
import ./layout { Layout }
import ./problems { problems_in }
import ./reading { check_readable }
import ./routing/router { reroute }
import ./sketches { laid_by_hand, line_through, nth_connector, sketch }
import ./written_files {
  WrittenArrow, WrittenBox, WrittenFile, WrittenGroup, boxes_at, lettered_boxes,
}

fn with_retry() -> Driver {
  var editor = lettered([(0, 0)])
  editor.press("c\rretry\r")
  editor
}

fn check_loops(laid: Layout) {
  for id, line in laid.lines {
    if not laid.drawn.connector(id).is_loop() { continue }
    expect (line.start().x - line.end().x).abs() + (line.start().y - line.end().y).abs() > 1
    expect not heads_of(laid, id, line).any(at => turns_of(laid, id, line).has(at))
  }

  check_readable(laid)
}

test "c and Enter make a loop, which moves with its box" {
  var editor = with_retry()
  expect editor.canvas() == """
     ╭─╮ retry
     ▼ │
    ┌──┴──┐
    │  A  │
    └─────┘
    """
  before = copy editor.state.laid()
  editor.press("L")
  expect editor.state.laid().lines.values() == [before.lines.values()[0].shifted(1, 0)]
  expect editor.state.laid().labels.values() == [before.labels.values()[0].shifted(1, 0)]
  expect not editor.has_warning()
}

test "a second loop has its own label and heads, and leaves the first as it was" {
  var editor = with_retry()
  before = copy editor.state.laid()
  editor.press("c\rtick\rnnw")
  (laid, first) = (editor.state.laid(), nth_connector(before.drawn, 0))
  expect laid.drawn.connectors.map((_, connector) => connector.heads) == [:one, :two]
  expect laid.lines[first] == before.lines[first] and laid.labels[first] == before.labels[first]
  expect editor.canvas().contains("retry") and editor.canvas().contains("tick")
  expect not editor.has_warning()
  check_loops(laid)
}

test "v moves a loop's head to its other end" {
  var editor = with_retry()
  before = copy editor.state.laid()
  editor.press("nv")
  expect editor.state.laid().lines.values()[0].points == before.lines.values()[0].points.reversed()
  expect editor.state.laid().labels == before.labels
  editor.press("u")
  expect editor.state.laid() == before
}

test "a loop is found afresh if it would turn at its new head" {
  var editor = editing(laid_by_hand([(0, 0)], [(0, 0)], [[(5, -1), (8, -1), (8, 1), (7, 1)]]))
  editor.press("n" + each("v", "w"))
  expect not editor.has_warning()
  check_loops(editor.state.laid())
}

test "a loop is refused if its ends touch, or it turns at its head" {
  var laid = Layout(sketch([(0, 0)], [(0, 0)]))
  refused: List<List<(Int, Int)>> = [
    [(3, -1)],
    [(3, -1), (3, -2), (4, -2), (4, -1)],
    [(1, -1), (5, -1)],
  ]
  for cells in refused {
    expect not laid.lay_line(nth_connector(laid.drawn, 0), line_through(cells))
  }
}

test "a loop grows until its label fits, between two tall boxes" {
  walls = [-7, 7].map(x => WrittenBox { x, y: -6, height: 15 })
  arrow = WrittenArrow { from: 0, to: 0, label: "try once more" }
  laid = WrittenFile { boxes: boxes_at([(0, 0)]) + walls, connectors: [arrow] }.open()
  expect problems_in(laid).is_empty() and laid.lines.values()[0].bounds.height() == 6
}

test "a loop grows past its group's outline until its label fits, whatever its heads" {
  laid = WrittenFile {
    boxes: lettered_boxes([(0, 0)]),
    groups: [WrittenGroup { name: "Core", boxes: [0] }],
    connectors: [WrittenArrow { from: 0, to: 0, label: "retry", heads: each(Heads.all) }],
  }.open()

  expect problems_in(laid).is_empty() and laid.labels.size == 1
}

// Any line that suits a loop suits it with fewer heads too.
test "a loop's label never has less room for having fewer heads" (seed: u32) {
  set_time_limit(120s)
  var rng = random.new(seed)
  for _ in 0..20 {
    var drawn = sketch(List.filled_by(1 + rng.below(6), _ => (rng.below(30), rng.below(12))), [])
    add_random_groups(edit drawn, edit rng)
    shapes = Layout(drawn).shapes()
    (shape, _) = shapes[rng.below(shapes.size)]
    words = Label(("X".repeat(1 + rng.below(16)) + "\n").repeat(1 + rng.below(3)))
    shown = [Heads.two, :one, :zero].map(heads => {
      var looped = copy drawn
      looped.relabel(:connector(looped.connect(shape, shape, heads)), words)
      reroute(Layout(drawn), looped).labels.size
    })

    expect shown.is_sorted()
  }
}

test "in open space, three loops of one box have room for any labels" (seed: u32) {
  var rng = random.new(seed), editor = lettered([(0, 0)])
  label = ("X".repeat(1 + rng.below(30)) + "\n").repeat(1 + rng.below(9))
  for count in 1..=3 {
    editor.press("c\r{label}\r\t" + "n".repeat(count) + "w".repeat(rng.below(3)))
    expect editor.state.laid().labels.size == count and not editor.has_warning()
  }

  check_loops(editor.state.laid())
}

test "loops keep to their rules in a crowd" (seed: u32) {
  for laid in tangles(seed, 3) { check_loops(laid) }
}
