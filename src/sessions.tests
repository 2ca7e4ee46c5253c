// Long sessions of random keys, with every rule in NOTES.md checked after each edit. The checks go
// by cells and by the exported text, and not by the geometry that the editor uses.
import ./diagram { BoxId, ConnectorId }
import ./document
import ./geometry { Direction, Point }
import ./layout { Layout }
import ./picture
import ./problems { problems_in }
import ./random_edits { each_edit, each_edit_on }
import ./sketches { cells_of }

// The exported text, by position on the canvas.
fn exported_cells(laid: Layout, charset: picture.Charset) -> Map<Point, Char> {
  var cells = Map<Point, Char>()
  corner = (laid.extent() else return cells).corner()
  for y, row in picture.export(laid, charset).lines() {
    for x, char in row.char_list() {
      if char != ' ' { cells[corner.shifted(x, y)] = char }
    }
  }

  cells
}

table port_side(char: Char) -> Direction? {
  '┴'  => Direction.up
  '┬'  => Direction.down
  '┤'  => Direction.left
  '├'  => Direction.right
  else => none
}

table arrow_heading(char: Char) -> Direction? {
  '▲'  => Direction.up
  '▼'  => Direction.down
  '◄'  => Direction.left
  '►'  => Direction.right
  else => none
}

table heading_after(char: Char, heading: Direction) -> Direction? {
  '│' | _               => heading
  '─' | :left or :right => heading
  '╭' | :up             => Direction.right
  '╭' | :left           => Direction.down
  '╮' | :up             => Direction.left
  '╮' | :right          => Direction.down
  '╰' | :down           => Direction.right
  '╰' | :left           => Direction.up
  '╯' | :down           => Direction.left
  '╯' | :right          => Direction.up
  _   | _               => none
}

// Follows each line through the text from its junction to its arrowhead, as a reader would.
fn arrows_read_from(cells: Map<Point, Char>, laid: Layout) -> List<(BoxId, BoxId)> {
  cells.filter_map((start, char) => {
    var heading = try port_side(char), at = start.step(heading)
    while arrow_heading(cells[at]) is none {
      heading = heading_after(cells[at], heading) else panic("a line is broken")
      at = at.step(heading)
    }

    (only_box_at(laid, start), only_box_at(laid, at.step(try arrow_heading(cells[at]))))
  })
}

fn only_box_at(laid: Layout, at: Point) -> BoxId {
  found = laid.drawn.boxes.keys().filter(id => laid.drawn.box(id).rect.has(at))
  expect found.size == 1
  found[0]
}

test "every connection can be read from the text, or else is reported" (seed: u32) {
  set_time_limit(120s)
  each_edit(seed, (edit editor, _) => {
    laid = editor.state.laid()
    var shown = List<(BoxId, BoxId)>()
    for id, connector in laid.drawn.connectors {
      if problems_in(laid).has(:no_way_through(id)) {
        expect editor.screen().contains("! No way through")
      } else {
        shown.push((connector.from, connector.to))
      }
    }

    expect arrows_read_from(exported_cells(laid, :lines), laid).sorted() == shown.sorted()
  })
}

test "no line is in a box or a label, and plain text has + only on a box" (seed: u32) {
  set_time_limit(120s)
  each_edit(seed, (edit editor, _) => {
    laid = editor.state.laid()
    boxes = laid.drawn.boxes.map((_, box) => box.rect)
    solids = boxes + laid.labels.values() + laid.outlines.filter_map((_, outline) => outline.title)
    for _, line in laid.lines {
      expect not cells_of(line).any(at => solids.any(rect => rect.has(at)))
    }

    plain = exported_cells(laid, :plain)
    expect plain.keys() == exported_cells(laid, :lines).keys()
    expect plain.all(
      (at, char) => Int(char) < 128 and (char != '+' or boxes.any(rect => rect.has(at)))
    )
  })
}

test "the screen shows exactly the exported text, wherever it has scrolled to" (seed: u32) {
  set_time_limit(120s)
  each_edit_on((100, 40), seed, (edit editor, _) => {
    editor.press("t")
    cells = exported_cells(editor.state.laid(), editor.state.charset)
    for y, row in editor.screen().lines()[..37] {
      expected = List.filled_by(100, x => cells.get(editor.state.origin.shifted(x, y)) else ' ')
      expect row == expected.map(char => "{char}").join("").trim_end()
    }
  })
}

// Whether anything that moved between the two layouts could have made this line change.
fn had_reason_to_change(before: Layout, after: Layout, id: ConnectorId) -> Bool {
  connector = before.drawn.connector(id)
  if [connector.from, connector.to].any(
    box => before.drawn.box(box).rect != after.drawn.box(box).rect
  ) {
    return true
  }

  line = before.lines[id]
  area = line.bounds
    .union(before.drawn.box(connector.from).rect)
    .union(before.drawn.box(connector.to).rect)
  is_simpler = after.lines.get(id) is some(now) and now.complexity() < line.complexity()
  before.shapes().any(((item, was)) => {
    now = after.rect_of(item) else panic("a move deletes nothing")
    is_hit = cells_of(line).any(at => now.grown(1, 1).has(at))
      or (before.labels.get(id) is some(label) and label.overlaps(now))
    has_gained = was.grown(1, 1).overlaps(area) and (is_simpler or before.lacks_label(id))
    now != was and (is_hit or has_gained)
  })
}

test "a nudge changes only the lines that it gives a reason to" (seed: u32) {
  set_time_limit(120s)
  each_edit(seed, (edit editor, _) => {
    before = copy editor.state.laid()
    editor.press("\t" + ["H", "J", "K", "L"][before.lines.size % 4])
    after = editor.state.laid()
    expect after.drawn.connectors == before.drawn.connectors
    for id, line in before.lines {
      expect after.lines.get(id) == line or had_reason_to_change(before, after, id)
    }
  })
}

test "undo and redo bring back exactly what was there" (seed: u32) {
  set_time_limit(120s)
  each_edit(seed, (edit editor, before) => {
    after = copy editor.state.laid()
    if after == before { return }
    editor.press("u")
    expect editor.state.laid() == before
    editor.press("U")
    expect editor.state.laid() == after
  })
}

test "a saved diagram opens exactly as it was" (seed: u32) {
  set_time_limit(120s)
  each_edit(seed, (edit editor, _) => {
    saved = document.encode(editor.state.laid())
    opened = document.decode(saved)
    expect document.encode(opened) == saved
    expect picture.export(opened, :lines) == picture.export(editor.state.laid(), :lines)
  })
}
