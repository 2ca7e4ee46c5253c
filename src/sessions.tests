// What has to be true after each edit in long sessions of random keys: of the text, the screen,
// undo, saving and the focus. The checks go by cells and by the exported text, and not by the
// geometry that the editor uses.
import unicode
import ./app { App }
import ./cells { cells_of, joint }
import ./diagram { Item }
import ./document
import ./geometry { Point, Rect }
import ./keys
import ./label { Label }
import ./layout { Layout }
import ./picture
import ./problems { problems_in }
import ./random_edits { each_edit, each_edit_on }
import ./reading { Glyphs, check_readable, exported_glyphs, glyphs_in }

test "every connection can be read from the text, or else is reported" (seed: u32) {
  set_time_limit(120s)
  each_edit(seed, (edit editor, _) => {
    laid = editor.state.laid()
    for id, _ in laid.drawn.connectors {
      expect problems_in(laid).has(:no_way_through(id)) != laid.lines.has(id)
      expect laid.lines.has(id) or editor.screen().contains("! No way through")
    }

    check_readable(laid)
  })
}

test "no line is in a box or a label, and plain text has + only on a box or at a line's end" (
  seed: u32,
) {
  set_time_limit(120s)
  each_edit(seed, (edit editor, _) => {
    laid = editor.state.laid()
    boxes = laid.drawn.boxes.map((_, box) => box.rect)
    solids = boxes + laid.labels.values() + laid.outlines.filter_map((_, outline) => outline.title)
    for _, line in laid.lines {
      expect not cells_of(line).any(at => solids.any(rect => rect.has(at)))
    }

    plain = exported_glyphs(laid, :plain)
    expect plain.keys() == exported_glyphs(laid, :lines).keys()
    typed = Set.of(labeled_places(laid).flat_map(place => glyphs_of(place.words)))
    expect plain.all((_, glyph) => glyph.is_ascii() or typed.has(glyph))
    joints = laid.lines.keys().flat_map(id => {
      (from, to) = laid.end_rects(id)
      [joint(from, laid.lines[id].start()), joint(to, laid.lines[id].end())]
    })

    expect plain.all(
      (at, glyph) => glyph != "+" or boxes.any(rect => rect.has(at)) or joints.has(at)
    )
  })
}

test "plain text has a hop exactly where two lines cross" (seed: u32) {
  set_time_limit(120s)
  each_edit(seed, (edit editor, _) => {
    laid = editor.state.laid()
    var visits = Map<Point, Int>()
    for _, line in laid.lines {
      for at in cells_of(line) { visits.increment(at) }
    }

    hops = exported_glyphs(laid, :plain).filter((_, glyph) => glyph == ")").keys()
    expect Set.of(hops) == Set.of(visits.filter((_, count) => count > 1).keys())
  })
}

// A label, and the cells that it has to itself.
data Place { item: Item, words: Label, rect: Rect }

fn labeled_places(laid: Layout) -> List<Place> {
  boxes = laid.drawn.boxes.map((id, box) => Place {
    item: :box(id),
    words: box.label,
    rect: box.rect.grown(-1, -1),
  })

  arrows = laid.labels.map((id, rect) => Place {
    item: :connector(id),
    words: laid.drawn.connector(id).label,
    rect,
  })

  names = laid.outlines.filter_map((id, outline) => Place {
    item: :group(id),
    words: laid.drawn.groups[id],
    rect: try outline.title,
  })

  boxes + arrows + names
}

fn glyphs_of(words: Label) -> List<Text> {
  words.lines.flat_map(line => unicode.graphemes(line).map(glyph => Text(glyph)))
}

// What the text has in `rect`, without the blanks around it or around each of its lines.
fn words_in(glyphs: Glyphs, rect: Rect) -> Text {
  var rows = List<Text>()
  for y in rect.top..=rect.bottom {
    var row = "", x = rect.left
    while x <= rect.right {
      glyph = glyphs.get(Point { x, y }) else " "
      row.add(glyph)
      x += unicode.display_width(glyph)
    }

    expect x == rect.right + 1
    rows.push(row.trim())
  }

  rows.join("\n").trim()
}

// Whether another shape is drawn over part of this place, as only an overlap allows.
fn is_covered(laid: Layout, place: Place) -> Bool {
  laid.shapes().any(
    ((item, rect)) => item != place.item and match (place.item, item) {
      (:box(id), :box(other)) => other > id and rect.overlaps(place.rect)
      (:group(_), :box(_)) => rect.overlaps(place.rect)
      (:group(_), :group(_)) => rect.edges().any(edge => edge.overlaps(place.rect))
      else => false
    }
  )
}

test "every label is whole in the text, or else the editor warns" (seed: u32) {
  set_time_limit(120s)
  each_edit(seed, (edit editor, _) => {
    (laid, problems) = (editor.state.laid(), problems_in(editor.state.laid()))
    places = labeled_places(laid)
    for id, name in laid.drawn.groups {
      expect name.is_empty() or places.any(place => place.item == :group(id))
    }

    for id, connector in laid.drawn.connectors {
      is_reported = problems.has(:no_way_through(id)) or problems.has(:no_room_for_label(id))
      expect connector.label.is_empty() or is_reported != laid.labels.has(id)
    }

    for charset in picture.Charset.all {
      glyphs = exported_glyphs(laid, charset)
      for place in places {
        if is_covered(laid, place) {
          expect problems.any(problem => problem is :overlap(..)) and editor.has_warning()
        } else {
          expect words_in(glyphs, place.rect) == place.words.text()
        }
      }
    }
  })
}

test "the screen shows exactly the exported text, wherever it has scrolled to" (seed: u32) {
  set_time_limit(120s)
  size = [(100, 40), (23, 14)][seed % 2]
  each_edit_on(size, seed, (edit editor, _) => {
    editor.press("t")
    window = Rect.at(editor.state.origin, size.0, size.1 - 3)

    // Half of a wide character can't be shown.
    expected = exported_glyphs(editor.state.laid(), editor.state.charset).filter((at, glyph) => {
      window.has(at) and window.has(at.shifted(unicode.display_width(glyph) - 1, 0))
    })

    expect glyphs_in(editor.screen().lines()[..window.height()], window.corner()) == expected
  })
}

test "undo and redo bring back exactly what was there" (seed: u32) {
  set_time_limit(120s)
  each_edit(seed, (edit editor, before) => {
    after = copy editor.state.laid()
    if after == before { return }
    editor.press("u")
    expect editor.state.laid() == before
    editor.press("U")
    expect editor.state.laid() == after
  })
}

test "a saved diagram opens exactly as it was" (seed: u32) {
  set_time_limit(120s)
  each_edit(seed, (edit editor, _) => {
    saved = document.encode(editor.state.laid())
    opened = document.decode(saved)
    expect document.encode(opened) == saved
    expect picture.export(opened, :lines) == picture.export(editor.state.laid(), :lines)
  })
}

// The editor's state after these keys.
fn after_keys(take state: App, typed: Str) -> App {
  for key in typed.chars { _ = keys.handle(edit state, :key(:char(key), :plain)) }
  state
}

test "every key acts on the box that Tab chose, whatever covers it" (seed: u32) {
  set_time_limit(120s)
  each_edit(seed, (edit editor, _) => {
    editor.press("\t")
    state = editor.state
    some(:box(id)) = state.focus else return
    box = state.drawn().box(id).rect
    expect after_keys(state, "c").mode == :connecting(:box(id))
    expect after_keys(state, "e").mode == :typing(:label_for(:box(id)))
    expect after_keys(state, " ").marks == [:box(id)]
    expect after_keys(state, "L").drawn().box(id).rect == box.shifted(1, 0)
    expect after_keys(state, ">").drawn().box(id).rect.width() == box.width() + 1
    expect after_keys(state, "g").drawn().parent_of(:box(id)) != state.drawn().parent_of(:box(id))
    expect not after_keys(state, "d").drawn().boxes.has(id)

    // n goes round all of its arrows, and then starts again.
    arrows =
      state.drawn().connectors.filter((_, arrow) => [arrow.from, arrow.to].has(:box(id))).keys()
    for turn, arrow in arrows + arrows {
      touring = after_keys(state, "n".repeat(turn + 1))
      expect touring.focus == :connector(arrow)
        and after_keys(touring, "c").mode == :connecting(:box(id))
    }
  })
}
