// Turns a diagram into characters.
import unicode
import ./diagram { Diagram, Item, LabeledBox }
import ./geometry { Point, Rect }
import ./label { Label, columns_of }

pub table Charset | title: Str {
  lines           | "line-drawing"
  plain           | "plain"
}

table Stroke       | lines: Str | plain: Str {
  blank            | " "        | " "
  horizontal       | "─"        | "-"
  vertical         | "│"        | "|"
  box_top_left     | "┌"        | "+"
  box_top_right    | "┐"        | "+"
  box_bottom_left  | "└"        | "+"
  box_bottom_right | "┘"        | "+"
}

// A wide character is in its first cell, and the other cells that it covers have no text.
pub data Cell { text: Text, owner: Item }

// The cells of `window` that have something in them.
pub type Picture { pub readonly cells: Map<Point, Cell> = Map(), window: Rect, charset: Charset }

// Things are painted from front to back, so a cell keeps the first thing that's painted on it.
pub fn Picture.new(drawn: Diagram, window: Rect, charset: Charset) -> Picture {
  var picture = Picture { window, charset }
  for entry in drawn.boxes.entry_list().reversed() {
    picture.paint_box(entry.value, :box(entry.key))
  }

  picture
}

fn Picture.paint(edit self, at: Point, stroke: Stroke, owner: Item) {
  if @window.has(at) and not @cells.has(at) {
    text = match @charset {
      :lines => stroke.lines
      :plain => stroke.plain
    }

    @cells[at] = Cell { text, owner }
  }
}

// Paints a label in the middle of `rect`.
fn Picture.paint_label(edit self, words: Label, rect: Rect, owner: Item) {
  if not rect.overlaps(@window) { return }
  top = rect.top + (rect.height() - words.height()) / 2
  for row, line in words.lines {
    var at = Point { x: rect.left + (rect.width() - columns_of(line)) / 2, y: top + row }
    for glyph in unicode.graphemes(line) {
      width = columns_of(glyph)
      @paint_glyph(glyph, Rect.at(at, width, 1), owner)
      at.x += width
    }
  }
}

// Half of a wide character can't be shown, so one that's partly hidden is left out.
fn Picture.paint_glyph(edit self, glyph: Str, place: Rect, owner: Item) {
  var is_hidden = place.intersection(@window) != place
  place.each_cell(at => if @cells.has(at) { is_hidden = true })
  if is_hidden { return }
  place.each_cell(at => @cells[at] = Cell {
    text: if at.x == place.left { glyph } else { "" },
    owner,
  })
}

// Which edges of a box a cell is on.
table box_stroke(is_top: Bool, is_bottom: Bool, is_left: Bool, is_right: Bool) -> Stroke {
  true  | _     | true  | _     => :box_top_left
  true  | _     | _     | true  => :box_top_right
  _     | true  | true  | _     => :box_bottom_left
  _     | true  | _     | true  => :box_bottom_right
  false | false | false | false => :blank
  _     | _     | false | false => :horizontal
  _     | _     | _     | _     => :vertical
}

fn Picture.paint_box(edit self, box: LabeledBox, owner: Item) {
  rect = box.rect
  @paint_label(box.label, rect, owner)
  rect.intersection(@window).each_cell(at => {
    stroke =
      box_stroke(at.y == rect.top, at.y == rect.bottom, at.x == rect.left, at.x == rect.right)
    @paint(at, stroke, owner)
  })
}
