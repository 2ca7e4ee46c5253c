// Turns a diagram into characters. The canvas and the exported text are both made here.
import unicode
import ./dashes { is_blank }
import ./diagram { ConnectorId, Item, LabeledBox, Outline }
import ./geometry { Direction, Point, Rect, opposite }
import ./label { Label, columns_of }
import ./layout { Layout }
import ./route { Route }

pub type Charset = lines | plain

// Lines never join each other, and nothing in open space looks as if they did. In plain characters,
// + is only ever on the border of a box or a group, and a line hops over another with ).
table Stroke        | lines: Str | plain: Str {
  blank             | " "        | " "
  horizontal        | "─"        | "-"
  vertical          | "│"        | "|"
  box_top_left      | "┌"        | "+"
  box_top_right     | "┐"        | "+"
  box_bottom_left   | "└"        | "+"
  box_bottom_right  | "┘"        | "+"
  group_horizontal  | "╌"        | "~"
  group_vertical    | "╎"        | ":"
  port_up           | "┴"        | "+"
  port_down         | "┬"        | "+"
  port_left         | "┤"        | "+"
  port_right        | "├"        | "+"
  bend_top_left     | "╭"        | "."
  bend_top_right    | "╮"        | "."
  bend_bottom_left  | "╰"        | "'"
  bend_bottom_right | "╯"        | "'"
  arrow_up          | "▲"        | "^"
  arrow_down        | "▼"        | "v"
  arrow_left        | "◄"        | "<"
  arrow_right       | "►"        | ">"
  crossing          | "│"        | ")"
}

// A wide character is in its first cell, and the other cells that it covers have no text.
pub data Cell { text: Text, owner: Item }

// The cells of `window` that have something in them.
pub type Picture { pub readonly cells: Map<Point, Cell> = Map(), window: Rect, charset: Charset }

// Things are painted from front to back, so a cell keeps the first thing that's painted on it.
pub fn Picture.new(laid: Layout, window: Rect, charset: Charset) -> Picture {
  var picture = Picture { window, charset }
  for id, line in laid.lines { picture.paint_line(laid, id, line) }
  for id, rect in laid.labels {
    picture.paint_label(laid.drawn.connector(id).label, rect, :connector(id))
  }

  for entry in laid.drawn.boxes.entry_list().reversed() {
    picture.paint_box(entry.value, :box(entry.key))
  }

  for id, outline in laid.outlines {
    picture.paint_outline(outline, laid.drawn.groups[id], :group(id))
  }

  picture
}

// The whole diagram, with no margin around it and no spaces at the ends of its lines.
pub fn export(laid: Layout, charset: Charset) -> Text {
  window = laid.extent() else return ""
  var text = "", next = window.corner()
  for entry in Picture.new(laid, window, charset).cells
      .entry_list()
      .sorted_by(entry => (entry.key.y, entry.key.x)) {
    if entry.value.text == " " { continue }
    at = entry.key
    if at.y > next.y {
      text.add("\n".repeat(at.y - next.y))
      next.x = window.left
    }

    text.add(" ".repeat(at.x - next.x))
    text.add(entry.value.text)
    next = at.shifted(1, 0)
  }

  text + "\n"
}

fn Picture.paint(edit self, at: Point, stroke: Stroke, owner: Item) {
  if @window.has(at) and not @cells.has(at) { @cells[at] = @cell(stroke, owner) }
}

fn Picture.cell(self, stroke: Stroke, owner: Item) -> Cell {
  match @charset {
    :lines => Cell { text: stroke.lines, owner }
    :plain => Cell { text: stroke.plain, owner }
  }
}

table port_stroke(side: Direction) -> Stroke {
  :up    => :port_up
  :down  => :port_down
  :left  => :port_left
  :right => :port_right
}

table arrow_stroke(heading: Direction) -> Stroke {
  :up    => :arrow_up
  :down  => :arrow_down
  :left  => :arrow_left
  :right => :arrow_right
}

// The line's heading as it comes into a cell, and as it leaves.
table line_stroke(arriving: Direction, leaving: Direction) -> Stroke {
  :up or :down    | :up or :down    => :vertical
  :left or :right | :left or :right => :horizontal
  :up             | :right          => :bend_top_left
  :left           | :down           => :bend_top_left
  :up             | :left           => :bend_top_right
  :right          | :down           => :bend_top_right
  :down           | :right          => :bend_bottom_left
  :left           | :up             => :bend_bottom_left
  :down           | :left           => :bend_bottom_right
  :right          | :up             => :bend_bottom_right
}

fn Picture.paint_line(edit self, laid: Layout, id: ConnectorId, line: Route) {
  if not line.bounds.grown(1, 1).overlaps(@window) { return }
  connector = laid.drawn.connector(id)
  (source, target) = laid.end_rects(id)
  exit_side = source.side_next_to(line.start()) else panic("a line is loose")
  entry_side = target.side_next_to(line.end()) else panic("a line is loose")
  @paint_end(id, line.start(), connector.from, exit_side, connector.heads.at_start)
  @paint_end(id, line.end(), connector.to, entry_side, connector.heads.at_end)

  var heading = exit_side
  for i in 1..line.points.size {
    (from, to) = (line.points[i - 1], line.points[i])
    next = from.direction_to(to) else panic("a line slants")
    @paint(from, line_stroke(heading, next), :connector(id))
    line.leg(i).intersection(@window).each_cell(at => {
      if is_blank(laid, id, at) {
        @paint(at, :blank, :connector(id))
      } else if at != from and at != to {
        @paint_straight(at, next, :connector(id))
      }
    })

    heading = next
  }

  @paint(line.end(), line_stroke(heading, opposite(entry_side)), :connector(id))
}

// An end is an arrowhead in the line's own cell, or else a junction on the border next to that.
fn Picture.paint_end(
  edit self,
  id: ConnectorId,
  at: Point,
  shape: Item,
  side: Direction,
  has_head: Bool,
) {
  if has_head {
    @paint(at, arrow_stroke(opposite(side)), :connector(id))
  } else {
    @paint(at.step(opposite(side)), port_stroke(side), shape)
  }
}

// Lines are painted first, so anything that's here already is another line, going across. The
// vertical one passes over.
fn Picture.paint_straight(edit self, at: Point, heading: Direction, owner: Item) {
  other = @cells.get(at) else return @paint(at, line_stroke(heading, heading), owner)
  @cells[at] = @cell(:crossing, if heading.is_horizontal() { other.owner } else { owner })
}

// Paints a label in the middle of `rect`.
fn Picture.paint_label(edit self, words: Label, rect: Rect, owner: Item) {
  if not rect.overlaps(@window) { return }
  top = rect.top + (rect.height() - words.height()) / 2
  for row, line in words.lines {
    var at = Point { x: rect.left + (rect.width() - columns_of(line)) / 2, y: top + row }
    for glyph in unicode.graphemes(line) {
      width = columns_of(glyph)
      @paint_glyph(glyph, Rect.at(at, width, 1), owner)
      at.x += width
    }
  }
}

// Half of a wide character can't be shown, so one that's partly hidden is left blank. Those cells
// still have an owner, since the cursor finds what it's on through a window of one cell.
fn Picture.paint_glyph(edit self, glyph: Str, place: Rect, owner: Item) {
  var is_hidden = place.intersection(@window) != place
  place.each_cell(at => if @cells.has(at) { is_hidden = true })
  if is_hidden { return place.each_cell(at => @paint(at, :blank, owner)) }
  place.each_cell(at => @cells[at] = Cell {
    text: if at.x == place.left { glyph } else { "" },
    owner,
  })
}

// Which edges of a box a cell is on.
table box_stroke(is_top: Bool, is_bottom: Bool, is_left: Bool, is_right: Bool) -> Stroke {
  true  | _     | true  | _     => :box_top_left
  true  | _     | _     | true  => :box_top_right
  _     | true  | true  | _     => :box_bottom_left
  _     | true  | _     | true  => :box_bottom_right
  false | false | false | false => :blank
  _     | _     | false | false => :horizontal
  _     | _     | _     | _     => :vertical
}

fn stroke_in(rect: Rect, at: Point) -> Stroke {
  box_stroke(at.y == rect.top, at.y == rect.bottom, at.x == rect.left, at.x == rect.right)
}

fn Picture.paint_box(edit self, box: LabeledBox, owner: Item) {
  @paint_label(box.label, box.rect, owner)
  box.rect.intersection(@window).each_cell(at => @paint(at, stroke_in(box.rect, at), owner))
}

table outline_stroke(stroke: Stroke) -> Stroke {
  :box_top_left     => :bend_top_left
  :box_top_right    => :bend_top_right
  :box_bottom_left  => :bend_bottom_left
  :box_bottom_right => :bend_bottom_right
  :horizontal       => :group_horizontal
  else              => :group_vertical
}

fn Picture.paint_outline(edit self, outline: Outline, name: Label, owner: Item) {
  if outline.title is some(title) {
    @paint_label(name, title, owner)
    title.intersection(@window).each_cell(at => @paint(at, :blank, owner))
  }

  for edge in outline.rect.edges() {
    edge.intersection(@window)
      .each_cell(at => @paint(at, outline_stroke(stroke_in(outline.rect, at)), owner))
  }
}
