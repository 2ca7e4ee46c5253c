// Reads exported text as a person would, knowing where the boxes and groups are but not the
// lines.
import unicode
import ./diagram { BoxId }
import ./geometry { Direction, Point, opposite }
import ./layout { Layout }
import ./picture { Charset }

// The characters that aren't blank, by the cell of a terminal that each starts in.
pub type Glyphs = Map<Point, Text>

pub fn glyphs_in(rows: [Str], corner: Point) -> Glyphs {
  var glyphs = Map<Point, Text>()
  for y, row in rows {
    var x = 0
    for glyph in unicode.graphemes(row) {
      if glyph != " " { glyphs[corner.shifted(x, y)] = glyph }
      x += unicode.display_width(glyph)
    }
  }

  glyphs
}

// The exported text, by position on the canvas.
pub fn exported_glyphs(laid: Layout, charset: Charset) -> Glyphs {
  corner = (laid.extent() else return Map()).corner()
  glyphs_in(picture.export(laid, charset).lines(), corner)
}

table arrow_heading(glyph: Str) -> Direction? {
  "▲" or "^" => Direction.up
  "▼" or "v" => Direction.down
  "◄" or "<" => Direction.left
  "►" or ">" => Direction.right
  else       => none
}

// In plain characters a crossing is always a hop, so a horizontal line can't pass a |.
table heading_after(glyph: Str, heading: Direction) -> Direction? {
  "│" or ")" | _               => heading
  "─" or "-" | :left or :right => heading
  "|"        | :up or :down    => heading
  "╭"        | :up             => Direction.right
  "╭"        | :left           => Direction.down
  "╮"        | :up             => Direction.left
  "╮"        | :right          => Direction.down
  "╰"        | :down           => Direction.right
  "╰"        | :left           => Direction.up
  "╯"        | :down           => Direction.left
  "╯"        | :right          => Direction.up
  _          | _               => none
}

table junction_glyph(side: Direction) -> Str {
  :up    => "┴"
  :down  => "┬"
  :left  => "┤"
  :right => "├"
}

// `junctions` has the side of its box that each one is on.
type Page { glyphs: Glyphs, junctions: Map<Point, Direction> = Map() }

fn Page.new(laid: Layout, charset: Charset) -> Page {
  var page = Page { glyphs: exported_glyphs(laid, charset) }
  for at, glyph in page.glyphs {
    if glyph != "+" and not Direction.all.any(side => glyph == junction_glyph(side)) { continue }
    front = laid.drawn.boxes.values().last_where(box => box.rect.has(at))?.rect
      else panic("there's a junction in open space")
    side = Direction.all.first_where(side => front.side_next_to(at.step(side)) == side)
    if side is some(found) {
      expect glyph == if charset is :plain { "+" } else { junction_glyph(found) }
      page.junctions[at] = found
    } else {
      expect glyph == "+" and (at.x == front.left or at.x == front.right)
    }
  }

  // The corners of a group look like bends.
  for _, outline in laid.outlines {
    for x in [outline.rect.left, outline.rect.right] {
      for y in [outline.rect.top, outline.rect.bottom] {
        _ = page.glyphs.swap_remove(Point { x, y })
      }
    }
  }

  page
}

// Whether the plain glyph here is joined to the cell on that side. A bend doesn't show which side
// it's open to, nor an arrowhead where it's fed from, but only one choice leaves no loose end.
fn Page.reaches(self, at: Point, side: Direction) -> Bool {
  if @junctions.has(at) { return @junctions[at] == side }
  match (@glyphs.get(at) else " ", side) {
    (")", _) | ("-", :right) | ("|", :up | :down) | (".", :down) | ("'", :up) => true
    ("." | "'", :right) => not @is_reached_from(at, :left)
    ("<" | "^" | "v", :right) =>
      not [Direction.left, :up, :down].any(from => @is_reached_from(at, from))
    else => false
  }
}

fn Page.is_reached_from(self, at: Point, side: Direction) -> Bool {
  @reaches(at.step(side), opposite(side))
}

// What's here, with a plain bend as the line-drawing one that it has to be.
fn Page.glyph_at(self, at: Point) -> Text {
  match @glyphs.get(at) else " " {
    "." => if @reaches(at, :right) { "╭" } else { "╮" }
    "'" => if @reaches(at, :right) { "╰" } else { "╯" }
    other => other
  }
}

// Follows each line through the text from its junction to its arrowhead.
pub fn arrows_read_from(laid: Layout, charset: Charset) -> List<(BoxId, BoxId)> {
  page = Page(laid, charset)
  page.junctions.map((start, side) => {
    var heading = side, at = start.step(side)
    loop {
      if arrow_heading(page.glyph_at(at)) is some(pointing) {
        return (only_box_at(laid, start), only_box_at(laid, at.step(pointing)))
      }

      heading = heading_after(page.glyph_at(at), heading) else panic("a line is broken")
      at = at.step(heading)
    }
  })
}

fn only_box_at(laid: Layout, at: Point) -> BoxId {
  found = laid.drawn.boxes.keys().filter(id => laid.drawn.box(id).rect.has(at))
  expect found.size == 1
  found[0]
}
