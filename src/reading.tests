// Reads exported text as a person would, knowing where the boxes and groups are but not the
// lines.
import unicode
import ./cells { is_on_border }
import ./diagram { Item }
import ./geometry { Direction, Point, Rect, opposite }
import ./layout { Layout }
import ./picture { Charset }

// The characters that aren't blank, by the cell of a terminal that each starts in.
pub type Glyphs = Map<Point, Text>

pub fn glyphs_in(rows: [Str], corner: Point) -> Glyphs {
  var glyphs = Map<Point, Text>()
  for y, row in rows {
    var x = 0
    for glyph in unicode.graphemes(row) {
      if glyph != " " { glyphs[corner.shifted(x, y)] = glyph }
      x += unicode.display_width(glyph)
    }
  }

  glyphs
}

// The exported text, by position on the canvas.
pub fn exported_glyphs(laid: Layout, charset: Charset) -> Glyphs {
  corner = (laid.extent() else return Map()).corner()
  glyphs_in(picture.export(laid, charset).lines(), corner)
}

table arrow_heading(glyph: Str) -> Direction? {
  "▲" or "^" => Direction.up
  "▼" or "v" => Direction.down
  "◄" or "<" => Direction.left
  "►" or ">" => Direction.right
  else       => none
}

type Sides = List<Direction>

// The sides that a glyph may be joined on. A plain bend doesn't show which side it's open to, nor
// an arrowhead where it's fed from. In plain characters a crossing is always a hop, so a horizontal
// line can't pass a |.
fn readings_of(glyph: Str) -> List<Sides> {
  if arrow_heading(glyph) is some(pointing) {
    return Direction.all.filter(side => side != pointing).map(side => List.filled(1, side))
  }

  match glyph {
    "│" => [[:up, :down], [:up, :down, :left, :right]]
    ")" => [[:up, :down, :left, :right]]
    "|" => [[:up, :down]]
    "─" | "-" => [[:left, :right]]
    "╭" => [[:down, :right]]
    "╮" => [[:down, :left]]
    "╰" => [[:up, :right]]
    "╯" => [[:up, :left]]
    "." => [[:down, :right], [:down, :left]]
    "'" => [[:up, :right], [:up, :left]]
    else => []
  }
}

table junction_glyph(side: Direction) -> Str {
  :up    => "┴"
  :down  => "┬"
  :left  => "┤"
  :right => "├"
}

// What one end of a line is joined to.
pub data End { item: Item, has_head: Bool }

// `readings` has the ways that each cell of a line, or each junction, could still be read.
type Page { readings: Map<Point, List<Sides>> = Map(), ends: Map<Point, End> = Map() }

fn Page.new(laid: Layout, charset: Charset) -> Page {
  var page = Page {}
  glyphs = exported_glyphs(laid, charset)
  for at, glyph in glyphs {
    front = laid.drawn.boxes.values().last_where(box => box.rect.has(at))?.rect
    if glyph == "+" or Direction.all.any(side => glyph == junction_glyph(side)) {
      rect = front else laid.rect_of(only_shape_at(laid, at)) else panic("a shape has no cells")
      if Direction.all.first_where(side => rect.side_next_to(at.step(side)) == side) is some(side) {
        expect glyph == if charset is :plain { "+" } else { junction_glyph(side) }
        page.readings[at] = [[side]]
        page.ends[at] = End { item: only_shape_at(laid, at), has_head: false }
      } else {
        expect glyph == "+" and is_corner(rect, at)
      }
    } else if front is none and not readings_of(glyph).is_empty() {
      // The corners of a group look like bends.
      if laid.outlines.any((_, outline) => is_corner(outline.rect, at)) { continue }
      page.readings[at] = readings_of(glyph)
      if arrow_heading(glyph) is some(pointing) {
        page.ends[at] = End { item: only_shape_at(laid, at.step(pointing)), has_head: true }

        // A loop never turns at a head, so it doesn't run along a side from one head to the next.
        page.readings[at].retain(sides => {
          var next = at.step(sides[0])
          while glyphs.get(next) == "│" { next = next.step(sides[0]) }
          glyphs.get(next) != glyph
            or only_shape_at(laid, next.step(pointing)) != only_shape_at(laid, at.step(pointing))
        })

        // An outline is unbroken at an arrowhead, unlike where a line crosses it.
        if page.ends[at].item is :group(_) { expect "╌╎~:".contains(glyphs[at.step(pointing)]) }
      }
    }
  }

  page.bridge_blanks(glyphs)
  page.rule_out_loose_ends()
  page
}

// A dashed line goes on over one blank, but only between two plain strokes that both point at it.
// After a bend, a head or a crossing, a blank is a loose end.
fn Page.bridge_blanks(edit self, glyphs: Glyphs) {
  for at, glyph in glyphs {
    sides: Sides = match glyph {
      "─" | "-" => [:left, :right]
      "│" | "|" => [:up, :down]
      else => continue
    }

    blank = at.step(sides[1])
    beyond = blank.step(sides[1])
    if glyphs.has(blank) or glyphs.get(beyond) != glyph { continue }
    if @readings.has(at) and @readings.has(beyond) {
      @readings.get_or_insert(blank, []).push(sides)
      for stroke in [at, beyond] { @readings[stroke] = [sides] }
    }
  }
}

fn is_corner(rect: Rect, at: Point) -> Bool {
  (at.x == rect.left or at.x == rect.right) and (at.y == rect.top or at.y == rect.bottom)
}

// Just one way to read the page has to be left.
fn Page.rule_out_loose_ends(edit self) {
  var pending = @readings.keys()
  while pending.pop() is some(at) {
    readings = @readings.get(at) else continue
    possible =
      readings.filter(sides => Direction.all.all(side => @agrees(at, side, sides.has(side))))
    if possible.size == readings.size { continue }
    @readings[at] = possible
    pending.extend(Direction.all.map(side => at.step(side)))
  }

  expect @readings.all((_, readings) => readings.size == 1)
}

// Whether the cell on that side can be read as joined to this one, or as not joined.
fn Page.agrees(self, at: Point, side: Direction, is_joined: Bool) -> Bool {
  readings = @readings.get(at.step(side)) else return not is_joined
  readings.any(sides => sides.has(opposite(side)) == is_joined)
}

// Follows each line through the text from each of its ends to the other, so each is here twice.
fn lines_read_from(laid: Layout, charset: Charset) -> List<(End, End)> {
  page = Page(laid, charset)
  page.ends.map((start, end) => {
    var heading = page.readings[start][0][0], at = start.step(heading)
    while not page.ends.has(at) {
      sides = page.readings[at][0]
      if not sides.has(heading) { heading = sides.filter(side => side != opposite(heading))[0] }
      at = at.step(heading)
    }

    (end, page.ends[at])
  })
}

// Checks that both exports show just the arrows that have lines.
pub fn check_readable(laid: Layout) {
  shown = laid.lines.keys().flat_map(id => {
    connector = laid.drawn.connector(id)
    from = End { item: connector.from, has_head: connector.heads is :two }
    to = End { item: connector.to, has_head: connector.heads is not :zero }
    [(from, to), (to, from)]
  })

  for charset in Charset.all {
    expect lines_read_from(laid, charset).group_by(ends => ends) == shown.group_by(ends => ends)
  }
}

// The one box that's here, or else the one outline, where it has no corner and no name.
fn only_shape_at(laid: Layout, at: Point) -> Item {
  boxes = laid.drawn.boxes.keys().filter(id => laid.drawn.box(id).rect.has(at))
  if boxes is [box] { return :box(box) }
  groups = laid.outlines.filter((_, outline) => is_on_border(at, outline.rect))
  expect boxes.is_empty() and groups.size == 1
  (id, outline) = groups.into_list()[0]
  expect not is_corner(outline.rect, at) and outline.title?.has(at) != true
  :group(id)
}
