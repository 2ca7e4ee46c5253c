// Reads exported text as a person would, knowing nothing of how it was drawn.
import unicode
import ./geometry { Point }
import ./layout { Layout }
import ./picture { Charset }

// The characters that aren't blank, by the cell of a terminal that each starts in.
pub type Glyphs = Map<Point, Text>

pub fn glyphs_in(rows: [Str], corner: Point) -> Glyphs {
  var glyphs = Map<Point, Text>()
  for y, row in rows {
    var x = 0
    for glyph in unicode.graphemes(row) {
      if glyph != " " { glyphs[corner.shifted(x, y)] = glyph }
      x += unicode.display_width(glyph)
    }
  }

  glyphs
}

// The exported text, by position on the canvas.
pub fn exported_glyphs(laid: Layout, charset: Charset) -> Glyphs {
  corner = (laid.extent() else return Map()).corner()
  glyphs_in(picture.export(laid, charset).lines(), corner)
}
