// The words on a box, a connector or a group, measured in terminal columns.
import unicode

// Every character of `lines` takes up room on a terminal. `width` is that of the widest line.
pub type Label { pub readonly lines: List<Text>, pub readonly width: Size }
  claim every line in @lines { unicode.display_width(line) <= @width }

// Whether all of the label can be shown in this much room, with a space on each side.
pub spec fn Label.fits(self, columns: Int, rows: Int) -> Bool {
  @width + 2 <= columns and @lines.size <= rows
}

// Leaves out the blanks around each line and around the whole, and whatever a terminal can't show.
pub fn Label.new(typed: Str) -> Label {
  tidied = typed.split('\n').map(line => tidy_line(line)).join("\n")
  lines = tidied.trim().lines().map(line => Text(line))
  Label { lines, width: lines.map(line => columns_of(line)).max() else 0 }
}

pub fn Label.blank() -> Label { Label { lines: [], width: 0 } }

// The same words, with a space in place of each line break.
pub fn Label.on_one_line(self) -> Label {
  claim result.lines.size <= 1

  line = tidy_line(@lines.join(" "))
  Label { lines: if line.is_empty() { [] } else { [line] }, width: columns_of(line) }
}

fn tidy_line(line: Str) -> Text {
  var safe = ""
  for char in line.chars {
    if char == '\t' {
      safe.push(' ')
    } else if not char.is_unsafe_to_print() {
      safe.push_char(char)
    }
  }

  // A mark with nothing to sit on would attach itself to the cell next to the label.
  var visible = ""
  for glyph in unicode.graphemes(safe) {
    var has_base = false
    for char in glyph.chars {
      takes_room = unicode.char_width(char) > 0
      if takes_room { has_base = char != ' ' }
      if takes_room or has_base { visible.push_char(char) }
    }
  }

  visible.trim()
}

pub fn columns_of(text: Str) -> Size { unicode.display_width(text) }

pub fn Label.height(self) -> Size { @lines.size }
pub fn Label.is_empty(self) -> Bool { @lines.is_empty() }
pub fn Label.text(self) -> Text { @lines.join("\n") }

expect Label("\n one \r\n\ntwo\tthree\n\n").lines == ["one", "", "two three"]
expect Label("a\x1b[1mb\u{202e}").lines == ["a[1mb"]
expect Label(" \u{200b} ").is_empty() and Label(" \u{200d}").is_empty()

expect Label("one\ntwo").on_one_line() == Label("one two")
  and Label("").on_one_line() == Label.blank()

expect Label("\u{600}١٢ \u{6dd}7").lines == ["١٢ 7"]
expect Label("") == Label.blank()
expect Label("日本\ne\u{301}").width == 4
