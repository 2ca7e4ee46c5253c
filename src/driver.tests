// Runs the editor with no terminal, for the tests of every feature.
import extra/term_ui as ui
import extra/tui
import ./app { App }
import ./diagram { Diagram }
import ./document
import ./layout { Layout }
import ./picture
import ./view

pub type Driver { pub state: App, pub session: ui.Session, pub frame: tui.Frame }

// Starts an empty editor, and presses these keys.
pub fn Driver.new(keys: Str, size: (Int, Int) = (80, 30)) -> Driver {
  var driver = Driver {
    state: App.new(Layout(Diagram.new()), "test.json"),
    session: ui.Session.new(size),
    frame: tui.Frame.new(size),
  }

  driver.press(keys)
  driver
}

// An editor that has opened this layout from a file.
pub fn editing(laid: Layout) -> Driver {
  var editor = Driver("")
  editor.state = App.new(document.decode(document.encode(laid)), "")
  editor.press("")
  editor
}

// An editor with boxes at these top left corners, labeled from A on.
pub fn lettered(corners: [(Int, Int)]) -> Driver {
  var editor = Driver("")
  for n, (x, y) in corners { editor.press_at(x, y, "b{"ABCDEF".char_list()[n]}\r") }
  editor
}

// A is at 0,0 and B is to its right. The focus is on the arrow from A to B.
pub fn a_to_b(x: Int) -> Driver {
  var editor = lettered([(0, 0), (x, 0)])
  editor.press("\tc\t\r\rn")
  editor
}

// A row of the plain export.
pub fn Driver.row(self, n: Size) -> Text { picture.export(@state.laid(), :plain).lines()[n] }

pub fn Driver.has_warning(self) -> Bool { @screen().contains("! ") }

pub fn Driver.press(edit self, keys: Str) {
  @session.send_keys(keys, uses_alt: false)
  @frame =
    @session.render((edit provider) => with ui.View = edit provider { view.show(edit @state) })
}

// Walks the cursor to this cell, and then presses these keys.
pub fn Driver.press_at(edit self, x: Int, y: Int, keys: Str) {
  (dx, dy) = (x - @state.cursor.x, y - @state.cursor.y)
  across = if dx < 0 { "h" } else { "l" }
  down = if dy < 0 { "k" } else { "j" }
  @press(across.repeat(dx.abs()) + down.repeat(dy.abs()) + keys)
}

// Puts the cursor on this cell. It's much quicker than keys, since the view runs only once.
pub fn Driver.walk_to(edit self, x: Int, y: Int) {
  require not @state.takes_big_steps

  while @state.cursor.x != x {
    @state.move_cursor(if x < @state.cursor.x { :left } else { :right })
  }

  while @state.cursor.y != y {
    @state.move_cursor(if y < @state.cursor.y { :up } else { :down })
  }

  @press("")
}

pub fn Driver.screen(self) -> Text { @frame.text() }

// What's above the warning and the status line, without the blank rows and columns around it.
pub fn Driver.canvas(self) -> Text {
  rows = @frame.runs().map(runs => runs.map(run => run.text).join(""))
  drawn =
    rows[..rows.size - 2].filter(row => not row.starts_with("! ")).map(row => Text(row.trim_end()))
  indent = drawn.filter(row => not row.is_empty()).map(row => row.skip(0, " ")).min() else 0
  drawn.map(row => if row.is_empty() { row[..] } else { row[indent..] }).join("\n").trim_chars("\n")
}
