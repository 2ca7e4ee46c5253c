import ./driver { Driver }

test "b draws a box at the cursor, and t shows it in plain characters" {
  var editor = Driver("b\r")
  expect editor.canvas() == """
    ┌─────┐
    │     │
    └─────┘
    """
  editor.press("t")
  expect editor.canvas() == """
    +-----+
    |     |
    +-----+
    """
}

test "a later box covers an earlier one" {
  expect Driver("b\rlllljb\r").canvas() == """
    ┌─────┐
    │   ┌─────┐
    └───│     │
        └─────┘
    """
}

test "the focus is on the box under the cursor" {
  expect Driver("b\rlj").state.focus is not none
  expect Driver("b\rh").state.focus is none
}

test "the canvas scrolls to follow the cursor, in every direction" {
  (away, back) = each(("h", "l"), ("l", "h"), ("j", "k"), ("k", "j"))
  var editor = Driver("b\rf" + away.repeat(20))
  expect editor.canvas() == ""
  expect editor.frame.cursor is some((x, y)) and 0 <= x < 80 and 0 <= y < 28
  editor.press(back.repeat(21))
  expect editor.canvas() == Driver("b\r").canvas()
}

test "a tiny terminal doesn't stop the editor" {
  expect Driver("b\rjjll", (each(1..4), each(1..4))).state.drawn().boxes.size == 1
}

test "a box fits its label, which may have several lines and wide characters" {
  var editor = Driver("bquick build\n日本語\r")
  expect editor.canvas() == """
    ┌─────────────┐
    │ quick build │
    │   日本語    │
    └─────────────┘
    """
  editor.press("e" + "\x7f".repeat(10) + "\r")
  expect editor.canvas() == """
    ┌───────┐
    │ quick │
    └───────┘
    """
}

test "Esc leaves a label as it was" {
  expect Driver("bone\re more\x1b").canvas() == Driver("bone\r").canvas()
}

test "a wide character that's half hidden doesn't push the rest of its row along" {
  expect Driver("b日本語\rlllllb\r").canvas() == """
    ┌────┌─────┐
    │ 日 │     │
    └────└─────┘
    """
}

test "labeling nothing is explained" { expect Driver("e").screen().contains("Put the cursor on") }

test "a crossing has a gap or a hop, and only the border of a box has junctions" {
  var editor = Driver("")
  for (x, y, name) in [(2, 6, "W"), (26, 6, "E"), (14, 1, "N"), (14, 11, "S")] {
    editor.press_at(x, y, "b{name}\r")
  }

  editor.press("\tc\t\t\t\r\r\t\tc\t\r\r")
  expect editor.canvas() == """
                ┌─────┐
                │  N  │
                └──┬──┘
                   │
                   │
    ┌─────┐        │        ┌─────┐
    │  W  ├────────│───────►│  E  │
    └─────┘        │        └─────┘
                   │
                   ▼
                ┌─────┐
                │  S  │
                └─────┘
    """
  editor.press("t")
  expect editor.canvas().contains("|  W  +--------)------->|  E  |")
}

test "the editor says when there's no way through, until there is one" {
  var editor = Driver("bA\rfjjjfbB\rc\t\r\r")
  editor.press_at(2, 1, "b\r")
  expect editor.screen().contains(`No way through for the arrow from "B" to "A".`)
  editor.press("fL")
  expect not editor.has_warning() and editor.canvas().contains("▲")
}

test "the editor says when one box hides part of another" {
  expect Driver("bA\rlbB\r").screen().contains(`overlap between "B" and "A"`)
}

test "an arrow's label goes above its line, or to the right" {
  var editor = Driver("bA\rflllfbB\r\tc\t\rasks\r")
  editor.press_at(2, 8, "bC\rc\t\rtells\r")
  expect editor.canvas() == """
    ┌─────┐       asks      ┌─────┐
    │  A  ├────────────────►│  B  │
    └─────┘                 └─────┘
       ▲
       │ tells
       │
       │
    ┌──┴──┐
    │  C  │
    └─────┘
    """
}

test "a line loops out if its label doesn't fit between the boxes" {
  expect Driver("jjjbA\rllllllllllbB\r\tc\t\rsends mail\r").canvas() == """
        sends mail
       ╭─────────╮
       │         ▼
    ┌──┴──┐   ┌─────┐
    │  A  │   │  B  │
    └─────┘   └─────┘
    """
}

test "a label hangs past the end of a short line if that's the only room" {
  editor = Driver("bA\rlllllllllljbB\r \t g\r\tc\t\rsends mail\r")
  expect editor.canvas() == """
    ╭╌╌╌╌╌╌╌╌╌╌╌╌╌╌╌╌╌╌╌╌╌╮
    ╎                     ╎
    ╎  ┌─────┐ sends mail ╎
    ╎  │  A  ├─╮ ┌─────┐  ╎
    ╎  └─────┘ ╰►│  B  │  ╎
    ╎            └─────┘  ╎
    ╎                     ╎
    ╰╌╌╌╌╌╌╌╌╌╌╌╌╌╌╌╌╌╌╌╌╌╯
    """
}

test "groups nest, and a line crosses their outlines but not their names" {
  var editor = Driver("jjjjjllllllbA\rg" + "inner part\r" + "gall\r")
  editor.press_at(36, 6, "bB\rc\t\t\t\r\r")
  expect editor.canvas() == """
    ╭╌ all ╌╌╌╌╌╌╌╌╌╌╌╌╌╌╮
    ╎                    ╎
    ╎  ╭╌ inner part ╌╮  ╎
    ╎  ╎              ╎  ╎
    ╎  ╎  ┌─────┐     ╎  ╎            ┌─────┐
    ╎  ╎  │  A  │◄────────────────────┤  B  │
    ╎  ╎  └─────┘     ╎  ╎            └─────┘
    ╎  ╎              ╎  ╎
    ╎  ╰╌╌╌╌╌╌╌╌╌╌╌╌╌╌╯  ╎
    ╎                    ╎
    ╰╌╌╌╌╌╌╌╌╌╌╌╌╌╌╌╌╌╌╌╌╯
    """
  expect not editor.has_warning()
}

test "the editor says when a box is inside the outline of a group that it isn't in" {
  var editor = Driver("bA\rgteam\r")
  editor.press_at(14, 1, "bB\rHHH")
  expect editor.screen().contains(`overlap between "B" and the group "team"`)
}

test "a box that's nudged stays wholly in view" {
  wide = "ba label that is quite wide\r"
  expect Driver(wide + "f" + each("H", "J", "K", "L").repeat(12)).canvas() == Driver(wide).canvas()
}

test "? shows all of the help on a small terminal, and the next key only closes it" {
  var editor = Driver("bA\r?", (80, 24))
  for line in keys.help.lines() { expect editor.screen().contains(line) }
  editor.press("d")
  expect editor.canvas().contains("│  A  │")
}

// Marks, joiners, halves of flags and other characters that change how their neighbors are drawn.
const odd_characters = "a \n日\u{301}\u{200d}\u{fe0f}❤👍🏽🇳\u{600}\u{d4e}क\u{94d}\u{903}\u{1112}\u{1161}\u{ad}\u{a0}\u{3000}".char_list()

type Typing = List<u8> where it.size <= 12

test "whatever a label has in it, its box is square on the screen and in the text" (
  typing: Typing,
) {
  var editor = Driver("b")
  editor.state.draft = typing.map(n => "{odd_characters[n % odd_characters.size]}").join("")
  editor.press("\r")
  box = editor.state.drawn().boxes.values()[0]
  text = picture.export(editor.state.laid(), :lines)
  expect text.lines().all(row => unicode.display_width(row) == box.rect.width())
  expect box.label.lines.all(line => text.contains(" {line} "))
  expect editor.canvas() + "\n" == text
}

test "whatever an arrow's label has in it, it's shown with no warning" (typing: Typing) {
  var editor = Driver("bA\rflllfbB\r\tc\t\r")
  editor.state.draft = typing.map(n => "{odd_characters[n % odd_characters.size]}").join("")
  editor.press("\r")
  words = editor.state.drawn().connectors.values()[0].label
  expect words.is_empty() or (words.width > 0 and editor.state.laid().labels.size == 1)
  expect not editor.has_warning()
}

test "the cursor finds an arrow by its label, on either half of a wide character" {
  var editor = Driver("bA\rflllfbB\r\tc\t\r日本\r")
  (id, rect) = editor.state.laid().labels.into_list()[0]
  editor.press_at(rect.left + each(1..=4), rect.top, "")
  expect editor.state.focus == :connector(id)
}
