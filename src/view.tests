import ./driver { Driver }

test "b draws a box at the cursor, and t shows it in plain characters" {
  var editor = Driver("b\r")
  expect editor.canvas() == """
    ┌─────┐
    │     │
    └─────┘
    """
  editor.press("t")
  expect editor.canvas() == """
    +-----+
    |     |
    +-----+
    """
}

test "a later box covers an earlier one" {
  expect Driver("b\rlllljb\r").canvas() == """
    ┌─────┐
    │   ┌─────┐
    └───│     │
        └─────┘
    """
}

test "the focus is on the box under the cursor" {
  expect Driver("b\rlj").state.focus is not none
  expect Driver("b\rh").state.focus is none
}

test "the canvas scrolls to follow the cursor, in every direction" {
  (away, back) = each(("h", "l"), ("l", "h"), ("j", "k"), ("k", "j"))
  var editor = Driver("b\rf" + away.repeat(20))
  expect editor.canvas() == ""
  expect editor.frame.cursor is some((x, y)) and 0 <= x < 80 and 0 <= y < 28
  editor.press(back.repeat(21))
  expect editor.canvas() == Driver("b\r").canvas()
}

test "a tiny terminal doesn't stop the editor" {
  expect Driver("b\rjjll", (each(1..4), each(1..4))).state.drawn().boxes.size == 1
}

test "a box fits its label, which may have several lines and wide characters" {
  var editor = Driver("bquick build\n日本語\r")
  expect editor.canvas() == """
    ┌─────────────┐
    │ quick build │
    │   日本語    │
    └─────────────┘
    """
  editor.press("e" + "\x7f".repeat(10) + "\r")
  expect editor.canvas() == """
    ┌───────┐
    │ quick │
    └───────┘
    """
}

test "Esc leaves a label as it was" {
  expect Driver("bone\re more\x1b").canvas() == Driver("bone\r").canvas()
}

test "a wide character that's half hidden doesn't push the rest of its row along" {
  expect Driver("b日本語\rlllllb\r").canvas() == """
    ┌────┌─────┐
    │ 日 │     │
    └────└─────┘
    """
}

test "labeling nothing is explained" { expect Driver("e").screen().contains("Put the cursor on") }
