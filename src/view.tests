import ./driver { Driver }

test "b draws a box at the cursor, and t shows it in plain characters" {
  var editor = Driver("b")
  expect editor.canvas() == """
    ┌─────┐
    │     │
    └─────┘
    """
  editor.press("t")
  expect editor.canvas() == """
    +-----+
    |     |
    +-----+
    """
}

test "a later box covers an earlier one" {
  expect Driver("blllljb").canvas() == """
    ┌─────┐
    │   ┌─────┐
    └───│     │
        └─────┘
    """
}

test "the focus is on the box under the cursor" {
  expect Driver("blj").state.focus is not none
  expect Driver("bh").state.focus is none
}

test "the canvas scrolls to follow the cursor, in every direction" {
  (away, back) = each(("h", "l"), ("l", "h"), ("j", "k"), ("k", "j"))
  var editor = Driver("bf" + away.repeat(20))
  expect editor.canvas() == ""
  expect editor.frame.cursor is some((x, y)) and 0 <= x < 80 and 0 <= y < 28
  editor.press(back.repeat(21))
  expect editor.canvas() == Driver("b").canvas()
}

test "a tiny terminal doesn't stop the editor" {
  expect Driver("bjjll", (each(1..4), each(1..4))).state.drawn.boxes.size == 1
}
