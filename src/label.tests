// Text that's made of a few ordinary characters, and many that affect their neighbors.
fn odd_text(pieces: [u8]) -> Text {
  alphabet = "a \n\t\r\u{301}\u{200b}\u{200d}日👍\u{600}🏽\u{903}\u{d4e}".char_list()
  pieces.map(piece => "{alphabet[piece % alphabet.size]}").join("")
}

test "tidying a label again changes nothing" (pieces: List<u8>) {
  once = Label(odd_text(pieces))
  expect Label(once.text()) == once
  expect Label(once.on_one_line().text()) == once.on_one_line()
}

fn inked(text: Str) -> List<Char> {
  text.char_list().filter(char => char != ' ' and unicode.char_width(char) > 0)
}

test "a label keeps every character that takes up room" (pieces: List<u8>) {
  typed = odd_text(pieces)
  expect inked(Label(typed).text()) == inked(typed)
  expect inked(Label(typed).on_one_line().text()) == inked(typed)
}
