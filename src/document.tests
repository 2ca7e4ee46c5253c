// These tests are about the text of a file, so they spell it out.
import ./picture
import ./sketches { points_at }

const sample = """
  \{
    "boxes": [
      \{"x":0,"y":0,"width":9,"height":4,"label":"two\\nlines"},
      \{"x":30,"y":-1,"width":11,"height":3,"label":"日本"}
    ],
    "groups": [
      \{"name":"inner","boxes":[1],"groups":[]},
      \{"name":"outer","boxes":[],"groups":[0]}
    ],
    "connectors": [
      \{"from":0,"to":1,"label":"far","line":[[4,4],[4,9],[35,9],[35,2]],"label_at":[9,10]}
    ]
  }

  """

test "a file is read and written back as it was, even with a line that wouldn't be chosen now" {
  expect encode(decode(sample)) == sample
}

test "a file may leave out sizes and lines, and a line that breaks a rule is replaced" {
  line = each("", `,"line":[[7,1],[9,9]]`, `,"line":[[7,1],[23,1],[23,3]]`)
  laid =
    decode(`{"boxes":[{"x":0,"y":0},{"x":20,"y":0}],"connectors":[{"from":0,"to":1` + line + "}]}")
  expect laid.lines.values().map(found => found.points) == [points_at([(7, 1), (19, 1)])]
}

test "an arrow's heads are read, drawn and written back" {
  (heads, row) = each(("two", "|     |<---->|     |"), ("zero", "|     +------+     |"))
  arrow = `"from":0,"to":1,"heads":"` + heads + `"`
  laid = decode(`{"boxes":[{"x":0,"y":0},{"x":13,"y":0}],"connectors":[{` + arrow + "}]}")
  expect picture.export(laid, :plain).lines()[1] == row and encode(laid).contains(arrow)
}

test "a dashed arrow is read, drawn and written back" {
  arrow = `"from":0,"to":1,"dashed":true`
  laid = decode(`{"boxes":[{"x":0,"y":0},{"x":13,"y":0}],"connectors":[{` + arrow + "}]}")
  expect picture.export(laid, :plain).lines()[1] == "|     +- - ->|     |"
  expect encode(laid).contains(arrow)
}

test "what isn't a diagram is refused" {
  contents = each(
    "",
    "shopping list",
    `{}`,
    `{"boxes":[],"colors":[]}`,
    `{"boxes":[{"x":9223372036854775807,"y":0}]}`,
    `{"boxes":[{"x":2147483647,"y":0,"width":2147483647}]}`,
    `{"boxes":[{"x":0,"y":0}],"connectors":[{"from":0,"to":1}]}`,
    `{"boxes":[{"x":0,"y":0}],"groups":[{}]}`,
    `{"boxes":[{"x":0,"y":0}],"groups":[{"boxes":[0],"groups":[0]}]}`,
    `{"boxes":[{"x":0,"y":0}],"groups":[{"boxes":[0]},{"boxes":[0]}]}`,
  )
  expect decode(contents) fails Invalid { .. }
}

test "an arrow is refused unless each end is one box or group, and neither is inside the other" {
  start = `{"boxes":[{"x":0,"y":0},{"x":30,"y":0}],"groups":[{"boxes":[0]},{"groups":[0]}],`
  arrow = each(
    `{"from":0,"to_group":0}`,
    `{"from_group":1,"to":0}`,
    `{"from_group":0,"to_group":1}`,
    `{"from":1,"to_group":2}`,
    `{"from":1,"to":0,"to_group":0}`,
    `{"from":1}`,
  )
  expect decode(start + `"connectors":[` + arrow + "]}") fails Invalid { .. }
  expect decode(start + `"connectors":[{"from":1,"to_group":0}]}`).lines.size == 1
}

test "a damaged file is refused, or else opens and can be saved" (at: u16, byte: u8) {
  var damaged = copy sample.bytes
  damaged[at % damaged.size] = "0123456789-,[]".bytes[byte % 14]
  laid = decode(damaged) catch _ { return }
  expect encode(decode(encode(laid))) == encode(laid)
}
