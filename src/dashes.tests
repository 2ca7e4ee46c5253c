import ./document
import ./picture

// Opens a file with boxes at these top left corners. `rest` has its other sections.
fn opened(corners: [(Int, Int)], rest: Str) -> Layout {
  boxes = corners.map(((x, y)) => "\{\"x\":{x},\"y\":{y}}").join(",")
  document.decode("\{\"boxes\":[{boxes}],{rest}}")
}

test "a turn in a line's first cell isn't part of a stretch, and no row ends in a blank" {
  laid =
    opened([(0, 0), (4, 8)], `"connectors":[{"from":0,"to":1,"dashed":true,"line":[[7,1],[7,7]]}]`)
  expect picture.export(laid, :plain) == """
    +-----+
    |     +.
    +-----+|

           |

           |
           v
        +-----+
        |     |
        +-----+

    """
}

test "dashed lines are drawn where they cross and on each side, and the count goes on" {
  laid = opened(
    [(0, 6), (20, 6), (9, 0), (9, 13)],
    `"connectors":[{"from":0,"to":1,"dashed":true},{"from":2,"to":3,"dashed":true}]`,
  )
  expect picture.export(laid, :plain) == """
             +-----+
             |     |
             +--+--+
                |

                |
    +-----+     |       +-----+
    |     +- - -)- - -->|     |
    +-----+     |       +-----+
                |

                |
                v
             +-----+
             |     |
             +-----+

    """
}

test "a dashed line is drawn where it crosses an outline and on each side" {
  (x, row) = each((18, "|     +- - - ---->|     |  :"), (19, "|     +- - - - --->|     |  :"))
  laid = opened(
    [(0, 0), (x, 0)],
    `"groups":[{"boxes":[1]}],"connectors":[{"from":0,"to":1,"dashed":true}]`,
  )
  expect picture.export(laid, :plain).lines()[3] == row
}
