// Short ways for the router's tests to make an edit and look at the result. Boxes and arrows are
// given by position.
import ../diagram { Diagram, Item }
import ../fork_model { forked_pairs }
import ../label { Label }
import ../layout { Layout }
import ../problems { problems_in }
import ../route { Route }
import ../sketches { nth_box, nth_connector, sketch }
import ./router { reroute }

pub fn routed(corners: [(Int, Int)], arrows: [(Int, Int)]) -> Layout {
  reroute(Layout(Diagram.new()), sketch(corners, arrows))
}

pub fn moved(before: Layout, boxes: [Int], dx: Int, dy: Int) -> Layout {
  var drawn = copy before.drawn
  drawn.move(boxes.map(n => Item.box(nth_box(drawn, n))), dx, dy)
  reroute(before, drawn)
}

pub fn labeled(before: Layout, n: Int, words: Str) -> Layout {
  var drawn = copy before.drawn
  drawn.relabel(:connector(nth_connector(drawn, n)), Label(words))
  reroute(before, drawn)
}

pub fn connected(before: Layout, from: Int, to: Int) -> Layout {
  var drawn = copy before.drawn
  _ = drawn.connect(:box(nth_box(drawn, from)), :box(nth_box(drawn, to)))
  reroute(before, drawn)
}

pub fn nth_line(laid: Layout, n: Int) -> Route? { laid.lines.get(nth_connector(laid.drawn, n)) }

pub fn is_flawless(laid: Layout) -> Bool {
  forked_pairs(laid).is_empty() and problems_in(laid).is_empty()
}
