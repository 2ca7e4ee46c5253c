import ./sketches { nth_box, sketch }

fn three_boxes() -> (Diagram, Item, Item, Item) {
  drawn = sketch([(0, 0), (10, 0), (30, 0)], [(0, 2)])
  (drawn, :box(nth_box(drawn, 0)), :box(nth_box(drawn, 1)), :box(nth_box(drawn, 2)))
}

test "a group moves all that's in it once, at any depth" {
  (start, a, b, _) = three_boxes()
  var drawn = start
  inner = drawn.group([a])
  outer = drawn.group([:group(inner), b])
  drawn.move([:group(outer), :group(inner), a], 1, 2)
  expect drawn.boxes.map((_, box) => (box.rect.left, box.rect.top)) == [(1, 2), (11, 2), (30, 0)]
}

test "a new group stays inside the group that held its members" {
  (start, a, b, c) = three_boxes()
  var drawn = start
  outer = drawn.group([a, b, c])
  inner = drawn.group([a, b])
  expect drawn.ancestors(a) == [inner, outer] and drawn.ancestors(c) == [outer]
  expect drawn.outlines()[inner].rect == Rect { left: -3, top: -2, right: 19, bottom: 4 }
  expect drawn.outlines()[outer].rect == Rect { left: -6, top: -4, right: 39, bottom: 6 }
  drawn.ungroup(inner)
  expect drawn.ancestors(a) == [outer] and drawn.groups.keys() == [outer]
}

test "a group can't be put inside itself" {
  (start, a, b, _) = three_boxes()
  var drawn = start
  inner = drawn.group([a])
  outer = drawn.group([:group(inner), b])
  expect not drawn.regroup([:group(outer)], inner) and not drawn.regroup([:group(inner)], inner)
  expect drawn.regroup([b], inner) and drawn.ancestors(b) == [inner, outer]
}

test "a group goes with its last member, and takes its members when it's deleted" {
  (start, a, b, c) = three_boxes()
  var drawn = start
  _ = drawn.group([:group(drawn.group([b]))])
  drawn.delete([b])
  expect drawn.groups.is_empty() and drawn.parents.is_empty()
  drawn.delete([:group(drawn.group([a]))])
  expect not drawn.has(a) and drawn.has(c) and drawn.connectors.is_empty()
}
