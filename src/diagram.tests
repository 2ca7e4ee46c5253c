import ./sketches { nth_box, sketch }

fn three_boxes() -> (Diagram, Item, Item, Item) {
  drawn = sketch([(0, 0), (10, 0), (30, 0)], [(0, 2)])
  (drawn, :box(nth_box(drawn, 0)), :box(nth_box(drawn, 1)), :box(nth_box(drawn, 2)))
}

test "a group moves all that's in it once, at any depth" {
  (start, a, b, _) = three_boxes()
  var drawn = start
  inner = drawn.group([a])
  outer = drawn.group([:group(inner), b])
  drawn.move([:group(outer), :group(inner), a], 1, 2)
  expect drawn.boxes.map((_, box) => (box.rect.left, box.rect.top)) == [(1, 2), (11, 2), (30, 0)]
}

test "a new group stays inside the group that held its members" {
  (start, a, b, c) = three_boxes()
  var drawn = start
  outer = drawn.group([a, b, c])
  inner = drawn.group([a, b])
  expect drawn.ancestors(a) == [inner, outer] and drawn.ancestors(c) == [outer]
  expect drawn.outlines()[inner].rect == Rect { left: -3, top: -2, right: 19, bottom: 4 }
  expect drawn.outlines()[outer].rect == Rect { left: -6, top: -4, right: 39, bottom: 6 }
  drawn.ungroup(inner)
  expect drawn.ancestors(a) == [outer] and drawn.groups.keys() == [outer]
}

test "a group can't be put inside itself" {
  (start, a, b, _) = three_boxes()
  var drawn = start
  inner = drawn.group([a])
  outer = drawn.group([:group(inner), b])
  expect drawn.regroup([:group(outer)], inner) == :inside_itself
  expect drawn.regroup([:group(inner)], inner) == :inside_itself
  expect drawn.regroup([b], inner) == :done and drawn.ancestors(b) == [inner, outer]
}

test "a group goes with its last member, and takes its members when it's deleted" {
  (start, a, b, c) = three_boxes()
  var drawn = start
  _ = drawn.group([:group(drawn.group([b]))])
  drawn.delete([b])
  expect drawn.groups.is_empty() and drawn.nesting.parents.is_empty()
  drawn.delete([:group(drawn.group([a]))])
  expect not drawn.has(a) and drawn.has(c) and drawn.connectors.is_empty()
}

// The numbers choose among the boxes and groups that there are by then.
type Choices = List<u8> where 1 <= it.size <= 3

type GroupEdit =
  | group(Choices)
  | ungroup(u8)
  | regroup(Choices, into: u8)
  | delete(u8)
  | duplicate(Choices)

type GroupEdits = List<GroupEdit> where it.size <= 12

fn Diagram.chosen(self, choices: [u8]) -> List<Item> {
  shapes = @groups.map((id, _) => Item.group(id)) + @boxes.map((id, _) => Item.box(id))
  choices.map(n => shapes[n % shapes.size])
}

// With 0, it's no group.
fn Diagram.chosen_group(self, choice: u8) -> GroupId? {
  @groups.keys().get(choice % (@groups.size + 1) - 1)
}

fn Diagram.apply(edit self, change: GroupEdit) {
  before = copy self
  match change {
    :group(choices) => {
      items = @chosen(choices)
      id = @group(items)
      expect @boxes_in([:group(id)]) == before.boxes_in(items)
    }
    :ungroup(choice) => if @chosen_group(choice) is some(id) {
      @ungroup(id)
      for box in before.boxes.keys() {
        expect @ancestors(:box(box)) == before.ancestors(:box(box)).filter(group => group != id)
      }
    }
    :regroup(choices, into) => {
      (items, group) = (@chosen(choices), @chosen_group(into))
      is_into_itself = group is some(id)
        and ([id] + @ancestors(:group(id))).any(around => items.has(:group(around)))
      expect @regroup(items, group) == if is_into_itself { :inside_itself } else { :done }
      expect if is_into_itself {
        self == before
      } else {
        before.outermost(items).all(item => @parent_of(item) == group or not @has(item))
      }
    }
    :delete(choice) => {
      items = @chosen([choice])
      @delete(items)
      expect Set.of(@boxes.keys()) == Set.of(before.boxes.keys()).difference(before.boxes_in(items))
    }
    :duplicate(choices) => {
      clip = @excerpt(@chosen(choices))
      added = @paste(clip, Point { x: 5, y: 20 })
      expect @groups.size == before.groups.size + clip.groups.size
      expect @connectors.size == before.connectors.size + clip.connectors.size
      expect @boxes_in(added).size == clip.boxes.size == @boxes.size - before.boxes.size
    }
  }
}

test "after any edits of groups, each holds a box and is drawn around all that's in it" (
  changes: GroupEdits,
) {
  var drawn = sketch([(0, 0), (10, 0), (30, 0), (0, 9), (40, 20)], [(0, 2), (1, 2), (3, 4)])
  for change in changes {
    if drawn.boxes.is_empty() { return }
    drawn.apply(change)
    outlines = drawn.outlines()
    expect drawn.groups.all((id, _) => not drawn.boxes_in([:group(id)]).is_empty())
    for item, group in drawn.nesting.parents {
      rect = match item {
        :box(id) => drawn.box(id).rect
        :group(id) => outlines[id].rect
        :connector(_) => panic("a connector is in a group")
      }

      expect outlines[group].rect.union(rect.grown(3, 2)) == outlines[group].rect
    }
  }
}
