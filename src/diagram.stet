// What the user has drawn, and the edits that change it. This module knows nothing about the
// screen.
part grouping, arranging

import ./geometry { Point, Rect, enclosing }
import ./label { Label }
import ./nesting { Nesting }

pub type BoxId = distinct Int
pub type ConnectorId = distinct Int
pub type GroupId = distinct Int

// Something that the user can point at.
pub type Item = box(BoxId) | connector(ConnectorId) | group(GroupId)

pub type LabeledBox { pub readonly rect: Rect, pub readonly label: Label }
  // A box has room inside its border, and all of its label fits there.
  claim @rect.top + 1 < @rect.bottom
  claim @label.fits(@rect.right - @rect.left - 1, @rect.bottom - @rect.top - 1)

// The width and height that a box needs for its border, its label and a space on each side of that.
pub fn snug_size(words: Label) -> (Int, Int) {
  (max(words.width, 3) + 4, max(words.height(), 1) + 2)
}

// Which ends of a connector have an arrowhead.
pub table Heads | at_start: Bool | at_end: Bool {
  one           | false          | true
  two           | true           | true
  zero          | false          | false
}

table next_heads(heads: Heads) -> Heads {
  :one  => :two
  :two  => :zero
  :zero => :one
}

pub data Connector { from: Item, to: Item, heads: Heads, is_dashed: Bool, label: Label = Label("") }

pub fn Connector.is_loop(self) -> Bool { @from == @to }
pub fn Connector.is_joined_to(self, item: Item) -> Bool { @from == item or @to == item }

// Later boxes are drawn over earlier ones.
pub type Diagram {
  pub readonly boxes: Map<BoxId, LabeledBox> = Map(),
  pub readonly connectors: Map<ConnectorId, Connector> = Map(),
  // The name of each group.
  pub readonly groups: Map<GroupId, Label> = Map(),
  pub readonly nesting: Nesting = Nesting.new(),
  next_id: Int = 0,
}
  // Both ends of a connector are there.
  claim every _, connector in @connectors {
    is_shape(connector.from, @boxes, @groups) and is_shape(connector.to, @boxes, @groups)
  }

  // No connector joins a group to something inside it.
  claim every _, connector in @connectors { @nesting.are_separate(connector.from, connector.to) }

  // No edit but `delete` drops a connection, unless it's joined to a group that goes. None joins it
  // to anything else, and only `swap_ends` turns it round.
  claim every id, _ in @connectors { Int(id) <= @next_id }
  claim every method except [delete, swap_ends] {
    every id, was in old @connectors {
      has_lost_group(was, @groups)
        or (@connectors.get(id) is some(now) and now.from == was.from and now.to == was.to)
    }
  }

  // No group is empty, and a group and its members are all there.
  claim every id, _ in @groups { @nesting.has_member(id) }
  claim every item, group in @nesting.parents {
    @groups.has(group) and is_shape(item, @boxes, @groups)
  }

  // A name goes in the top edge of its group's outline.
  claim every _, name in @groups { name.lines.size <= 1 }

spec fn is_shape(item: Item, boxes: Map<BoxId, LabeledBox>, groups: Map<GroupId, Label>) -> Bool {
  (item is :box(box) and boxes.has(box)) or (item is :group(group) and groups.has(group))
}

pub fn has_lost_group(connector: Connector, groups: Map<GroupId, Label>) -> Bool {
  (connector.from is :group(from) and not groups.has(from))
    or (connector.to is :group(to) and not groups.has(to))
}

pub fn Diagram.new() -> Diagram { Diagram {} }

fn Diagram.take_id(edit self) -> Int {
  @next_id += 1
  @next_id
}

pub fn Diagram.box(self, id: BoxId) -> read LabeledBox {
  @boxes.get(id) else panic("the id of a box that was deleted is still in use")
}

pub fn Diagram.add_box(edit self, corner: Point, words: Label) -> BoxId {
  id = BoxId(@take_id())
  (width, height) = snug_size(words)
  @boxes[id] = LabeledBox { rect: Rect.at(corner, width, height), label: words }
  id
}

pub fn Diagram.connector(self, id: ConnectorId) -> read Connector {
  @connectors.get(id) else panic("the id of a connector that was deleted is still in use")
}

pub fn Diagram.connect(
  edit self,
  from: Item,
  to: Item,
  heads: Heads = :one,
  is_dashed: Bool = false,
) -> ConnectorId {
  require @has(from) and from is not :connector(_)
  require @has(to) and to is not :connector(_)
  claim @connectors.get(result) is some(added) and added.from == from and added.to == to

  if @nesting.are_nested(from, to) { panic("a group would be joined to something inside it") }
  id = ConnectorId(@take_id())
  @connectors[id] = Connector { from, to, heads, is_dashed }
  id
}

pub fn Diagram.step_heads(edit self, id: ConnectorId) {
  @connectors[id].heads = next_heads(@connectors[id].heads)
}

pub fn Diagram.toggle_dashes(edit self, id: ConnectorId) {
  @connectors[id].is_dashed = not @connectors[id].is_dashed
}

pub fn Diagram.swap_ends(edit self, id: ConnectorId) {
  claim every other, was in old @connectors {
    @connectors.get(other)
      == if other == id { Connector { ..was, from: was.to, to: was.from } } else { was }
  }

  edit connector = @connectors[id]
  swap(edit connector.from, edit connector.to)
}

pub fn Diagram.label_of(self, item: Item) -> Label {
  match item {
    :box(id) => @box(id).label
    :connector(id) => @connector(id).label
    :group(id) => @groups[id]
  }
}

pub fn Diagram.relabel(edit self, item: Item, words: Label) {
  require @has(item)

  match item {
    :box(id) => @boxes[id].relabel(words)
    :connector(id) => @connectors[id].label = words
    :group(id) => @groups[id] = words.on_one_line()
  }
}

// A box that was snug around its label stays snug. One that the user has stretched only grows.
fn LabeledBox.relabel(edit self, words: Label) {
  (old_width, old_height) = snug_size(@label)
  (new_width, new_height) = snug_size(words)
  width = if @rect.width() == old_width { new_width } else { max(@rect.width(), new_width) }
  height = if @rect.height() == old_height { new_height } else { max(@rect.height(), new_height) }
  @rect = Rect.at(@rect.corner(), width, height)
  @label = words
}

pub fn Diagram.has(self, item: Item) -> Bool {
  match item {
    :box(id) => @boxes.has(id)
    :connector(id) => @connectors.has(id)
    :group(id) => @groups.has(id)
  }
}

// The boxes that go with these items when they move or are deleted.
pub fn Diagram.boxes_in(self, items: [Item]) -> Set<BoxId> {
  chosen = Set.of(items)
  Set.of(@boxes.keys().filter(id => @goes_with(:box(id), chosen)))
}

pub fn Diagram.move(edit self, items: [Item], dx: Int, dy: Int) {
  for id in @boxes_in(items) {
    edit box = @boxes[id]
    box.rect = box.rect.shifted(dx, dy)
  }
}

// Moves the right and bottom edges, but never so far that the label doesn't fit.
pub fn Diagram.resize(edit self, items: [Item], dx: Int, dy: Int) {
  for item in items {
    :box(id) = item else continue
    edit box = @boxes[id]
    (min_width, min_height) = snug_size(box.label)
    width = max(box.rect.width() + dx, min_width)
    height = max(box.rect.height() + dy, min_height)
    box.rect = Rect.at(box.rect.corner(), width, height)
  }
}

// A group goes with all that's in it, and a box or a group with its connectors.
pub fn Diagram.delete(edit self, items: [Item]) {
  // A connector goes only if it's one of the items, or if one of its ends goes.
  claim every id, was in old @connectors {
    if not items.has(:connector(id)) and @has(was.from) and @has(was.to) {
      @connectors.get(id) == was
    }
  }

  doomed = @boxes_in(items)
  @connectors.retain((id, connector) => {
    not items.has(:connector(id))
      and not (connector.from is :box(from) and doomed.has(from))
      and not (connector.to is :box(to) and doomed.has(to))
  })

  @boxes.retain((id, _) => not doomed.has(id))
  prove every _, connector in @connectors {
    is_shape(connector.from, @boxes, @groups) and is_shape(connector.to, @boxes, @groups)
  }

  tidy_groups(@boxes, edit @groups, edit @nesting, edit @connectors)
}
