// Named groups, which hold boxes and other groups.
part of diagram

// The groups around an item, from the inside out.
pub fn Diagram.ancestors(self, item: Item) -> List<GroupId> { @nesting.ancestors(item) }

// The group that a box or a group is directly in.
pub fn Diagram.parent_of(self, item: Item) -> GroupId? { @nesting.parents.get(item) }

fn Diagram.is_inside_any(self, item: Item, chosen: Set<Item>) -> Bool {
  @ancestors(item).any(group => chosen.has(:group(group)))
}

// Whether the item is one of these, or is inside one.
pub fn Diagram.goes_with(self, item: Item, chosen: Set<Item>) -> Bool {
  chosen.has(item) or @is_inside_any(item, chosen)
}

// The boxes and groups among `items` that aren't inside another of them.
pub fn Diagram.outermost(self, items: [Item]) -> List<Item> {
  chosen = Set.of(items)
  items.filter(item => item is not :connector(_) and not @is_inside_any(item, chosen))
}

// Gathers the items in a new group, inside the innermost group that holds them all already.
pub fn Diagram.group(edit self, items: [Item]) -> GroupId {
  members = @outermost(items)
  first = members.first() else panic("a group needs a member")
  around = @ancestors(first).filter(group => members.all(item => @ancestors(item).has(group)))
  id = GroupId(@take_id())
  @groups[id] = Label.blank()
  @nesting.set_parent(:group(id), around.first())
  for member in members { @nesting.set_parent(member, id) }
  tidy_groups(@boxes, edit @groups, edit @nesting, edit @connectors)
  id
}

// Removes the group, and leaves its members in the group around it.
pub fn Diagram.ungroup(edit self, id: GroupId) {
  around = @parent_of(:group(id))
  for member in @nesting.parents.keys() {
    if @nesting.parents.get(member) == id { @nesting.set_parent(member, around) }
  }

  tidy_groups(@boxes, edit @groups, edit @nesting, edit @connectors)
}

// With `joined_inside`, a connector would have joined a group to something inside it.
pub type Regrouping = done | inside_itself | joined_inside

// Puts the items directly in this group, or with none in no group. If that's refused, nothing
// changes.
pub fn Diagram.regroup(edit self, items: [Item], group: GroupId?) -> Regrouping {
  require not (group is some(id) and not @groups.has(id))
  claim result == :done or identical(self, old self)

  if group is some(id) and @goes_with(:group(id), Set.of(items)) { return :inside_itself }
  var tree = copy @nesting
  for member in @outermost(items) { tree.set_parent(member, group) }
  if @connectors.any((_, connector) => tree.are_nested(connector.from, connector.to)) {
    return :joined_inside
  }

  @nesting = tree
  tidy_groups(@boxes, edit @groups, edit @nesting, edit @connectors)
  :done
}

// This ends each edit that may have emptied a group, whose connectors go with it. It takes the
// parts of a diagram, since they don't make a valid one until it's done.
fn tidy_groups(
  boxes: Map<BoxId, LabeledBox>,
  edit groups: Map<GroupId, Label>,
  edit tree: Nesting,
  edit connectors: Map<ConnectorId, Connector>,
) {
  proved require every _, group in tree.parents { groups.has(group) }

  drop_empty_groups(boxes, edit groups, edit tree)
  drop_loose_connectors(groups, tree, edit connectors)
}

fn drop_empty_groups(
  boxes: Map<BoxId, LabeledBox>,
  edit groups: Map<GroupId, Label>,
  edit tree: Nesting,
) {
  proved require every _, group in tree.parents { groups.has(group) }
  claim every id, name in groups {
    identical((old groups).get(id), name) and tree.has_member(id)
  }

  claim every item, group in tree.parents { groups.has(group) and is_shape(item, boxes, groups) }

  occupied = tree.keep_only(Set.of(boxes.keys()))
  prove every id in occupied { groups.has(id) }
  groups.retain((id, _) => occupied.has(id))
}

fn drop_loose_connectors(
  groups: Map<GroupId, Label>,
  tree: Nesting,
  edit connectors: Map<ConnectorId, Connector>,
) {
  claim every id, was in old connectors {
    has_lost_group(was, groups) or identical(connectors.get(id), was)
  }

  claim every id, now in connectors {
    identical((old connectors).get(id), now)
      and not has_lost_group(now, groups)
      and tree.are_separate(now.from, now.to)
  }

  connectors.retain((_, connector) => not has_lost_group(connector, groups))
  if connectors.any((_, connector) => tree.are_nested(connector.from, connector.to)) {
    panic("a group would be joined to something inside it")
  }
}

// The border around a group. `title` is the part of its top edge that the name takes.
pub type Outline { pub readonly rect: Rect, pub readonly title: Rect? }
  claim @rect.left < @rect.right and @rect.top < @rect.bottom
  claim if @title is some(title) {
    title.top == title.bottom == @rect.top and @rect.left < title.left <= title.right < @rect.right
  }

pub spec fn Outline.has_room_for(self, name: Label) -> Bool {
  if @title is some(title) {
    name.fits(title.right - title.left + 1, 1)
  } else {
    name.lines.size == 0
  }
}

// Each group's outline follows its members, and leaves room for a line to pass inside it. Inner
// groups come first.
pub fn Diagram.outlines(self) -> Map<GroupId, Outline> {
  claim every id, name in @groups {
    result.get(id) is some(outline) and outline.has_room_for(name)
  }

  claim every id, _ in result { @groups.has(id) }
  claim every id, box in @boxes {
    if @parent_of(:box(id)) is some(group) { is_inside(box.rect, result, group) }
  }

  claim every id, inner in result {
    if @parent_of(:group(id)) is some(group) { is_inside(inner.rect, result, group) }
  }

  var contents = Map<GroupId, List<Rect>>(), found = Map<GroupId, Outline>()
  for id, box in @boxes {
    invariant all_have_cells(contents)
    invariant every done, member in @boxes {
      if not _rest.has(done) and @parent_of(:box(done)) is some(group) {
        is_listed(member.rect, contents, group)
      }
    }

    if @parent_of(:box(id)) is some(group) { contents.get_or_insert(group, []).push(box.rect) }
  }

  inner_first = @nesting.inner_first(@groups.keys())
  for done, id in inner_first {
    invariant all_have_cells(contents)
    invariant every group in inner_first[..done] { found.has(group) }
    invariant every group, outline in found {
      @groups.get(group) is some(name) and outline.has_room_for(name)
    }

    invariant every group, _ in found { inner_first[..done].has(group) }
    invariant every member, box in @boxes {
      if @parent_of(:box(member)) is some(group) { is_listed(box.rect, contents, group) }
    }

    invariant every member, inner in found {
      if @parent_of(:group(member)) is some(group) { is_listed(inner.rect, contents, group) }
    }

    invariant every group, rects in contents {
      if found.has(group) {
        every rect in rects { is_inside(rect, found, group) }
      }
    }

    prove if @parent_of(:group(id)) is some(group) { group != id and not found.has(group) }
    outline = outline_around(enclosing(contents[id]) else panic("a group is empty"), @groups[id])
    found[id] = outline
    if @parent_of(:group(id)) is some(group) {
      contents.get_or_insert(group, []).push(outline.rect)
    }
  }

  found
}

// Whether `rect` is within the group's outline, and doesn't touch it.
spec fn is_inside(rect: Rect, outlines: Map<GroupId, Outline>, group: GroupId) -> Bool {
  outlines.get(group) is some(outline) and outline.rect.surrounds(rect)
}

spec fn is_listed(rect: Rect, contents: Map<GroupId, List<Rect>>, group: GroupId) -> Bool {
  contents.get(group) is some(rects) and rects.has(rect)
}

spec fn all_have_cells(contents: Map<GroupId, List<Rect>>) -> Bool {
  every _, rects in contents {
    every rect in rects { rect.has_cells() }
  }
}

fn outline_around(members: Rect, name: Label) -> Outline {
  proved require members.has_cells() and name.lines.size <= 1
  claim result.has_room_for(name) and result.rect.surrounds(members)

  rect = members.grown(3, 2)
  if name.is_empty() { return Outline { rect, title: none } }
  title = Rect.at(rect.corner().shifted(2, 0), name.width + 2, 1)
  Outline { rect: rect.union(title.grown(2, 0)), title }
}
