// Which group each box or group is directly in. Nothing can put a group inside itself.
import ./diagram { BoxId, GroupId, Item }

pub type Nesting { pub readonly parents: Map<Item, GroupId> = Map() }
  // No group is inside itself, at any depth.
  claim has_no_cycle(@parents)

spec fn has_no_cycle(parents: Map<Item, GroupId>) -> Bool {
  every id: GroupId {
    every depth: Int { not is_within(parents, :group(id), id, depth) }
  }
}

// Whether `item` is in `group`, at most `depth` levels down.
spec fn is_within(parents: Map<Item, GroupId>, item: Item, group: GroupId, depth: Int) -> Bool {
  if depth <= 0 { return false }
  parent = parents.get(item) else return false
  parent == group or is_within(parents, :group(parent), group, depth - 1)
}

// Whether these groups include every group that's around one of them.
spec fn is_closed(parents: Map<Item, GroupId>, groups: [GroupId]) -> Bool {
  every id in groups {
    if parents.get(:group(id)) is some(parent) { groups.has(parent) }
  }
}

pub fn Nesting.new() -> Nesting { Nesting {} }

// The groups around an item, from the inside out.
pub fn Nesting.ancestors(self, item: Item) -> List<GroupId> {
  claim result.first() == @parents.get(item)
  claim every i, id in result { @parents.get(:group(id)) == result.get(i + 1) }

  var found = List<GroupId>(), inner = item
  while @parents.get(inner) is some(group) {
    invariant if found.last() is some(last) {
      inner == :group(last) and @parents.get(item) == found[0]
    } else {
      inner == item
    }

    invariant every i in 1..found.size { @parents.get(:group(found[i - 1])) == found[i] }

    found.push(group)
    inner = :group(group)
  }

  found
}

// Whether neither is a group that has the other inside it, at any depth.
pub spec fn Nesting.are_separate(self, a: Item, b: Item) -> Bool {
  @is_outside(a, b) and @is_outside(b, a)
}

spec fn Nesting.is_outside(self, item: Item, outer: Item) -> Bool {
  every depth: Int {
    not (outer is :group(id) and is_within(@parents, item, id, depth))
  }
}

pub fn Nesting.are_nested(self, a: Item, b: Item) -> Bool {
  claim result != @are_separate(a, b)

  @is_inside(a, b) or @is_inside(b, a)
}

fn Nesting.is_inside(self, item: Item, outer: Item) -> Bool {
  claim result != @is_outside(item, outer)

  :group(id) = outer else return false
  around = @ancestors(item)
  prove every depth: Int {
    is_within(@parents, item, id, depth) == is_listed_within(around, 0, id, depth)
  } by {
    ancestors_are_listed(@parents, item, around, 0, id, depth)
  }

  prove is_within(@parents, item, id, around.size) == around.has(id)
  around.has(id)
}

spec fn is_listed_within(groups: [GroupId], from: Int, group: GroupId, count: Int) -> Bool {
  any i, id in groups { from <= i < from + count and id == group }
}

// The groups around `item` are those of `around`, from position `from` on.
proof fn ancestors_are_listed(
  parents: Map<Item, GroupId>,
  item: Item,
  around: [GroupId],
  from: Int,
  group: GroupId,
  depth: Int,
) {
  require 0 <= from and parents.get(item) == around.get(from)
  require every i, id in around { parents.get(:group(id)) == around.get(i + 1) }
  claim is_within(parents, item, group, depth) == is_listed_within(around, from, group, depth)

  if depth > 0 and parents.get(item) is some(parent) {
    ancestors_are_listed(parents, :group(parent), around, from + 1, group, depth - 1)
  }
}

// Whether exactly `count` groups are around the item.
spec fn Nesting.has_depth(self, item: Item, count: Int) -> Bool {
  parent = @parents.get(item) else return count == 0
  count > 0 and @has_depth(:group(parent), count - 1)
}

fn Nesting.depth(self, item: Item) -> Size {
  claim @has_depth(item, result)

  var count: Size = 0, inner = item
  while @parents.get(inner) is some(group) {
    invariant every total: Size {
      if @has_depth(inner, total - count) { @has_depth(item, total) }
    }

    count += 1
    inner = :group(group)
  }

  count
}

proof fn depth_is_unique(tree: Nesting, item: Item, a: Int, b: Int) {
  require tree.has_depth(item, a) and tree.has_depth(item, b)
  claim a == b

  decreases max(a, 0)

  if tree.parents.get(item) is some(parent) { depth_is_unique(tree, :group(parent), a - 1, b - 1) }
}

// Puts these groups in an order where each comes before the group that it's in.
pub fn Nesting.inner_first(self, groups: [GroupId]) -> List<GroupId> {
  claim every id: GroupId { result.has(id) == groups.has(id) }
  claim every j in 0..result.size {
    every i in 0..=j { @parents.get(:group(result[j])) != result[i] }
  }

  var ranked = List<(GroupId, Size)>()
  for done, id in groups {
    invariant ranked.size == done and every i in 0..done { ranked[i].0 == groups[i] }

    ranked.push((id, @depth(:group(id))))
  }

  ranked.sort_by(entry => -entry.1)
  prove every j in 0..ranked.size {
    every i in 0..=j { @parents.get(:group(ranked[j].0)) != ranked[i].0 }
  } by {
    if @parents.get(:group(ranked[j].0)) == ranked[i].0 {
      depth_is_unique(self, :group(ranked[i].0), ranked[i].1, ranked[j].1 - 1)
    }
  }

  ranked.map(entry => entry.0)
}

// Puts the item directly in this group, or with none in no group. A caller has to rule out that the
// group is the item or is inside it.
pub fn Nesting.set_parent(edit self, item: Item, group: GroupId?) {
  claim every other: Item {
    @parents.get(other) == if other == item { group } else { (old @parents).get(other) }
  }

  spec was = @parents
  id = group else {
    _ = @parents.swap_remove(item)
    proof stays_without_cycle(was, @parents, [])
    return
  }

  around = [id] + @ancestors(:group(id))
  if item is :group(moved) and around.has(moved) { panic("a group would be inside itself") }
  @parents[item] = id
  proof stays_without_cycle(was, @parents, around)
}

pub spec fn Nesting.has_member(self, group: GroupId) -> Bool {
  any _, parent in @parents { parent == group }
}

// Forgets all but these boxes and the groups around them, and returns those groups.
pub fn Nesting.keep_only(edit self, boxes: Set<BoxId>) -> Set<GroupId> {
  claim every item, parent in @parents {
    (old @parents).get(item) == parent and result.has(parent) and is_among(item, boxes, result)
  }

  claim every id in result { @has_member(id) and (old self).has_member(id) }

  spec was = @parents
  occupied = @groups_around(boxes)
  @parents.retain((item, _) => is_among(item, boxes, occupied))
  proof stays_without_cycle(was, @parents, [])
  occupied
}

fn is_among(item: Item, boxes: Set<BoxId>, groups: Set<GroupId>) -> Bool {
  (item is :box(box) and boxes.has(box)) or (item is :group(group) and groups.has(group))
}

fn Nesting.groups_around(self, boxes: Set<BoxId>) -> Set<GroupId> {
  claim every item, parent in @parents {
    if is_among(item, boxes, result) { result.has(parent) }
  }

  claim every id in result {
    any item, parent in @parents { parent == id and is_among(item, boxes, result) }
  }

  var found = Set<GroupId>()
  for box in boxes {
    invariant every id in found {
      if @parents.get(:group(id)) is some(parent) { found.has(parent) }
    }

    invariant every id in boxes {
      if not _rest.has(id) and @parents.get(:box(id)) is some(parent) { found.has(parent) }
    }

    invariant every id in found {
      any item, parent in @parents { parent == id and is_among(item, boxes, found) }
    }

    around = @ancestors(:box(box))
    found.extend(around)
    prove every i, id in around {
      @parents.get(if i == 0 { Item.box(box) } else { Item.group(around[i - 1]) }) == id
    }

    prove every id in around {
      any item, parent in @parents { parent == id and is_among(item, boxes, found) }
    }
  }

  found
}

// Each link of `now` was there before, or else leads into `outer` from outside it.
spec fn links_only_into(
  was: Map<Item, GroupId>,
  now: Map<Item, GroupId>,
  outer: [GroupId],
) -> Bool {
  every item, parent in now {
    was.get(item) == parent or (outer.has(parent) and not (item is :group(id) and outer.has(id)))
  }
}

// A cycle would have to take a new link into `outer`, and no link leads back out.
proof fn stays_without_cycle(was: Map<Item, GroupId>, now: Map<Item, GroupId>, outer: [GroupId]) {
  require has_no_cycle(was) and is_closed(was, outer) and links_only_into(was, now, outer)
  claim has_no_cycle(now)

  prove every id: GroupId {
    every depth: Int { not is_within(now, :group(id), id, depth) }
  } by {
    path_is_old_or_enters(was, now, outer, id, id, depth)
  }
}

proof fn path_is_old_or_enters(
  was: Map<Item, GroupId>,
  now: Map<Item, GroupId>,
  outer: [GroupId],
  from: GroupId,
  to: GroupId,
  depth: Int,
) {
  require is_closed(was, outer) and links_only_into(was, now, outer)
  claim if is_within(now, :group(from), to, depth) {
    if outer.has(from) {
      outer.has(to) and is_within(was, :group(from), to, depth)
    } else {
      outer.has(to) or is_within(was, :group(from), to, depth)
    }
  }

  if depth > 0 and now.get(:group(from)) is some(parent) {
    path_is_old_or_enters(was, now, outer, parent, to, depth - 1)
  }
}
