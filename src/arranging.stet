// Lining things up, and copying them.
part of diagram

pub type Alignment = left | center | right | top | middle | bottom

// The move that lines `rect` up with `anchor`.
fn alignment_shift(rect: Rect, anchor: Rect, alignment: Alignment) -> (Int, Int) {
  match alignment {
    :left => (anchor.left - rect.left, 0)
    :center => (anchor.center().x - rect.center().x, 0)
    :right => (anchor.right - rect.right, 0)
    :top => (0, anchor.top - rect.top)
    :middle => (0, anchor.center().y - rect.center().y)
    :bottom => (0, anchor.bottom - rect.bottom)
  }
}

// Lines the boxes and groups up with the first of them, which stays where it is.
pub fn Diagram.align(edit self, items: [Item], alignment: Alignment) {
  outlines = @outlines()
  shapes = @outermost(items).map(item => match item {
    :box(id) => (item, @box(id).rect)
    :group(id) => (item, outlines[id].rect)
    :connector(_) => panic("a connector isn't a shape")
  })

  (_, anchor) = shapes.first() else return
  for (item, rect) in shapes {
    (dx, dy) = alignment_shift(rect, anchor, alignment)
    @move([item], dx, dy)
  }
}

// A diagram of just these items, all that's in them, and the connectors between those.
pub fn Diagram.excerpt(self, items: [Item]) -> Diagram {
  wanted = @boxes_in(items)
  chosen = Set.of(items)
  var part = copy self
  part.delete(@boxes.keys().filter(id => not wanted.has(id)).map(id => Item.box(id)))
  for id in part.groups.keys() {
    if not chosen.has(:group(id)) and not @is_inside_any(:group(id), chosen) { part.ungroup(id) }
  }

  part
}

// Adds a copy of `clip` with its top left at `corner`. Returns the new items that are in no group.
pub fn Diagram.paste(edit self, clip: Diagram, corner: Point) -> List<Item> {
  rects = clip.boxes.map((_, box) => box.rect) + clip.outlines().map((_, outline) => outline.rect)
  extent = enclosing(rects) else return []
  (dx, dy) = (corner.x - extent.left, corner.y - extent.top)
  new_boxes = Map.of(clip.boxes.keys(), id => (id, BoxId(@take_id())))
  new_groups = Map.of(clip.groups.keys(), id => (id, GroupId(@take_id())))
  var copies = Map<Item, Item>()
  for id, box in clip.boxes {
    @boxes[new_boxes[id]] = LabeledBox { ..box, rect: box.rect.shifted(dx, dy) }
    copies[:box(id)] = :box(new_boxes[id])
  }

  for id, name in clip.groups {
    invariant every _, each in @groups { each.lines.size <= 1 }
    invariant every _, group in @nesting.parents { @groups.has(group) }
    invariant every done, _ in clip.groups {
      _rest.has(done) or (new_groups.get(done) is some(added) and @groups.has(added))
    }

    @groups[new_groups[id]] = name
    copies[:group(id)] = :group(new_groups[id])
  }

  var ungrouped = List<Item>()
  for original, added in copies {
    invariant every _, group in @nesting.parents { @groups.has(group) }

    if clip.parent_of(original) is some(group) {
      @nesting.set_parent(added, new_groups[group])
    } else {
      ungrouped.push(added)
    }
  }

  tidy_groups(@boxes, edit @groups, edit @nesting, edit @connectors)
  for _, connector in clip.connectors {
    id = @connect(
      copies[connector.from],
      copies[connector.to],
      connector.heads,
      connector.is_dashed,
    )
    @connectors[id].label = connector.label
  }

  ungrouped
}
