// A diagram together with the lines of its connectors. The router only proposes lines. This module
// decides whether each may be drawn, and nothing else can add one.
import ./diagram { Connector, ConnectorId, Diagram, GroupId, Heads, Item, Outline }
import ./geometry { Point, Rect, enclosing, opposite }
import ./label { Label }
import ./route { Route }

pub type Layout {
  pub readonly drawn: Diagram,
  pub readonly outlines: Map<GroupId, Outline>,
  // A connector that has no entry here has no way through.
  pub readonly lines: Map<ConnectorId, Route> = Map(),
  // Where the connectors' labels are. One that has no entry here has no room.
  pub readonly labels: Map<ConnectorId, Rect> = Map(),
}
  // The outlines are those of the diagram, and each has room for its group's name.
  claim identical(@outlines, @drawn.outlines())
  claim every id, name in @drawn.groups {
    @outlines.get(id) is some(outline) and outline.has_room_for(name)
  }

  // A label's place is just large enough for its words, and is beside its own line.
  claim every id, rect in @labels {
    @drawn.connectors.get(id) is some(connector) and is_sized_for(connector.label, rect)
  }
  claim every id, rect in @labels { @lines.get(id) is some(line) and line.passes_by(rect) }

  // No box, outline or other label is in that place.
  claim every _, rect in @labels { is_uncovered(@drawn, @outlines, rect) }
  claim every id, rect in @labels {
    every other_id, other in @labels { id == other_id or rect.is_apart_from(other) }
  }

  // No line runs through a box, the name of a group or a label.
  claim every _, line in @lines {
    every _, box in @drawn.boxes { line.avoids(box.rect) }
  }
  claim every _, line in @lines {
    every _, outline in @outlines {
      if outline.title is some(title) { line.avoids(title) }
    }
  }
  claim every _, line in @lines {
    every _, rect in @labels { line.avoids(rect) }
  }

  // Lines meet only by crossing.
  claim every id, line in @lines {
    every other_id, other in @lines { id == other_id or line.never_joins(other) }
  }

  // A line meets a group's outline only by crossing it.
  claim every _, line in @lines {
    every _, outline in @outlines { line.never_follows(outline.rect) }
  }

  // Each line leads from its connector's first box or group to its second.
  claim every id, line in @lines {
    @drawn.connectors.get(id) is some(connector)
      and ends_at(@drawn, @outlines, connector.from, line.points[0])
      and ends_at(@drawn, @outlines, connector.to, line.points[line.points.size - 1])
  }

  // A line stays outside the groups that it joins.
  claim every id, line in @lines {
    @drawn.connectors.get(id) is some(connector)
      and stays_outside(@outlines, connector.from, line)
      and stays_outside(@outlines, connector.to, line)
  }

  // Each line has room for its arrowheads.
  claim every id, line in @lines {
    @drawn.connectors.get(id) is some(connector) and has_room_for_heads(connector, line)
  }

  // A loop's ends are apart, and it never turns at an arrowhead.
  claim every id, line in @lines {
    @drawn.connectors.get(id) is some(connector)
      and is_proper_if_loop(@drawn, @outlines, connector, line)
  }

  // No four heads are in a square, where the text wouldn't show which are pairs.
  claim every id, line in @lines { mixes_no_heads(@drawn, @lines, id, line) }

pub spec fn mixes_no_heads(
  drawn: Diagram,
  lines: Map<ConnectorId, Route>,
  id: ConnectorId,
  line: Route,
) -> Bool {
  every other_id, other in lines {
    not (line.makes_square_with(other)
      and drawn.connectors.get(id) is some(a)
      and drawn.connectors.get(other_id) is some(b)
      and have_four_heads_apart(a, b))
  }
}

// Both have two heads, and they share no box or group.
spec fn have_four_heads_apart(a: Connector, b: Connector) -> Bool {
  a.heads == :two
    and b.heads == :two
    and a.from != b.from
    and a.from != b.to
    and a.to != b.from
    and a.to != b.to
}

spec fn is_proper_if_loop(
  drawn: Diagram,
  outlines: Map<GroupId, Outline>,
  connector: Connector,
  line: Route,
) -> Bool {
  connector.from != connector.to
    or (rect_in(drawn, outlines, connector.from) is some(rect)
      and is_proper_loop(rect, connector.heads, line))
}

spec fn is_proper_loop(rect: Rect, heads: Heads, line: Route) -> Bool {
  count = line.points.size
  (first, last) = (line.points[0], line.points[count - 1])
  count >= 2
    and max(first.x - last.x, last.x - first.x) + max(first.y - last.y, last.y - first.y) >= 2
    and (heads != :two or points_at_side(rect, line.points[1], first))
    and (heads == :zero or points_at_side(rect, line.points[count - 2], last))
}

// The stretch from `bend` to `end` is at a right angle to the side of `rect` that `end` is next to.
spec fn points_at_side(rect: Rect, bend: Point, end: Point) -> Bool {
  if end.y < rect.top or rect.bottom < end.y { bend.y != end.y } else { bend.y == end.y }
}

// The stretch that leads to `end` is horizontal exactly if that's to the left or right of `rect`.
pub fn runs_straight_at(rect: Rect, bend: Point, end: Point) -> Bool {
  (bend.y == end.y) == (rect.top <= end.y <= rect.bottom)
}

fn is_plain_loop(rect: Rect, heads: Heads, line: Route) -> Bool {
  claim result == is_proper_loop(rect, heads, line)

  line.start().steps_to(line.end()) >= 2
    and (not heads.at_start or runs_straight_at(rect, line.points[1], line.start()))
    and (not heads.at_end or runs_straight_at(rect, line.points[line.points.size - 2], line.end()))
}

spec fn stays_outside(outlines: Map<GroupId, Outline>, shape: Item, line: Route) -> Bool {
  if shape is :group(id) and outlines.get(id) is some(outline) {
    line.avoids(outline.rect)
  } else {
    true
  }
}

spec fn has_room_for_heads(connector: Connector, line: Route) -> Bool {
  connector.heads != :two or line.points.size >= 2
}

// Whether `cell` is directly above, below or beside the box or group, where no other box covers its
// border. On a group, no name or other outline does either.
spec fn ends_at(drawn: Diagram, outlines: Map<GroupId, Outline>, shape: Item, cell: Point) -> Bool {
  rect = rect_in(drawn, outlines, shape) else return false
  is_next_to_side = (rect.left < cell.x < rect.right
      and (cell.y == rect.top - 1 or cell.y == rect.bottom + 1))
    or (rect.top < cell.y < rect.bottom and (cell.x == rect.left - 1 or cell.x == rect.right + 1))
  joint = Point {
    x: max(rect.left, min(cell.x, rect.right)),
    y: max(rect.top, min(cell.y, rect.bottom)),
  }

  is_next_to_side
    and (every id, box in drawn.boxes { shape == :box(id) or not box.rect.has(joint) })
    and (if shape is :group(own) {
      every id, outline in outlines {
        (id == own or not outline.rect.has_on_border(joint))
          and not (outline.title is some(title) and title.has(joint))
      }
    })
}

// Whether the line joins its connector's boxes, with no box or group in its way. This says it by
// cells, and not by the tests that the code makes, so a test that's too strict can't pass for
// right.
pub spec fn is_unobstructed(
  drawn: Diagram,
  outlines: Map<GroupId, Outline>,
  id: ConnectorId,
  line: Route,
) -> Bool {
  drawn.connectors.get(id) is some(connector)
    and ends_at(drawn, outlines, connector.from, line.points[0])
    and ends_at(drawn, outlines, connector.to, line.points[line.points.size - 1])
    and stays_outside(outlines, connector.from, line)
    and stays_outside(outlines, connector.to, line)
    and has_room_for_heads(connector, line)
    and is_proper_if_loop(drawn, outlines, connector, line)
    and (every _, box in drawn.boxes { line.avoids(box.rect) })
    and (every _, outline in outlines { line.never_follows(outline.rect) })
    and (every _, outline in outlines {
      if outline.title is some(title) { line.avoids(title) }
    })
}

spec fn is_sized_for(words: Label, rect: Rect) -> Bool {
  rect.right - rect.left + 1 == words.width + 2
    and rect.bottom - rect.top + 1 == words.lines.size > 0
}

// Whether no box or outline has a cell in `rect`.
pub spec fn is_uncovered(drawn: Diagram, outlines: Map<GroupId, Outline>, rect: Rect) -> Bool {
  (every _, box in drawn.boxes { rect.is_apart_from(box.rect) })
    and (every _, outline in outlines {
      rect.is_apart_from(outline.rect) or outline.rect.surrounds(rect)
    })
}

// A layout with no lines yet.
pub fn Layout.new(take drawn: Diagram) -> Layout { Layout { outlines: drawn.outlines(), drawn } }

// Gives the connector this line, in place of any that it has, and takes down its label. Returns
// false and changes nothing if the line breaks a rule.
pub fn Layout.lay_line(edit self, id: ConnectorId, line: Route) -> Bool {
  claim identical(@drawn, old @drawn) and identical(@outlines, old @outlines)
  claim every other: ConnectorId {
    identical(
      @lines.get(other),
      if result and other == id { line } else { (old @lines).get(other) },
    )
  }

  claim every other: ConnectorId {
    @labels.get(other) == if result and other == id { none } else { (old @labels).get(other) }
  }

  claim if (old @labels).is_empty() { @labels.is_empty() }

  // It refuses a line only if it has to.
  claim result
    == (is_unobstructed(@drawn, @outlines, id, line)
      and (every other_id, rect in old @labels { other_id == id or line.avoids(rect) })
      and (every other_id, other in old @lines { other_id == id or line.never_joins(other) })
      and mixes_no_heads(@drawn, old @lines, id, line))

  if not @allows_line(id, line) { return false }
  @lines[id] = line
  _ = @labels.swap_remove(id)
  true
}

pub fn Layout.allows_line(self, id: ConnectorId, line: Route) -> Bool {
  is_clear(@drawn, @outlines, id, line)
    and @labels.all((other_id, rect) => other_id == id or not line.touches(rect))
    and @lines.all((other_id, other) => other_id == id or line.only_crosses(other))
    and not @would_mix_heads(id, line)
}

// Whether the line would be just two heads, directly above or below another such. If the four point
// at different things, nothing shows which are pairs, though that's no fork.
pub fn Layout.would_mix_heads(self, id: ConnectorId, line: Route) -> Bool {
  claim result != mixes_no_heads(@drawn, @lines, id, line)

  left = line.left_of_pair() else return false
  own = @drawn.connectors.get(id) else return false
  own.heads is :two and @lines.any((other_id, other_line) => {
    other = @drawn.connector(other_id)
    other_line.left_of_pair() is some(cell)
      and cell.x == left.x
      and (cell.y - left.y).abs() == 1
      and other.heads is :two
      and not other.is_joined_to(own.from)
      and not other.is_joined_to(own.to)
  })
}

pub fn Layout.lift_line(edit self, id: ConnectorId) {
  _ = @lines.swap_remove(id)
  _ = @labels.swap_remove(id)
}

// Dashes take no room, so this edit needs no router, and can't move a line or a label.
pub fn Layout.toggle_dashes(edit self, id: ConnectorId) {
  claim identical(@lines, old @lines) and identical(@labels, old @labels)

  @drawn.toggle_dashes(id)
}

fn is_clear(drawn: Diagram, outlines: Map<GroupId, Outline>, id: ConnectorId, line: Route) -> Bool {
  claim result == is_unobstructed(drawn, outlines, id, line)

  connector = drawn.connectors.get(id) else return false
  is_port(drawn, outlines, connector.from, line.start())
    and is_port(drawn, outlines, connector.to, line.end())
    and not enters_group(outlines, connector.from, line)
    and not enters_group(outlines, connector.to, line)
    and not (connector.heads is :two and line.points.size == 1)
    and (not connector.is_loop()
      or (rect_in(drawn, outlines, connector.from) is some(rect)
        and is_plain_loop(rect, connector.heads, line)))
    and drawn.boxes.all((_, box) => not line.touches(box.rect))
    and outlines.all((_, outline) => {
      line.only_crosses_border(outline.rect)
        and not (outline.title is some(title) and line.touches(title))
    })
}

fn enters_group(outlines: Map<GroupId, Outline>, shape: Item, line: Route) -> Bool {
  claim result != stays_outside(outlines, shape, line)

  shape is :group(id) and outlines.get(id) is some(outline) and line.touches(outline.rect)
}

// The cells that a connector's label takes, including a space on each side.
pub fn label_rect(words: Label, corner: Point) -> Rect {
  Rect.at(corner, words.width + 2, words.height())
}

// Whether the connector's label could be in this place.
pub spec fn Layout.has_room_at(self, id: ConnectorId, rect: Rect) -> Bool {
  @drawn.connectors.get(id) is some(connector)
    and is_sized_for(connector.label, rect)
    and @lines.get(id) is some(line)
    and line.passes_by(rect)
    and is_uncovered(@drawn, @outlines, rect)
    and (every other_id, other in @labels { other_id == id or rect.is_apart_from(other) })
    and (every _, other in @lines { other.avoids(rect) })
}

// Puts the connector's label here. Returns false and changes nothing unless the place is empty and
// next to the connector's line.
pub fn Layout.pin_label(edit self, id: ConnectorId, corner: Point) -> Bool {
  claim identical(@drawn, old @drawn)
    and identical(@outlines, old @outlines)
    and identical(@lines, old @lines)
  claim every other: ConnectorId {
    (result and other == id) or @labels.get(other) == (old @labels).get(other)
  }

  claim if result {
    @labels.get(id) is some(rect) and rect.left == corner.x and rect.top == corner.y
  }

  // It refuses a place only if it has to.
  claim every rect: Rect {
    if rect.left == corner.x and rect.top == corner.y and (old self).has_room_at(id, rect) {
      result and @labels.get(id) == rect
    }
  }

  connector = @drawn.connectors.get(id) else return false
  line = @lines.get(id) else return false
  rect = label_rect(connector.label, corner)
  is_allowed = not connector.label.is_empty()
    and line.touches(rect.grown(1, 1))
    and @drawn.boxes.all((_, box) => not rect.overlaps(box.rect))
    and @outlines.all((_, outline) => not outline.rect.edges().any(edge => edge.overlaps(rect)))
    and @labels.all((other_id, other) => other_id == id or not rect.overlaps(other))
    and @lines.all((_, other) => not other.touches(rect))
  if is_allowed { @labels[id] = rect }
  is_allowed
}

// Whether the connector has a line and a label, but the label has no place.
pub fn Layout.lacks_label(self, id: ConnectorId) -> Bool {
  @lines.has(id) and not @labels.has(id) and not @drawn.connector(id).label.is_empty()
}

// Whether a line that ends at `cell` is plainly joined to this box or group, and to no other.
pub fn is_port(drawn: Diagram, outlines: Map<GroupId, Outline>, shape: Item, cell: Point) -> Bool {
  claim result == ends_at(drawn, outlines, shape, cell)

  side = rect_in(drawn, outlines, shape)?.side_next_to(cell) else return false
  border = cell.step(opposite(side))
  drawn.boxes.all((id, box) => not box.rect.has(border) or shape == :box(id))
    and (shape is :box(_) or outlines.all((id, outline) => {
      (shape == :group(id) or not outline.rect.edges().any(edge => edge.has(border)))
        and not (outline.title is some(title) and title.has(border))
    }))
}

// The cells that a box or a group takes.
pub fn Layout.rect_of(self, item: Item) -> Rect? { rect_in(@drawn, @outlines, item) }

fn rect_in(drawn: Diagram, outlines: Map<GroupId, Outline>, item: Item) -> Rect? {
  match item {
    :box(id) => drawn.boxes.get(id)?.rect
    :group(id) => outlines.get(id)?.rect
    :connector(_) => none
  }
}

// The cells of what a connector leads from, and of what it leads to.
pub fn Layout.end_rects(self, id: ConnectorId) -> (Rect, Rect) {
  connector = @drawn.connector(id)
  (some(from), some(to)) =
    (@rect_of(connector.from), @rect_of(connector.to)) else panic("a connector has lost an end")
  (from, to)
}

// Every box and group, with the cells that it takes.
pub fn Layout.shapes(self) -> List<(Item, Rect)> {
  claim every shape in result { @rect_of(shape.0) == shape.1 }

  groups = @outlines.map((id, outline) => (Item.group(id), outline.rect))
  groups + @drawn.boxes.map((id, box) => (Item.box(id), box.rect))
}

// The innermost group whose outline is around this cell.
pub fn Layout.group_around(self, cell: Point) -> GroupId? {
  for id, outline in @outlines {
    if outline.rect.has(cell) { return id }
  }

  none
}

pub fn Layout.blocked_connectors(self) -> List<ConnectorId> {
  @drawn.connectors.keys().filter(id => not @lines.has(id))
}

// Whether every connector that has a line or a placed label in `other` has one here too.
pub fn Layout.shows_all_of(self, other: Layout) -> Bool {
  other.lines.all((id, _) => @lines.has(id)) and other.labels.all((id, _) => @labels.has(id))
}

// A line has to stay out of a solid obstacle. It may cross a straight stretch, except at its ends.
pub type Obstacle = solid(Rect) | stretch(Rect)

pub fn Obstacle.rect(self) -> Rect {
  match self {
    :solid(rect) | :stretch(rect) => rect
  }
}

pub fn Obstacle.shifted(self, dx: Int, dy: Int) -> Obstacle {
  match self {
    :solid(rect) => :solid(rect.shifted(dx, dy))
    :stretch(rect) => :stretch(rect.shifted(dx, dy))
  }
}

// Everything in `area` that this connector has to reckon with.
pub fn Layout.obstacles(self, id: ConnectorId, area: Rect) -> List<Obstacle> {
  var found = @drawn.boxes.map((_, box) => Obstacle.solid(box.rect))
  for _, outline in @outlines {
    for edge in outline.rect.edges() { found.push(:stretch(edge)) }
    if outline.title is some(title) { found.push(:solid(title)) }
  }

  for other_id, rect in @labels {
    if other_id != id { found.push(:solid(rect)) }
  }

  for other_id, line in @lines {
    if other_id == id or not line.bounds.overlaps(area) { continue }
    for i in 0..line.points.size { found.push(:stretch(line.leg(i))) }
  }

  found.retain(obstacle => obstacle.rect().overlaps(area))

  // A group that it joins is solid, whatever is inside.
  connector = @drawn.connector(id)
  for end in [connector.from, connector.to] {
    :group(group) = end else continue
    rect = @outlines[group].rect
    inside = rect.grown(-1, -1)
    found.retain(obstacle => inside.union(obstacle.rect()) != inside)
    found.push(:solid(rect))
  }

  found
}

// The canvas ends a million cells out, so that every position can be saved, and no sum overflows.
const canvas = Rect { left: -1_000_000, top: -1_000_000, right: 1_000_000, bottom: 1_000_000 }

pub fn Layout.fits_canvas(self) -> Bool {
  not (@extent() is some(rect) and rect.union(canvas) != canvas)
}

// The smallest rectangle that holds all that's drawn, if anything is.
pub fn Layout.extent(self) -> Rect? {
  boxes = @drawn.boxes.map((_, box) => box.rect)
  labels = @labels.map((_, rect) => rect.grown(-1, 0))
  outlines = @outlines.map((_, outline) => outline.rect)
  enclosing(boxes + outlines + labels + @lines.map((_, line) => line.bounds))
}
