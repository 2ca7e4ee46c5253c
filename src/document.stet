// The saved form of a diagram. It includes the lines, so that a diagram opens just as it was left.
import json { Json }
import ./diagram { BoxId, Diagram, GroupId, Heads, Item, snug_size }
import ./geometry { Point }
import ./label { Label }
import ./layout { Layout }
import ./route { Route }
import ./routing/router { reroute }

// Boxes and groups are referred to by their positions in these lists, from 0.
data Document {
  boxes: List<SavedBox>,
  groups: List<SavedGroup> = [],
  connectors: List<SavedConnector> = [],
}

Document is Json { is_saved = true }

// A box that's too small for its label grows to fit.
data SavedBox { x: i32, y: i32, width: i32 = 0, height: i32 = 0, label: Text = "" }
SavedBox is Json

// A group can only hold groups that come before it, so none can be inside itself.
data SavedGroup { name: Text = "", boxes: List<Size> = [], groups: List<Size> = [] }
SavedGroup is Json

// Each end is either a box or a group. A line or a label's place that's missing or breaks a rule is
// worked out again.
data SavedConnector {
  from: Size? = none,
  from_group: Size? = none,
  to: Size? = none,
  to_group: Size? = none,
  // This is left out for the usual one head.
  heads: Heads? = none,
  // This is left out for a solid arrow.
  dashed: Bool? = none,
  label: Text = "",
  line: List<(i32, i32)> = [],
  label_at: (i32, i32)? = none,
}

SavedConnector is Json

pub data Invalid { reason: Text }

// Each record is on a line of its own, so that a small edit makes a small diff.
pub fn encode(laid: Layout) -> Text {
  document = document_of(laid)
  sections = [
    section("boxes", document.boxes.map(box => json.encode(box))),
    section("groups", document.groups.map(group => json.encode(group))),
    section("connectors", document.connectors.map(connector => json.encode(connector))),
  ]
  "\{\n{sections.join(",\n")}\n}\n"
}

fn section(name: Str, records: [Text]) -> Text {
  if records.is_empty() { return "  \"{name}\": []" }
  "  \"{name}\": [\n    {records.join(",\n    ")}\n  ]"
}

fn document_of(laid: Layout) -> Document {
  var boxes = List<SavedBox>(), box_positions = Map<Item, Size>()
  for id, box in laid.drawn.boxes {
    box_positions[:box(id)] = boxes.size
    (x, y) = saved_point(box.rect.corner())
    boxes.push(SavedBox {
      x,
      y,
      width: i32(box.rect.width()),
      height: i32(box.rect.height()),
      label: box.label.text(),
    })
  }

  var group_positions = Map<Item, Size>()
  for position, id in laid.outlines.keys() { group_positions[:group(id)] = position }
  connectors = laid.drawn.connectors.map((id, connector) => SavedConnector {
    from: box_positions.get(connector.from),
    from_group: group_positions.get(connector.from),
    to: box_positions.get(connector.to),
    to_group: group_positions.get(connector.to),
    heads: if connector.heads is :one { none } else { connector.heads },
    dashed: if connector.is_dashed { true } else { none },
    label: connector.label.text(),
    line: if laid.lines.get(id) is some(line) {
      line.points.map(point => saved_point(point))
    } else {
      []
    },
    label_at: laid.labels.get(id).map(rect => saved_point(rect.corner())),
  })

  Document { boxes, groups: saved_groups(laid), connectors }
}

fn saved_point(point: Point) -> (i32, i32) { (i32(point.x), i32(point.y)) }

fn saved_groups(laid: Layout) -> List<SavedGroup> {
  inner_first = laid.outlines.keys()
  var groups = Map.of(inner_first, id => (id, SavedGroup { name: laid.drawn.groups[id].text() }))
  for position, id in laid.drawn.boxes.keys() {
    if laid.drawn.parent_of(:box(id)) is some(parent) { groups[parent].boxes.push(position) }
  }

  for position, id in inner_first {
    if laid.drawn.parent_of(:group(id)) is some(parent) { groups[parent].groups.push(position) }
  }

  groups.values()
}

pub fn decode(contents: [u8]) -> Layout {
  document = json.decode_strict<Document>(contents) catch e { fail Invalid { reason: "{e}" } }
  drawn = diagram_of(document)
  var stored = Layout(drawn)
  for position, id in drawn.connectors.keys() {
    saved = document.connectors[position]
    if Route.through(saved.line.map(((x, y)) => Point { x, y })) is some(line) {
      _ = stored.lay_line(id, line)
    }

    if saved.label_at is some((x, y)) { _ = stored.pin_label(id, Point { x, y }) }
  }

  laid = reroute(stored, drawn)
  if not laid.fits_canvas() {
    fail Invalid { reason: "it goes past the edge of the canvas" }
  }

  laid
}

fn diagram_of(document: Document) -> Diagram {
  var drawn = Diagram.new(), boxes = List<BoxId>(), groups = List<GroupId>()
  for saved in document.boxes {
    words = Label(saved.label)
    (snug_width, snug_height) = snug_size(words)
    id = drawn.add_box(Point { x: saved.x, y: saved.y }, words)
    drawn.resize([:box(id)], saved.width - snug_width, saved.height - snug_height)
    boxes.push(id)
  }

  for position, saved in document.groups {
    if saved.boxes.any(n => n >= boxes.size) or saved.groups.any(n => n >= groups.size) {
      fail Invalid { reason: "group {position} holds a box or an earlier group that isn't there" }
    }

    members =
      saved.boxes.map(n => Item.box(boxes[n])) + saved.groups.map(n => Item.group(groups[n]))
    if members.is_empty() { fail Invalid { reason: "group {position} is empty" } }
    if members.any(member => drawn.parent_of(member) is not none) {
      fail Invalid { reason: "group {position} holds something that's in another group" }
    }

    id = drawn.group(members)
    drawn.relabel(:group(id), Label(saved.name))
    groups.push(id)
  }

  for position, saved in document.connectors {
    ends = (
      saved_end(saved.from, saved.from_group, boxes, groups),
      saved_end(saved.to, saved.to_group, boxes, groups),
    )
    (some(from), some(to)) = ends
      else fail Invalid { reason: "connector {position} doesn't join two of the boxes or groups" }

    if drawn.nesting.are_nested(from, to) {
      fail Invalid { reason: "connector {position} joins a group to something inside it" }
    }

    id = drawn.connect(from, to, saved.heads else :one, saved.dashed else false)
    drawn.relabel(:connector(id), Label(saved.label))
  }

  drawn
}

// Returns none unless just one of the two positions is given, and there's something at it.
fn saved_end(box: Size?, group: Size?, boxes: [BoxId], groups: [GroupId]) -> Item? {
  match (box, group) {
    (some(n), none) => Item.box(try boxes.get(n))
    (none, some(n)) => Item.group(try groups.get(n))
    else => none
  }
}
