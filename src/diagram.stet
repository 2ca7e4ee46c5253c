// What the user has drawn, and the edits that change it. This module knows nothing about the
// screen.
import ./geometry { Point, Rect }

pub type BoxId = distinct Int

// Something that the user can point at.
pub type Item = box(BoxId)

pub data LabeledBox { rect: Rect }

// Later boxes are drawn over earlier ones.
pub type Diagram { pub readonly boxes: Map<BoxId, LabeledBox> = Map(), next_id: Int = 0 }

pub fn Diagram.new() -> Diagram { Diagram {} }

fn Diagram.take_id(edit self) -> Int {
  @next_id += 1
  @next_id
}

pub fn Diagram.add_box(edit self, corner: Point) -> BoxId {
  id = BoxId(@take_id())
  @boxes[id] = LabeledBox { rect: Rect.at(corner, 7, 3) }
  id
}
