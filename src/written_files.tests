// Files as a person might write them, with only the fields that a test gives. These types are apart
// from the editor's own, so a test notices if the saved form changes.
import json { Json }
import ./diagram { Heads }
import ./document
import ./layout { Layout }

pub data WrittenBox is Json {
  x: Int,
  y: Int,
  width: Int? = none,
  height: Int? = none,
  label: Text? = none,
}

pub data WrittenGroup is Json { name: Text? = none, boxes: List<Int> }

pub data WrittenArrow is Json {
  from: Int? = none,
  from_group: Int? = none,
  to: Int? = none,
  to_group: Int? = none,
  heads: Heads? = none,
  dashed: Bool? = none,
  label: Text? = none,
  line: List<(Int, Int)>? = none,
  label_at: (Int, Int)? = none,
}

pub data WrittenFile is Json {
  boxes: List<WrittenBox>,
  groups: List<WrittenGroup>? = none,
  connectors: List<WrittenArrow>? = none,
}

pub fn WrittenFile.contents(self) -> List<u8> { json.encode(self).into_bytes() }
pub fn WrittenFile.open(self) -> Layout { document.decode(@contents()) }

// Blank boxes with these top left corners.
pub fn boxes_at(corners: [(Int, Int)]) -> List<WrittenBox> {
  corners.map(((x, y)) => WrittenBox { x, y })
}

// Boxes with these top left corners, labeled from A on.
pub fn lettered_boxes(corners: [(Int, Int)]) -> List<WrittenBox> {
  List.filled_by(corners.size, n => WrittenBox {
    x: corners[n].0,
    y: corners[n].1,
    label: "{"ABCDEF".char_list()[n]}",
  })
}

// The line from A to B turns at 13,6, and the one from C to A at 14,6.
pub const saved_fork = WrittenFile {
  boxes: lettered_boxes([(0, 5), (10, 0), (23, 5), (11, 10)]),
  connectors: [
    WrittenArrow { from: 0, to: 1, line: [(7, 6), (13, 6), (13, 3)] },
    WrittenArrow { from: 2, to: 0, line: [(22, 6), (14, 6), (14, 9), (3, 9), (3, 8)] },
  ],
}
