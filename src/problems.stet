// What the canvas fails to show or could be misread as showing, which the user has to be told
// about.
import unicode
import ./dashes { looks_solid }
import ./diagram { ConnectorId, Diagram, Item }
import ./forks { Fork, forks_in, is_fork }
import ./label_spots { is_against_only_another, may_be_misread }
import ./layout { Layout }

pub type Problem =
  | no_way_through(ConnectorId)
  | no_room_for_label(ConnectorId)
  | overlap(Item, Item)
  | misread_label(ConnectorId)
  | looks_solid(ConnectorId)
  | fork(ConnectorId, ConnectorId)

pub fn problems_in(laid: Layout) -> List<Problem> {
  claim every id, _ in laid.drawn.connectors {
    laid.lines.has(id) or result.has(:no_way_through(id))
  }

  claim every id, connector in laid.drawn.connectors {
    if laid.lines.has(id) and connector.label.lines.size > 0 {
      laid.labels.has(id) or result.has(:no_room_for_label(id))
    }
  }

  // A label is said to be open to misreading exactly when it's against another line and not its
  // own.
  claim every id, _ in laid.drawn.connectors {
    result.has(:misread_label(id)) == is_against_only_another(laid, id)
  }

  // An arrow is said to look solid exactly when it's dashed, and has a line with no blank.
  claim every id, _ in laid.drawn.connectors {
    result.has(:looks_solid(id)) == looks_solid(laid, id)
  }

  // Two arrows are said to look joined exactly when they make a fork.
  claim every fork: Fork {
    if is_fork(laid, fork) { result.has(:fork(fork.pair().0, fork.pair().1)) }
  }

  claim every problem in result {
    if problem is :fork(a, b) {
      any fork: Fork { is_fork(laid, fork) and fork.pair() == (a, b) }
    }
  }

  blocked = laid.blocked_connectors().map(id => Problem.no_way_through(id))
  unlabeled = laid.drawn.connectors.keys().filter(id => laid.lacks_label(id))
  misread = laid.drawn.connectors.keys().filter(id => may_be_misread(laid, id))
  unbroken = laid.drawn.connectors.keys().filter(id => looks_solid(laid, id))
  blocked
    + unlabeled.map(id => Problem.no_room_for_label(id))
    + overlaps(laid)
    + misread.map(id => Problem.misread_label(id))
    + unbroken.map(id => Problem.looks_solid(id))
    + joined_pairs(laid)
}

fn joined_pairs(laid: Layout) -> List<Problem> {
  claim every fork: Fork {
    if is_fork(laid, fork) { result.has(:fork(fork.pair().0, fork.pair().1)) }
  }

  claim every problem in result {
    problem is :fork(a, b) and any fork: Fork { is_fork(laid, fork) and fork.pair() == (a, b) }
  }

  Set.of(forks_in(laid).map(fork => fork.pair())).map(((a, b)) => Problem.fork(a, b))
}

// A box that's within the outline of someone else's group counts too, since it looks like a member.
// This names at most one overlap for each item, so that a pile of boxes doesn't make a huge list.
fn overlaps(laid: Layout) -> List<Problem> {
  claim every problem in result { problem is :overlap(..) }

  shapes = laid.shapes()
  var found = List<Problem>()
  for i, (item, rect) in shapes {
    clash = shapes[..i].first_where(
      other => other.1.overlaps(rect) and not laid.drawn.nesting.are_nested(item, other.0)
    )
    if clash is some((other, _)) { found.push(:overlap(item, other)) }
  }

  found
}

pub fn Problem.message(self, drawn: Diagram) -> Text {
  match self {
    :no_way_through(id) => "No way through for {describe(drawn, :connector(id))}."
    :no_room_for_label(id) => "No room for the label of {describe(drawn, :connector(id))}."
    :overlap(a, b) => "There's an overlap between {describe(drawn, a)} and {describe(drawn, b)}."
    :misread_label(id) => "This label may be misread: {describe(drawn, :connector(id))}."
    :looks_solid(id) => "This is dashed but looks solid: {describe(drawn, :connector(id))}."
    :fork(a, b) =>
      "These look joined: {describe(drawn, :connector(a))} and {describe(drawn, :connector(b))}."
  }
}

// The items to point out on the canvas.
pub fn Problem.items(self, drawn: Diagram) -> List<Item> {
  match self {
    :no_way_through(id) => [drawn.connector(id).from, drawn.connector(id).to]
    :no_room_for_label(id) | :misread_label(id) | :looks_solid(id) => [:connector(id)]
    :overlap(a, b) => [a, b]
    :fork(a, b) => [:connector(a), :connector(b)]
  }
}

pub fn describe(drawn: Diagram, item: Item) -> Text {
  match item {
    :box(_) => quoted_label(drawn, item) else "a blank box"
    :group(_) => if quoted_label(drawn, item) is some(name) {
      "the group {name}"
    } else {
      "a group with no name"
    }
    :connector(id) => {
      connector = drawn.connector(id)
      name = if quoted_label(drawn, item) is some(words) { "{words} " } else { "" }
      "the arrow {name}from {describe(drawn, connector.from)} to {describe(drawn, connector.to)}"
    }
  }
}

fn quoted_label(drawn: Diagram, item: Item) -> Text? {
  words = drawn.label_of(item)
  "\"{unicode.truncate(try words.lines.first(), 18)}\""
}
