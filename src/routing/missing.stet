// The pass that finds the lines and labels that a layout lacks.
import ../diagram { ConnectorId }
import ../label_spots { reach }
import ../layout { Layout }
import ../search { first_area }
import ./movement { is_relabeled, shared_move }
import ./proposals { has_room_for_label, lay_found, place_label, propose }
import ./specs { keeps_settled, loses_nothing, only_adds }

// `last_try` is the layout in which the labels with no place were last looked at. That's the one
// from before the edit, or else from the previous round of a pass.
internal fn lay_missing(edit after: Layout, last_try: Layout) {
  claim keeps_settled(old after, after) and loses_nothing(old after, after)

  add_what_fits(edit after)
  make_room_for_labels(edit after, last_try)
}

// Tries again for each label and line that's missing. It only adds things, so whatever is still
// missing afterward really has no room. Labels go first, since a line that has to move for its
// label is more of a change than a new line that goes round one.
internal fn add_what_fits(edit after: Layout) {
  claim only_adds(old after, after)

  ids = after.drawn.connectors.keys()
  for id in ids { place_label(edit after, id) }

  for id in ids {
    invariant only_adds(old after, after)

    if not after.lines.has(id) and propose(after, id) is some(line) {
      lay_found(edit after, id, line)
    }
  }
}

// Changes the line of a label that has no place, if another line has one. That's slow to find out,
// so a label that had no place at the last try is passed over unless something near it has changed.
internal fn make_room_for_labels(edit after: Layout, last_try: Layout) {
  claim keeps_settled(old after, after) and loses_nothing(old after, after)

  hopeful = after.drawn.connectors.keys().filter(id => {
    after.lacks_label(id) and not is_still_crowded(last_try, after, id)
  })

  if hopeful.is_empty() { return }
  round_start = copy after
  for id in hopeful {
    if after.lacks_label(id)
        and propose(after, id) is some(line)
        and has_room_for_label(after, id, line) {
      lay_found(edit after, id, line)
    }
  }

  // The lines that moved have left room too. Each round adds a label, so the rounds come to an end.
  if after.labels.size > round_start.labels.size { lay_missing(edit after, round_start) }
}

// Whether the same label had no place then, among the same things, which may all have moved.
fn is_still_crowded(last_try: Layout, after: Layout, id: ConnectorId) -> Bool {
  if not last_try.lacks_label(id) or is_relabeled(last_try, after, id) { return false }
  (dx, dy) = shared_move(last_try, after, id) else return false
  area = reach(first_area(after, id), after.drawn.connector(id).label)
  earlier = last_try.obstacles(id, area.shifted(-dx, -dy)).map(obstacle => obstacle.shifted(dx, dy))
  Set.of(earlier) == Set.of(after.obstacles(id, area))
}
