// What `r` does. Lines stay put when they can, so this is how to ask for better ones.
import ../diagram { ConnectorId }
import ../forks { forks_in }
import ../label_spots { may_be_misread }
import ../layout { Layout }
import ./misreadings { Inherited, avoid_misreadings }
import ./missing { make_room_for_labels }
import ./router { reroute }

// Lines are found one at a time, so an early one can take a later one's only way through. If the
// new ones are worse, the old ones stay, and a label that may be misread can still move along its
// line.
pub fn find_better_lines(before: Layout, ids: [ConnectorId]) -> Layout {
  (renewed, kept) = (with_new_lines(before, ids), with_labels_moved_in(before, ids))
  if merit(renewed, ids) < merit(kept, ids) { kept } else { renewed }
}

// A missing line is worse than a missing label, and that's worse than a fork. Last comes a label of
// one of these connectors that may be misread.
fn merit(laid: Layout, ids: [ConnectorId]) -> (Int, Int, Int, Int) {
  (
    laid.lines.size,
    laid.labels.size,
    -forks_in(laid).size,
    -ids.count(id => may_be_misread(laid, id)),
  )
}

// `merit` only counts, so it can't see that one arrow's line or label was traded for another's. If
// that's what a single new line comes to, the old one is led off its forks instead, if possible.
fn with_new_lines(before: Layout, ids: [ConnectorId]) -> Layout {
  others = without_lines(before, ids)
  afresh = found_afresh(before, others)
  if ids.size == 1 and has_given_room_away(before, afresh) {
    led_off_forks(before, others) else afresh
  } else {
    afresh
  }
}

// Whether a line or a label was lost, and there are no more lines to show for it.
fn has_given_room_away(before: Layout, after: Layout) -> Bool {
  after.lines.size <= before.lines.size and not after.shows_all_of(before)
}

// Finds the lines that `others` lacks. To `reroute`, that's a file which has left them out.
fn found_afresh(before: Layout, others: Layout) -> Layout {
  var after = reroute(others, before.drawn)

  // That didn't know where the old lines were, and a label may be able to use the room.
  make_room_for_labels(edit after, last_try: before)
  avoid_misreadings(edit after, before, Inherited { lines: others.lines, labels: others.labels })
  after
}

// Treats the lines and labels that `others` lacks as new, but never lifts them, so nothing else can
// take their room. Returns none if that changes nothing.
fn led_off_forks(before: Layout, others: Layout) -> Layout? {
  var after = copy before
  avoid_misreadings(edit after, before, Inherited { lines: others.lines, labels: others.labels })
  if after == before { none } else { after }
}

// Treats just these connectors' labels as new, so one at a corner moves against its line if it can.
fn with_labels_moved_in(before: Layout, ids: [ConnectorId]) -> Layout {
  var after = copy before
  inherited = Inherited { lines: before.lines, labels: without_lines(before, ids).labels }
  avoid_misreadings(edit after, before, inherited)
  after
}

fn without_lines(take laid: Layout, ids: [ConnectorId]) -> Layout {
  for id in ids { laid.lift_line(id) }
  laid
}
