// The last pass, which clears up what could be misread in an edit's new lines and labels: forks,
// and labels that meet their line only by a corner.
import ../diagram { ConnectorId }
import ../forks { Hook, forks_in, hooks_in }
import ../geometry { Rect }
import ../label_spots { find_spot, is_against }
import ../layout { Layout, label_rect }
import ../route { Route }
import ./missing { lay_missing }
import ./movement { shared_move }
import ./proposals { lay_found, pin_found, propose }
import ./specs {
  has_same_shapes, have_ends_stayed, is_in_place, is_settled, is_settled_as_inherited,
  keeps_old_places, keeps_settled, loses_nothing, stood_still,
}

// What an edit has taken over, and didn't have to find. This pass may move anything else, and also
// a line that has been carried into a new fork.
internal data Inherited {
  // Each is as it was kept or carried. A shortcut counts too, since `reroute` deals with its forks.
  lines: Map<ConnectorId, Route>,
  // The labels' places as they were before the edit.
  labels: Map<ConnectorId, Rect>,
}

// A new label may have had only a corner of its line until other lines moved, so forks go first.
internal fn avoid_misreadings(edit after: Layout, before: Layout, inherited: Inherited) {
  claim has_same_shapes(old after, after) and loses_nothing(old after, after)
  claim keeps_old_places(before, old after, after, inherited)

  spec start = after
  avoid_forks(edit after, before, inherited)
  round_start = copy after
  move_new_labels_in(edit after, before, inherited)
  spec moved = after
  prove loses_nothing(start, moved) and keeps_old_places(before, start, moved, inherited)

  // The labels that moved have left room. Each round adds a line or a label, or has fewer forks or
  // fewer labels at a corner, so the rounds come to an end.
  if after.labels != round_start.labels {
    lay_missing(edit after, round_start)
    prove keeps_settled(moved, after)
    prove loses_nothing(start, after) and keeps_old_places(before, start, after, inherited)
    prove every id, _ in start.lines {
      if stood_still(before, start, inherited, id)
          and is_settled_as_inherited(inherited, start, id) {
        stood_still(before, after, inherited, id) and is_settled_as_inherited(inherited, after, id)
      }
    }

    avoid_misreadings(edit after, before, inherited)
  }
}

// Moves each label that this edit placed at a corner, if there's a place against its line now.
fn move_new_labels_in(edit after: Layout, before: Layout, inherited: Inherited) {
  claim has_same_shapes(old after, after) and identical(after.lines, old after.lines)
  claim every id, rect in (old after).labels {
    after.labels.has(id)
      and if have_ends_stayed(before, after, id) and inherited.labels.get(id) == rect {
        after.labels.get(id) == rect
      }
  }

  for id, rect in copy after.labels {
    line = after.lines[id]
    if is_against(rect, line) { continue }
    if shared_move(before, after, id) is some((dx, dy))
        and inherited.labels.get(id)?.shifted(dx, dy) == rect {
      continue
    }

    if find_spot(after, id, line) is some(corner)
        and is_against(label_rect(after.drawn.connector(id).label, corner), line) {
      pin_found(edit after, id, corner)
    }
  }
}

// Moves lines off the forks that this edit has brought them to.
fn avoid_forks(edit after: Layout, before: Layout, inherited: Inherited) {
  // No arrow loses its line or its label.
  claim has_same_shapes(old after, after) and loses_nothing(old after, after)

  // A settled line that wasn't found or carried by this edit stays.
  claim every id, _ in (old after).lines {
    if stood_still(before, old after, inherited, id) and is_settled(old after, id) {
      is_in_place(old after, after, id)
    }
  }

  ids = giving_way(after, before, inherited)
  if ids.is_empty() { return }
  round_start = copy after

  // Of two lines that could give way, the later one does, and then the other has no need to.
  for id in ids.sorted().reversed() {
    invariant has_same_shapes(round_start, after) and loses_nothing(round_start, after)
    invariant every still, _ in round_start.lines {
      if stood_still(before, round_start, inherited, still) and is_settled(round_start, still) {
        is_in_place(round_start, after, still)
      }
    }

    if giving_way(after, before, inherited).has(id) { shed_forks(edit after, id) }
  }

  // The lines that moved have left room. Each round adds a line or a label, or else has fewer
  // forks, so the rounds come to an end.
  if after.lines != round_start.lines {
    lay_missing(edit after, round_start)
    prove every id, _ in round_start.lines {
      if stood_still(before, round_start, inherited, id) and is_settled(round_start, id) {
        is_in_place(round_start, after, id)
          and stood_still(before, after, inherited, id)
          and is_settled(after, id)
      }
    }

    avoid_forks(edit after, before, inherited)
  }
}

// The lines that make a fork and were just found, or that have been carried into one.
fn giving_way(after: Layout, before: Layout, inherited: Inherited) -> List<ConnectorId> {
  claim every id in result { not stood_still(before, after, inherited, id) }

  var ids = List<ConnectorId>()
  for fork in forks_in(after) {
    for (id, other) in [(fork.first.id, fork.second.id), (fork.second.id, fork.first.id)] {
      is_found = inherited.lines.get(id) != after.lines.get(id)
      if is_found or is_carried_against(before, after, id, other) { ids.push_unique(id) }
    }
  }

  ids
}

// Whether the line has moved with its boxes, and the other has stood still or been carried
// elsewhere.
fn is_carried_against(before: Layout, after: Layout, id: ConnectorId, other: ConnectorId) -> Bool {
  step = carried_by(before, after, id) else return false
  step != (0, 0) and carried_by(before, after, other) is some(other_step) and other_step != step
}

// How far the line has gone along with its boxes, if that's all that has happened to it.
fn carried_by(before: Layout, after: Layout, id: ConnectorId) -> (Int, Int)? {
  (dx, dy) = try shared_move(before, after, id)
  if (try before.lines.get(id)).shifted(dx, dy) == after.lines.get(id) { (dx, dy) } else { none }
}

// Gives the connector a line that makes no fork, or failing that one that does without one of them.
fn shed_forks(edit after: Layout, id: ConnectorId) {
  claim has_same_shapes(old after, after) and loses_nothing(old after, after)
  claim every other: ConnectorId {
    other == id
      or (identical(after.lines.get(other), (old after).lines.get(other))
        and after.labels.get(other) == (old after).labels.get(other))
  }

  forks = forks_in(after)
  faced = forks.filter(fork => fork.involves(id)).map(fork => fork.hook_facing(id))
  if faced.is_empty() { return }
  hooks = hooks_in(after).filter(hook => hook.id != id)
  var choices: List<List<Hook>> = [hooks]
  if faced.size > 1 {
    choices.extend(faced.map(shed => hooks.filter(hook => hook == shed or not faced.has(hook))))
  }

  for avoided in choices {
    line = propose(after, id, avoided) else continue
    var tried = copy after
    lay_found(edit tried, id, line)
    if tried.shows_all_of(after) and tried.fits_canvas() and forks_in(tried).size < forks.size {
      after = tried
      return
    }
  }
}
