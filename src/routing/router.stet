// Brings the lines up to date after an edit, and changes as few of them as it can.
//
// Whatever is laid is in the way of all that's laid after it, so the passes go in this order:
// 1. keeping.stet lays the lines that stay, then their labels, and then the lines that move with
//    their boxes. Nothing that's new or has moved can push aside what had no reason to change.
// 2. detours.stet straightens the kept lines that have a simpler way now. With all of them in
//    place, a shortcut can't take another's room, and the room that it leaves is free for the next
//    pass.
// 3. missing.stet finds the other lines and labels, with no regard for forks.
// 4. misreadings.stet moves new lines off their forks, and new labels against their lines. It's
//    last, since a line that went out of its way any sooner could take the only way of another.
//    Whenever it moves something, it runs the third pass again for the room that's been left.
//
// In all of them, `before` is the layout from before the edit, and `after` is the one being built.
import ../diagram { ConnectorId, Diagram }
import ../forks { forks_in }
import ../layout { Layout }
import ../route { Route }
import ./detours { straighten_detours, vacated_space }
import ./keeping { carry_label, carry_lines, keep_labels, keep_lines }
import ./misreadings { Inherited, avoid_misreadings }
import ./missing { lay_missing }
import ./proposals { lay_found, propose }
import ./specs {
  is_undisturbed, keeps_lines_and_labels, keeps_plain_lines, keeps_settled, stays_kept,
}

// Lays out `drawn`, which is what an edit has made of the diagram in `before`.
pub fn reroute(before: Layout, drawn: Diagram) -> Layout {
  // No connection is dropped, whether or not it gets a line.
  claim identical(result.drawn, drawn)
  claim keeps_plain_lines(before, result) and keeps_lines_and_labels(before, result)

  // Whether a shortcut makes a fork only shows once every line is laid. Each that does is refused
  // in turn, unless another arrow would then lose its line or its label.
  var best = run_passes(before, drawn, []), refused = List<Route>(), tried = List<Route>()
  while best.forked_shortcuts.first_where(line => not tried.has(line)) is some(shortcut) {
    tried.push(shortcut)
    var refusing = refused + [shortcut], again = run_passes(before, drawn, refusing)

    // The loss may be the fault of other shortcuts that have taken its place.
    while costs_more(before, again.laid, best.laid)
        and again.shortcuts.first_where(line => not best.shortcuts.has(line)) is some(rival) {
      refusing.push(rival)
      again = run_passes(before, drawn, refusing)
    }

    if not costs_more(before, again.laid, best.laid) and again.laid.fits_canvas() {
      (best, refused) = (again, refusing)
    }
  }

  best.laid
}

// Whether `next` lacks a line or a label that `best` has, other than those missing before the edit.
fn costs_more(before: Layout, next: Layout, best: Layout) -> Bool {
  blocked = Set.of(before.blocked_connectors())
  best.lines.keys().filter(id => not blocked.has(id)).any(id => {
    not next.lines.has(id)
      or (best.labels.has(id) and not next.labels.has(id) and not before.lacks_label(id))
  })
}

// A shortcut is a line that has taken the place of a detour.
data Routing { laid: Layout, shortcuts: List<Route>, forked_shortcuts: List<Route> }

// Runs each pass once, and takes none of the shortcuts that are `refused`.
fn run_passes(before: Layout, drawn: Diagram, refused: [Route]) -> Routing {
  claim identical(result.laid.drawn, drawn)
  claim keeps_plain_lines(before, result.laid) and keeps_lines_and_labels(before, result.laid)

  var after = Layout(drawn)
  keep_lines(edit after, before)
  keep_labels(edit after, before)
  carry_lines(edit after, before)

  // The undisturbed lines are all in place by now, and the later passes only straighten them.
  spec kept = after
  prove every id, line in before.lines {
    if is_undisturbed(before, kept, id, line) { identical(kept.lines.get(id), line) }
  }

  shortcuts = straighten_detours(edit after, before, vacated_space(before, after), refused)
  prove every id, line in before.lines {
    if is_undisturbed(before, after, id, line) { is_undisturbed(before, kept, id, line) }
  }

  prove keeps_plain_lines(before, after) and keeps_lines_and_labels(before, after)
  spec straightened = after
  inherited = Inherited { lines: after.lines, labels: before.labels }
  lay_missing(edit after, before)
  prove keeps_settled(straightened, after)
  avoid_misreadings(edit after, before, inherited)
  proof stays_kept(before, inherited, straightened, after)

  forked = shortcuts.filter(id => forks_in(after).any(fork => fork.involves(id)))
  Routing {
    laid: after,
    shortcuts: shortcuts.map(id => inherited.lines[id]),
    forked_shortcuts: forked.map(id => inherited.lines[id]),
  }
}

// Brings the lines up to date after an edit that only changed these connectors' heads, or swapped
// their ends. A diagram doesn't show that a loop's were swapped.
pub fn repoint(before: Layout, drawn: Diagram, ids: [ConnectorId], is_swapped: Bool) -> Layout {
  claim identical(result.drawn, drawn)

  // The other lines go back first, so that it's a changed one that gives way.
  var after = Layout(drawn)
  for id in before.lines.keys().sorted_by(id => ids.has(id)) {
    line = if is_swapped and ids.has(id) { before.lines[id].reversed() } else { before.lines[id] }
    if after.lay_line(id, line) { carry_label(edit after, before, id, 0, 0) }
  }

  // The turns are where they were, so a new fork is the fault of a head or a junction. That line
  // counts as new, so that it gives way.
  old_forks = Set.of(forks_in(before))
  at_fault = forks_in(after)
    .filter(fork => not old_forks.has(fork))
    .map(fork => if fork.first.kind is :turn { fork.second.id } else { fork.first.id })
  inherited = Inherited {
    lines: after.lines.filter((id, _) => not at_fault.has(id)),
    labels: before.labels,
  }

  // A line that couldn't stay is found first, so that an arrow that had none can't take its room.
  for id in ids {
    if before.lines.has(id) and not after.lines.has(id) and propose(after, id) is some(line) {
      lay_found(edit after, id, line)
    }
  }

  lay_missing(edit after, before)
  avoid_misreadings(edit after, before, inherited)
  after
}
