// Brings the lines up to date after an edit, and changes as few of them as it can.
import ../diagram { ConnectorId, Diagram, Item }
import ../forks { Hook, forks_in, hooks_in }
import ../geometry { Rect }
import ../label_spots { find_spot, is_against, reach }
import ../layout { Layout, label_rect }
import ../route { Route }
import ../search { first_area }
import ./keeping { carry_label, carry_lines, keep_labels, keep_lines }
import ./movement { is_relabeled, move_of, shared_move }
import ./proposals { has_room_for_label, lay_found, pin_found, place_label, propose }
import ./specs {
  has_extra_bends, has_same_shapes, have_ends_stayed, is_detour_near, is_in_place,
  is_same_or_straightened, is_settled, is_settled_as_before, is_undisturbed, keeps_lines_and_labels,
  keeps_old_places, keeps_plain_lines, keeps_settled, loses_nothing, only_adds, stays_kept,
  stood_still, was_left_by,
}

pub fn reroute(before: Layout, drawn: Diagram) -> Layout {
  // No connection is dropped, whether or not it gets a line.
  claim identical(result.drawn, drawn)
  claim keeps_plain_lines(before, result) and keeps_lines_and_labels(before, result)

  // Whether a shortcut makes a fork only shows once every line is laid. Each that does is refused
  // in turn, unless another arrow would then lose its line or its label.
  var best = attempt(before, drawn, []), refused = List<Route>(), tried = List<Route>()
  while best.forked_shortcuts.first_where(line => not tried.has(line)) is some(shortcut) {
    tried.push(shortcut)
    var refusing = refused + [shortcut], again = attempt(before, drawn, refusing)

    // The loss may be the fault of other shortcuts that have taken its place.
    while costs_more(before, again.laid, best.laid)
        and again.shortcuts.first_where(line => not best.shortcuts.has(line)) is some(rival) {
      refusing.push(rival)
      again = attempt(before, drawn, refusing)
    }

    if not costs_more(before, again.laid, best.laid) and again.laid.fits_canvas() {
      (best, refused) = (again, refusing)
    }
  }

  best.laid
}

// Whether `next` lacks a line or a label that `best` has, other than those missing before the edit.
fn costs_more(before: Layout, next: Layout, best: Layout) -> Bool {
  blocked = Set.of(before.blocked_connectors())
  best.lines.keys().filter(id => not blocked.has(id)).any(id => {
    not next.lines.has(id)
      or (best.labels.has(id) and not next.labels.has(id) and not before.lacks_label(id))
  })
}

// A shortcut is a line that has taken the place of a detour.
data Attempt { laid: Layout, shortcuts: List<Route>, forked_shortcuts: List<Route> }

// Lays all of the lines, and takes none of the shortcuts that are `refused`.
fn attempt(before: Layout, drawn: Diagram, refused: [Route]) -> Attempt {
  claim identical(result.laid.drawn, drawn)
  claim keeps_plain_lines(before, result.laid) and keeps_lines_and_labels(before, result.laid)

  var after = Layout(drawn)
  keep_lines(edit after, before)
  keep_labels(edit after, before)
  carry_lines(edit after, before)

  // The undisturbed lines are all in place by now, and the later passes only straighten them.
  spec kept = after
  prove every id, line in before.lines {
    if is_undisturbed(before, kept, id, line) { identical(kept.lines.get(id), line) }
  }

  shortcuts = straighten_detours(edit after, before, vacated_space(before, after), refused)
  prove every id, line in before.lines {
    if is_undisturbed(before, after, id, line) { is_undisturbed(before, kept, id, line) }
  }

  prove keeps_plain_lines(before, after) and keeps_lines_and_labels(before, after)
  placed = copy after.lines
  lay_the_rest(edit after, before, placed)
  forked = shortcuts.filter(id => forks_in(after).any(fork => fork.involves(id)))
  Attempt {
    laid: after,
    shortcuts: shortcuts.map(id => placed[id]),
    forked_shortcuts: forked.map(id => placed[id]),
  }
}

// Finds the lines and labels that are still missing, and leaves the undisturbed ones as they are.
fn lay_the_rest(edit after: Layout, before: Layout, placed: Map<ConnectorId, Route>) {
  proved require identical(placed, after.lines)
  proved require keeps_plain_lines(before, after) and keeps_lines_and_labels(before, after)
  claim has_same_shapes(old after, after)
  claim keeps_plain_lines(before, after) and keeps_lines_and_labels(before, after)

  spec start = after
  complete(edit after)
  make_room_for_labels(edit after, before)
  prove keeps_settled(start, after)
  finish(edit after, before, placed)
  proof stays_kept(before, start, after)
}

// Finds these connectors' lines afresh.
pub fn find_again(before: Layout, ids: [ConnectorId]) -> Layout {
  bare = without_lines(before, ids)
  var after = reroute(bare, before.drawn)

  // That didn't know where the old lines were, and a label may be able to use the room.
  make_room_for_labels(edit after, before)
  finish(edit after, bare, bare.lines)
  has_gained_line = after.lines.size > before.lines.size
  if ids.size != 1 or has_gained_line or after.shows_all_of(before) { return after }

  // Something that was missing has taken the line's room. If the line has a fork, it may still be
  // able to leave that with everything else in place.
  var mended = copy before
  finish(edit mended, bare, bare.lines)
  if mended == before { after } else { mended }
}

// Moves these connectors' labels against their lines, where they aren't and can be.
pub fn place_labels_again(before: Layout, ids: [ConnectorId]) -> Layout {
  var after = copy before
  finish(edit after, without_lines(before, ids), before.lines)
  after
}

fn without_lines(take laid: Layout, ids: [ConnectorId]) -> Layout {
  for id in ids { laid.lift_line(id) }
  laid
}

// Brings the lines up to date after an edit that only changed these connectors' heads, or swapped
// their ends. A diagram doesn't show that a loop's were swapped.
pub fn repoint(before: Layout, drawn: Diagram, ids: [ConnectorId], is_swapped: Bool) -> Layout {
  claim identical(result.drawn, drawn)

  // The other lines go back first, so that it's a changed one that gives way.
  var after = Layout(drawn)
  for id in before.lines.keys().sorted_by(id => ids.has(id)) {
    line = if is_swapped and ids.has(id) { before.lines[id].reversed() } else { before.lines[id] }
    if after.lay_line(id, line) { carry_label(edit after, before, id, 0, 0) }
  }

  // The turns are where they were, so a new fork is the fault of a head or a junction.
  old_forks = Set.of(forks_in(before))
  at_fault = forks_in(after)
    .filter(fork => not old_forks.has(fork))
    .map(fork => if fork.first.kind is :turn { fork.second.id } else { fork.first.id })
  placed = after.lines.filter((id, _) => not at_fault.has(id))

  // A line that couldn't stay is found first, so that an arrow that had none can't take its room.
  for id in ids {
    if before.lines.has(id) and not after.lines.has(id) and propose(after, id) is some(line) {
      lay_found(edit after, id, line)
    }
  }

  complete(edit after)
  make_room_for_labels(edit after, before)
  finish(edit after, before, placed)
  after
}

internal data Vacancy { left_by: Item, rect: Rect }

// Where there was a box or an edge of a group and no longer is, with the cells next to it,
// which lines avoid too. That's as it's seen from a line that has itself moved by `step`.
fn vacated_space(before: Layout, after: Layout, step: (Int, Int) = (0, 0)) -> List<Vacancy> {
  claim every space in result {
    step != (0, 0) or was_left_by(before, after, space.left_by, space.rect)
  }

  var vacated = List<Vacancy>()
  for (item, was) in before.shapes() {
    (rect, now) = (was.shifted(step.0, step.1), after.rect_of(item))
    if now == rect { continue }
    if item is :box(_) {
      vacated.push(Vacancy { left_by: item, rect: rect.grown(1, 1) })
    } else {
      edges =
        rect.edges().filter(edge => not (now is some(outline) and is_on_border(edge, outline)))
      vacated.extend(edges.map(edge => Vacancy { left_by: item, rect: edge.grown(1, 1) }))
    }
  }

  vacated
}

// Reshaping a group is no reason for its own lines to change, whatever room is left by its outline,
// its members or the groups around it.
fn Vacancy.counts_for(self, before: Layout, after: Layout, id: ConnectorId) -> Bool {
  connector = after.drawn.connector(id)
  not [connector.from, connector.to].any(end => {
    before.rect_of(end) != after.rect_of(end)
      and (end == @left_by or before.drawn.nesting.are_nested(end, @left_by))
      and move_of(before, after, end) == (0, 0)
  })
}

fn is_on_border(cells: Rect, rect: Rect) -> Bool {
  rect.edges().any(edge => edge.union(cells) == edge)
}

// A line gives up a detour when something leaves, if that opens a simpler way through the very
// space that it left. Without this, a box that's dragged across the canvas would leave a dent in
// every line that it passed. Returns the connectors whose lines have changed.
fn straighten_detours(
  edit after: Layout,
  before: Layout,
  vacated: [Vacancy],
  refused: [Route],
) -> List<ConnectorId> {
  claim has_same_shapes(old after, after)
  claim every id, was in (old after).lines {
    after.lines.get(id) is some(now) and is_same_or_straightened(after, id, was, now)
  }

  claim every id, was in (old after).lines {
    is_detour_near(after, id, was, vacated)
      or (identical(after.lines.get(id), was)
        and after.labels.get(id) == (old after).labels.get(id))
  }

  var straightened = List<ConnectorId>()
  for id, line in copy after.lines {
    invariant has_same_shapes(old after, after)

    (from, to) = after.end_rects(id)
    area = line.bounds.union(from).union(to)
    if not is_detour(line, from, to) { continue }
    if not vacated.any(space => space.rect.overlaps(area) and space.counts_for(before, after, id)) {
      continue
    }

    // What has moved along with a line opens no way for it.
    (dx, dy) = shared_move(before, after, id) else panic("a line was kept though its ends parted")
    left_behind = vacated_space(before, after, (dx, dy))
    if not left_behind.any(space => space.rect.overlaps(area)) { continue }

    if propose_shortcut(after, id, refused) is some(better)
        and has_room_for_label(after, id, better)
        and better.complexity() < line.complexity()
        and vacated.any(space => better.touches(space.rect) and space.counts_for(before, after, id))
        and (not is_free(before, id, better.shifted(-dx, -dy))
          or (left_behind.any(space => space.has_cleared(after, better))
            and was_worth_a_bend_to_avoid(before, id, better))) {
      lay_found(edit after, id, better)
      straightened.push(id)
    }
  }

  straightened
}

// Whether the connector could have this line, with a place for any label.
fn is_free(laid: Layout, id: ConnectorId, line: Route) -> Bool {
  laid.allows_line(id, line) and has_room_for_label(laid, id, line)
}

// A way that runs close by a box or across a group is less free than one in open space. That only
// counts if it cost the connector a bend, both in the line that it had and in its best one.
fn was_worth_a_bend_to_avoid(before: Layout, id: ConnectorId, way: Route) -> Bool {
  way.points.size < before.lines[id].points.size
    and propose(before, id) is some(best)
    and way.points.size < best.points.size
}

// Whether what left this space was next to the line, and is now nowhere near it.
fn Vacancy.has_cleared(self, after: Layout, line: Route) -> Bool {
  line.touches(@rect)
    and not (after.rect_of(@left_by) is some(now) and line.touches(now.grown(1, 1)))
}

// The best line, or if that's refused the best that makes no fork.
fn propose_shortcut(laid: Layout, id: ConnectorId, refused: [Route]) -> Route? {
  best = try propose(laid, id)
  if not refused.has(best) { return best }
  other = try propose(laid, id, hooks_in(laid).filter(hook => hook.id != id))
  if refused.has(other) { none } else { other }
}

// Whether the line has more bends than it would on an empty canvas.
fn is_detour(line: Route, from: Rect, to: Rect) -> Bool {
  claim result == has_extra_bends(line, from, to)

  shared = from.grown(-1, -1).intersection(to.grown(-1, -1))
  could_be_straight = shared.width() > 0 or shared.height() > 0
  line.points.size > if from == to { 4 } else if could_be_straight { 2 } else { 3 }
}

// Changes the line of a label that has no place, if another line has one. That's slow to find out,
// so a label that had no place before is only tried again if something near it has changed.
fn make_room_for_labels(edit after: Layout, before: Layout) {
  claim keeps_settled(old after, after) and loses_nothing(old after, after)

  hopeful = after.drawn.connectors.keys().filter(id => {
    after.lacks_label(id) and not is_still_crowded(before, after, id)
  })

  if hopeful.is_empty() { return }
  tried = copy after
  for id in hopeful {
    if after.lacks_label(id)
        and propose(after, id) is some(line)
        and has_room_for_label(after, id, line) {
      lay_found(edit after, id, line)
    }
  }

  // The lines that moved have left room too. Each round adds a label, so the rounds come to an end.
  if after.labels.size > tried.labels.size {
    complete(edit after)
    make_room_for_labels(edit after, tried)
  }
}

// Whether the same label had no place before, among the same things, which may all have moved.
fn is_still_crowded(before: Layout, after: Layout, id: ConnectorId) -> Bool {
  if not before.lacks_label(id) or is_relabeled(before, after, id) { return false }
  (dx, dy) = shared_move(before, after, id) else return false
  area = reach(first_area(after, id), after.drawn.connector(id).label)
  earlier = before.obstacles(id, area.shifted(-dx, -dy)).map(obstacle => obstacle.shifted(dx, dy))
  Set.of(earlier) == Set.of(after.obstacles(id, area))
}

// Tries again for each label and line that's missing. It only adds things, so whatever is still
// missing afterward really has no room. Labels go first, since a line that has to move for its
// label is more of a change than a new line that goes round one.
fn complete(edit after: Layout) {
  claim only_adds(old after, after)

  ids = after.drawn.connectors.keys()
  for id in ids {
    invariant only_adds(old after, after)

    place_label(edit after, id)
  }

  for id in ids {
    invariant only_adds(old after, after)

    if not after.lines.has(id) and propose(after, id) is some(line) {
      lay_found(edit after, id, line)
    }
  }
}

// Ends an edit. A label that it placed may have had only a corner of its line until other lines
// moved, so that's looked at last.
fn finish(edit after: Layout, before: Layout, placed: Map<ConnectorId, Route>) {
  claim has_same_shapes(old after, after) and loses_nothing(old after, after)
  claim keeps_old_places(before, old after, after, placed)

  spec start = after
  avoid_forks(edit after, before, placed)
  tried = copy after
  move_new_labels_in(edit after, before)
  spec moved = after
  prove loses_nothing(start, moved) and keeps_old_places(before, start, moved, placed)

  // The labels that moved have left room. Each round adds a line or a label, or has fewer forks or
  // fewer labels at a corner, so the rounds come to an end.
  if after.labels != tried.labels {
    complete(edit after)
    prove keeps_settled(moved, after)
    make_room_for_labels(edit after, tried)
    prove keeps_settled(moved, after)
    prove loses_nothing(start, after) and keeps_old_places(before, start, after, placed)
    prove every id, _ in start.lines {
      if stood_still(before, start, placed, id) and is_settled_as_before(before, start, id) {
        stood_still(before, after, placed, id) and is_settled_as_before(before, after, id)
      }
    }

    finish(edit after, before, placed)
  }
}

// Moves each label that this edit placed at a corner, if there's a place against its line now.
fn move_new_labels_in(edit after: Layout, before: Layout) {
  claim has_same_shapes(old after, after) and identical(after.lines, old after.lines)
  claim every id, rect in (old after).labels {
    after.labels.has(id)
      and if have_ends_stayed(before, after, id) and before.labels.get(id) == rect {
        after.labels.get(id) == rect
      }
  }

  for id, rect in copy after.labels {
    line = after.lines[id]
    if is_against(rect, line) { continue }
    if shared_move(before, after, id) is some((dx, dy))
        and before.labels.get(id)?.shifted(dx, dy) == rect {
      continue
    }

    if find_spot(after, id, line) is some(corner)
        and is_against(label_rect(after.drawn.connector(id).label, corner), line) {
      pin_found(edit after, id, corner)
    }
  }
}

// Moves lines off the forks that this edit has brought them to. `placed` has the lines that it
// didn't have to find. This comes last, since a line that went out of its way any sooner could take
// the only way of another.
fn avoid_forks(edit after: Layout, before: Layout, placed: Map<ConnectorId, Route>) {
  // No arrow loses its line or its label.
  claim has_same_shapes(old after, after) and loses_nothing(old after, after)

  // A settled line that wasn't found or carried by this edit stays.
  claim every id, _ in (old after).lines {
    if stood_still(before, old after, placed, id) and is_settled(old after, id) {
      is_in_place(old after, after, id)
    }
  }

  ids = giving_way(after, before, placed)
  if ids.is_empty() { return }
  tried = copy after

  // Of two lines that could give way, the later one does, and then the other has no need to.
  for id in ids.sorted().reversed() {
    invariant has_same_shapes(tried, after) and loses_nothing(tried, after)
    invariant every still, _ in tried.lines {
      if stood_still(before, tried, placed, still) and is_settled(tried, still) {
        is_in_place(tried, after, still)
      }
    }

    if giving_way(after, before, placed).has(id) { shed_forks(edit after, id) }
  }

  // The lines that moved have left room. Each round adds a line or a label, or else has fewer
  // forks, so the rounds come to an end.
  if after.lines != tried.lines {
    spec shed = after
    complete(edit after)
    prove keeps_settled(shed, after)
    make_room_for_labels(edit after, tried)
    prove keeps_settled(shed, after)
    prove every id, _ in tried.lines {
      if stood_still(before, tried, placed, id) and is_settled(tried, id) {
        is_in_place(tried, after, id)
          and stood_still(before, after, placed, id)
          and is_settled(after, id)
      }
    }

    avoid_forks(edit after, before, placed)
  }
}

// The lines that make a fork and were just found, or that have been carried into one.
fn giving_way(after: Layout, before: Layout, placed: Map<ConnectorId, Route>) -> List<ConnectorId> {
  claim every id in result { not stood_still(before, after, placed, id) }

  var ids = List<ConnectorId>()
  for fork in forks_in(after) {
    for (id, other) in [(fork.first.id, fork.second.id), (fork.second.id, fork.first.id)] {
      is_found = placed.get(id) != after.lines.get(id)
      if is_found or is_carried_against(before, after, id, other) { ids.push_unique(id) }
    }
  }

  ids
}

// Whether the line has moved with its boxes, and the other has stood still or been carried
// elsewhere.
fn is_carried_against(before: Layout, after: Layout, id: ConnectorId, other: ConnectorId) -> Bool {
  step = carried_by(before, after, id) else return false
  step != (0, 0) and carried_by(before, after, other) is some(other_step) and other_step != step
}

// How far the line has gone along with its boxes, if that's all that has happened to it.
fn carried_by(before: Layout, after: Layout, id: ConnectorId) -> (Int, Int)? {
  (dx, dy) = try shared_move(before, after, id)
  if (try before.lines.get(id)).shifted(dx, dy) == after.lines.get(id) { (dx, dy) } else { none }
}

// Gives the connector a line that makes no fork, or failing that one that does without one of them.
fn shed_forks(edit after: Layout, id: ConnectorId) {
  claim has_same_shapes(old after, after) and loses_nothing(old after, after)
  claim every other: ConnectorId {
    other == id
      or (identical(after.lines.get(other), (old after).lines.get(other))
        and after.labels.get(other) == (old after).labels.get(other))
  }

  forks = forks_in(after)
  faced = forks.filter(fork => fork.involves(id)).map(fork => fork.hook_facing(id))
  if faced.is_empty() { return }
  hooks = hooks_in(after).filter(hook => hook.id != id)
  var choices: List<List<Hook>> = [hooks]
  if faced.size > 1 {
    choices.extend(faced.map(shed => hooks.filter(hook => hook == shed or not faced.has(hook))))
  }

  for avoided in choices {
    line = propose(after, id, avoided) else continue
    var tried = copy after
    lay_found(edit tried, id, line)
    if tried.shows_all_of(after) and tried.fits_canvas() and forks_in(tried).size < forks.size {
      after = tried
      return
    }
  }
}
