// The passes that take over the lines and labels from before an edit, with no search.
import ../diagram { ConnectorId }
import ../layout { Layout }
import ./movement { is_relabeled, shared_move }
import ./specs {
  has_only_old_lines, has_same_shapes, is_in_place, is_label_undisturbed, is_undisturbed,
  is_unlabeled, only_adds,
}

// A line whose ends haven't moved stays, unless something is now in its way. These are laid
// first, so that no other line can take their place.
internal fn keep_lines(edit after: Layout, before: Layout) {
  proved require after.lines.is_empty() and after.labels.is_empty()
  claim identical(after.drawn, old after.drawn) and identical(after.outlines, old after.outlines)
  claim every id, line in before.lines {
    if is_undisturbed(before, after, id, line) { identical(after.lines.get(id), line) }
  }

  claim has_only_old_lines(before, after) and after.labels.is_empty()

  for id, line in before.lines {
    invariant identical(after.drawn, old after.drawn)
      and identical(after.outlines, old after.outlines)
    invariant after.labels.is_empty()
    invariant every kept_id, kept in after.lines { identical(before.lines.get(kept_id), kept) }
    invariant every done_id, done in before.lines {
      if not _rest.has(done_id) and is_undisturbed(before, after, done_id, done) {
        identical(after.lines.get(done_id), done)
      }
    }

    if shared_move(before, after, id) == (0, 0) { _ = after.lay_line(id, line) }
  }
}

// The labels of those lines come next, so that no other line can take their places either.
internal fn keep_labels(edit after: Layout, before: Layout) {
  proved require has_only_old_lines(before, after) and after.labels.is_empty()
  claim has_same_shapes(old after, after) and identical(after.lines, old after.lines)
  claim every id, _ in after.lines {
    if is_label_undisturbed(before, after, id) { is_in_place(before, after, id) }
  }

  ids = after.lines.keys()
  for done, id in ids {
    invariant has_same_shapes(old after, after) and identical(after.lines, old after.lines)
    invariant every kept_id, rect in after.labels { before.labels.get(kept_id) == rect }
    invariant every done_id in ids[..done] {
      if is_label_undisturbed(before, after, done_id) and not is_unlabeled(after.drawn, done_id) {
        after.labels.has(done_id)
      }
    }

    prove if is_label_undisturbed(before, after, id) and not is_unlabeled(after.drawn, id) {
      before.labels.get(id) is some(rect) and after.has_room_at(id, rect)
    }

    carry_label(edit after, before, id, 0, 0)
  }
}

// A line whose boxes have moved together goes with them, if there's room.
internal fn carry_lines(edit after: Layout, before: Layout) {
  claim only_adds(old after, after)

  for id, line in before.lines {
    if after.lines.has(id) { continue }
    (dx, dy) = shared_move(before, after, id) else continue
    if (dx, dy) != (0, 0) and after.lay_line(id, line.shifted(dx, dy)) {
      carry_label(edit after, before, id, dx, dy)
    }
  }
}

// Leaves the label where it was on its line, if that's still allowed.
internal fn carry_label(edit after: Layout, before: Layout, id: ConnectorId, dx: Int, dy: Int) {
  if before.labels.get(id) is some(rect) and not is_relabeled(before, after, id) {
    _ = after.pin_label(id, rect.corner().shifted(dx, dy))
  }
}
