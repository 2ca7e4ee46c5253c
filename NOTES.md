# Notes

## Open questions
- May a line give up a detour for a fork, if another arrow needs the detour's room? The rule on detours
  says no, but avoiding a fork must never cost an arrow its line. So it does, with the usual warning,
  if the other would lose its line or label. It doesn't for one that was already missing.

## Rules that must always hold
1. A connector never runs through a box or a label.
2. A connection is never lost silently. If there's no way through, it's kept, the editor says so, and
   its line comes back when there's room.
3. Moving one box doesn't change lines that had no reason to change.
4. Lines meet only where they cross at a right angle, and a crossing never looks like a junction.
5. The exported text is laid out exactly as the canvas is.
6. Undo brings back exactly what was there, lines included.
7. A saved diagram opens exactly as it was, and no work is overwritten or dropped without asking.
8. Every label and name is shown whole, or else the editor warns.
9. No group is empty or inside itself, and no connector names a box that's gone.
10. Two lines never make a fork without a warning, and there's no such warning without a fork.
11. Avoiding a fork never costs an arrow its line.

## Other rules
- A line has a reason to change if one of its boxes moved or was resized, something landed on it, its
  label needs room, something left and opened a simpler way through that very space, or `r` was aimed
  at it. If both of its boxes move together, it moves with them, unless that makes a new fork. A label
  stays with a line that stays, unless its words change or something lands on it.
- Boxes may overlap, so that one can be nudged past another. The editor warns for as long as one hides
  part of another.
- Other lines count as being in the way: a line may cross another at a right angle, but never shares a
  stretch or a corner with it. So a very crowded box can have "no way through".
- Lines that are already there keep their places, so a later arrow is the one that has no way through.
- `r` changes nothing if the new lines would leave more arrows with no way through, or as many and
  more labels with no room, or as many of both and more forks. Forks are counted by place, so one pair
  of arrows can have two. Aimed at one arrow, it removes that arrow's forks if it has another way.
- There's a fork where one line turns in the cell directly left or right of one where a different line
  turns or has its arrowhead. A turn in a line's first cell or at its arrowhead counts. Nothing else is
  a fork, in either kind of characters.
- A line that's being found takes a way with no fork, however long, if it has one with the other lines
  left where they are. Failing that, it does without those of its forks that it can. Of two new lines,
  the later arrow's gives way. If that way would leave the canvas, the fork stays.
- A missing line or label is worse than a fork, whichever arrow's it is. That's judged within one edit,
  so a line that went round a fork earlier can be in a later arrow's way, like any other. For a label,
  the ways that are tried are the best one and the best loop at each side of the boxes.
- A line that moves with its two boxes is found afresh if it would make a new fork, and the line that
  stood still stays. If it has no better way, it moves with them all the same.
- No line gives up a detour if that would make a fork, unless another arrow would otherwise lose its
  line or its label.
- A fork that's already there is no reason for a line to change.
- Each pair of arrows that makes a fork has one warning, that they "look joined". It comes after the
  other kinds of warning.
- A line may cross a group's outline at a right angle, but doesn't run along it.
- An arrow joins two different boxes, and never at a corner.
- An arrow's label is beside its line. If it doesn't fit there, the line may loop out to make room.
  That's tried again whenever there may be new room for a loop within ten cells of its boxes.
- A box is never smaller than its label. One that was snug stays snug when its label changes.
- Labels lose control and invisible characters, and blanks at the ends of their lines. A plain export
  leaves the other characters of a label as they were typed. A group's name is one line.
- A group's outline follows its members. A box that's added or pasted inside the outline joins the
  group. One that's only nudged into it doesn't, and is reported as an overlap.
- A group's outline doesn't grow for an arrow's label. So grouping two boxes that are close together
  can leave their arrow's label out, with a warning, until they're moved apart.
- Deleting a group deletes what's in it, deleting a box deletes its arrows, and a group goes with its
  last member.
- A copy includes the arrows between the copied boxes, and their lines are found afresh.
- A run of nudges, or of resizes, is one step to undo. So is a new item with its first label.
- Saving asks first if the file has changed since it was opened or saved. Exporting asks before it
  replaces anything but this session's own export, and never replaces the diagram.
- An export goes in or below the working folder. It's made in memory, at about 150 bytes for each cell
  that's drawn or inside a box.
- `--print` writes its warnings to standard error, and still exits with 0.
- If a signal ends the editor, unsaved changes go to a new boxes-rescued-N.json in the working folder.
- Ctrl-C or a signal enters a label that's being typed, so it's asked about or rescued with the rest.
- The canvas ends a million cells from the origin in each direction. An edit or a file that goes past
  that is refused.
