# Notes

## Open questions
- Was a way "just as free before the edit" if it ran right next to a box, or across a group, that has
  now left it? Yes, unless the line was spending a bend to keep clear of that. Otherwise dragging a wide
  box across a line, or deleting it, would leave the line bent round nothing.
- What's the "text" of a label whose rows differ in length? The smallest rectangle around all of them.
  So a line can be against a label next to the blanks that pad a short row.

## Rules that must always hold
1. A connector never runs through a box or a label.
2. A connection is never lost silently. If there's no way through, it's kept, the editor says so, and
   its line comes back when there's room.
3. Moving one box doesn't change lines that had no reason to change.
4. Lines meet only where they cross at a right angle, and a crossing never looks like a junction.
5. The exported text is laid out exactly as the canvas is.
6. Undo brings back exactly what was there, lines included.
7. A saved diagram opens exactly as it was, and no work is overwritten or dropped without asking.
8. Every label and name is shown whole, or else the editor warns.
9. No group is empty or inside itself. No arrow names a box or a group that's gone, or joins a group
   to something inside it.
10. Two lines never make a fork without a warning, and there's no such warning without a fork.
11. Avoiding a fork never costs an arrow its line.
12. In both exports, every line can be followed to exactly the boxes or groups that it joins, and has a
    head at just the ends that should have one. A line that ends on an outline never looks like one
    that crosses it.
13. A solid arrow's line never has a blank. A dashed arrow's line always has one, or else there's a
    warning.
14. A signal never loses an edit that the screen has shown, if the rescued file can be written.
15. Moving the whole diagram changes nothing in its export.
16. No label is against only another arrow's line without a warning.

## Other rules
- A line has a reason to change if one of its boxes moved or was resized, something landed on it, its
  label needs room, something left and opened a simpler way through that very space, or `r` was aimed
  at it. If both of its boxes move together, it moves with them, unless that makes a new fork. A label
  stays with a line that stays, unless its words change or something lands on it.
- A way that was just as free before the edit, with room for the label, is no reason to change. A line
  that moves with its boxes judges that from where it was, so it can give up a detour round something
  that it has left behind, but never for what moves with it.
- A group counts as having moved only if all that's in it moved together. Otherwise a line that still
  ends properly on its outline stays, even if the group or a member has left room for a simpler one.
- `w` and `v` leave a line and its label in place, unless that breaks a rule or makes a new fork. Then
  that line is found afresh, and the others stay. If it has no way without the fork, it stays too.
- `w`, `v` and `o` act on the arrow that the cursor or `n` chose if no arrow is marked, even if boxes
  are. Each press is one step to undo, even if nothing looks different.
- `o` switches each of its arrows between solid and dashed, and moves no line or label. A new arrow is
  solid. Saving, copying, `w` and `v` keep an arrow dashed.
- A stretch of a dashed line is a straight run of its cells, without its bends and heads. Every second
  cell of it is blank, counting from the left or the top, but not its last. Where it crosses a line or
  an outline, that cell and the one on each side are drawn, and the count goes on through them. The
  cursor finds the arrow on a blank too. It keeps its blanks where it runs alongside a box, a label, an
  outline or another line.
- A dashed arrow whose line has no blank has a warning that it "looks solid", just before the "look
  joined" warnings. That's no reason for a line to change, even by `r`.
- Boxes may overlap, so that one can be nudged past another. The editor warns for as long as one hides
  part of another.
- Other lines count as being in the way: a line may cross another at a right angle, but never shares a
  stretch or a corner with it. So a very crowded box can have "no way through".
- Lines that are already there keep their places, so a later arrow is the one that has no way through.
- `r` changes no line if the new ones would leave more arrows with no way through, or as many and
  more labels with no room, or as many of both and more forks, or as many of all those and more of its
  own arrows' labels that may be misread. Forks are counted by place, so one pair of arrows can have
  two. Aimed at one arrow, it removes that arrow's forks if it has another way. Even if it keeps a line,
  it moves the label against that line if there's a place.
- There's a fork where one line turns in the cell directly left or right of one where a different line
  turns or has an arrowhead. There's also one where a line turns in the cell just inside an outline,
  directly behind another line's junction, on any side. A turn at either end of a line counts, with or
  without a head. Nothing else is a fork, in either kind of characters.
- A line that's being found takes a way with no fork, however long, if it has one with the other lines
  left where they are. Failing that, it does without those of its forks that it can. Of two new lines,
  the later arrow's gives way. If that way would leave the canvas, the fork stays.
- A missing line or label is worse than a fork, whichever arrow's it is. That's judged within one edit,
  so a line that went round a fork earlier can be in a later arrow's way, like any other. For a label,
  the ways that are tried are the best one and the best loop at each side of the boxes.
- A line that moves with its two boxes is found afresh if it would make a new fork, and the line that
  stood still stays. If it has no better way, it moves with them all the same.
- A line may give up a detour for a fork only if another arrow would otherwise lose its line or its
  label. It doesn't for one that was already missing.
- A fork that's already there is no reason for a line to change.
- Each pair of arrows that makes a fork has one warning, that they "look joined". It comes after the
  other kinds of warning.
- A line may cross a group's outline at a right angle, but doesn't run along it.
- A line never ends at a corner. On a group, it also doesn't end at the name, or where a box or another
  outline covers the outline, and it stays outside that group all the way.
- A line with two heads has at least two cells.
- Two arrows with two heads each could fill a square of two cells by two, where the text wouldn't show
  which heads are pairs. Side by side they're a fork, with its warning. One above the other they aren't
  a fork, and unless they share a box or a group, the second to come there has to go another way,
  whatever the edit. README.md gives the limit that remains on rule 12.
- A loop's ends are different cells that aren't side by side or one above the other, and it never turns
  at an arrowhead. It grows only if its label has no room beside it, by up to ten cells more than the
  label's size. Having fewer heads never leaves its label less room.
- An arrow's label is beside its line. If it doesn't fit there, the line may loop out to make room.
  That's tried again whenever there may be new room for a loop within ten cells of its boxes.
- A label is against a line that's directly above or below its text, or level with it across one blank.
  A corner doesn't count, and a dashed line's blank does. A label that's being placed goes against its
  own line if that has such a place, and otherwise may meet it by a corner.
- A label that's against another arrow's line and not its own has a warning that it "may be misread",
  just before the "looks solid" warnings. That's no reason for a label or a line to move, except by `r`.
- A box is never smaller than its label. One that was snug stays snug when its label changes.
- Labels lose control and invisible characters, and blanks at the ends of their lines. A plain export
  leaves the other characters of a label as they were typed. A group's name is one line.
- A group's outline follows its members. A box that's added or pasted inside the outline joins the
  group. One that's only nudged into it doesn't, and is reported as an overlap.
- A group's outline doesn't grow for an arrow's label. So grouping two boxes that are close together
  can leave their arrow's label out, with a warning, until they're moved apart.
- Deleting a group deletes what's in it, deleting a box deletes its arrows, and a group goes with its
  last member. However a group goes, its own arrows go too, and the editor says how many. It
  counts only the arrows that ended on a group that went, and not those of the boxes in it.
- A copy includes each arrow whose ends are both copied, with its heads. Its line is found afresh.
- A run of nudges, or of resizes, is one step to undo. So is a new item with its first label.
- Saving asks first if the file has changed since it was opened or saved. Exporting asks before it
  replaces anything but this session's own export, and never replaces the diagram.
- An export goes in or below the working folder. It's made in memory, at about 150 bytes for each cell
  that's drawn or inside a box.
- `--print` writes its warnings to standard error, and still exits with 0.
- If a signal ends the editor, unsaved changes go to a new boxes-rescued-N.json in the working folder.
  The key in hand and those that are waiting are dropped. If the terminal has stopped taking output,
  the rescue waits until it takes some or is closed.
- Ctrl-C or a signal enters a label that's being typed, so it's asked about or rescued with the rest.
- The canvas ends a million cells from the origin in each direction. An edit or a file that goes past
  that is refused.
