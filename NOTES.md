# Notes

## Rules that must always hold
1. A connector never runs through a box or a label.
2. A connection is never lost silently. If there's no way through, it's kept, the editor says so, and
   its line comes back when there's room.
3. Moving one box doesn't change lines that had no reason to change, and moving the whole diagram
   changes nothing in its export.
4. In both exports, every line can be followed to exactly the boxes or groups that it joins, and has a
   head at just the ends that should have one. Lines meet only where they cross at a right angle, and
   neither a crossing nor a junction ever looks like the other. README.md gives the limit that remains,
   for four heads in a square.
5. Two lines have a warning that they look joined exactly when they make a fork. Avoiding a fork never
   costs an arrow its line.
6. A solid arrow's line never has a blank. A dashed arrow's line always has one, or else there's a
   warning.
7. Every label and name is shown whole, and no label is against only another arrow's line, or else
   there's a warning.
8. The exported text is laid out exactly as the canvas is.
9. No group is empty or inside itself. No arrow names a box or a group that's gone, or joins a group
   to something inside it.
10. Undo brings back exactly what was there, lines included.
11. A saved diagram opens exactly as it was, and no work is overwritten or dropped without asking. A
    signal never loses an edit that the screen has shown, if the rescued file can be written.

## Other rules

### Where a line may go
- A line may cross another line or a group's outline, but never shares a stretch or a corner with one.
  Lines that are already there keep their places, so a later arrow is the one that has no way through.
- A line never ends at a corner. On a group, it also doesn't end at the name, or where a box or another
  outline covers the outline, and it stays outside that group all the way.
- A line with two heads has at least two cells. Of two such lines whose heads would fill a square, one
  pair above the other, the second to come there has to go another way, unless they share a box or a
  group. Side by side, they're a fork.
- A loop's ends are different cells that aren't side by side or one above the other, and it never turns
  at an arrowhead.

### When a line changes
A line stays where it is, or moves with its two boxes if they move together. A group counts as having
moved only if all that's in it moved together. Only these are reasons for a line to change:
- **Its ends parted.** One of its boxes moved without the other, or was resized. A line that still ends
  properly on a reshaped outline stays, even if the group or a member has left room for a simpler one.
- **Something landed on it,** or it was carried into something.
- **Its label needs room.**
- **Something left, and opened a simpler way through that very space.** A way that was just as free
  before, with room for the label, is no reason. One that ran right next to a box or across a group
  counts as just as free, unless the line was spending a bend to keep clear of that. A line that moves
  with its boxes judges all this from where it was, so it can give up a detour round something that it
  has left behind, but never for what moves with it.
- **`w` or `v` made it break a rule, or it has a new fork** from those keys or from being carried. That
  line is found afresh, and the others stay. If it has no way without the fork, it stays too.
- **`r` was aimed at it.** That changes no line if the new ones would be worse. What counts is first
  the arrows with no way through, then the labels with no room, then the forks, and last its own arrows'
  labels that may be misread. Aimed at one arrow, `r` removes that arrow's forks if it has another way.

### Forks
- There's a fork where one line turns in the cell directly left or right of one where a different line
  turns or has an arrowhead. There's also one where a line turns in the cell just inside an outline,
  directly behind another line's junction, on any side. A turn at either end of a line counts, with or
  without a head. Forks are counted by place, so a pair of arrows can have two, but it has one warning.
- A line that's being found takes a way with no fork, however long, if it has one with the other lines
  left where they are. Failing that, it does without those of its forks that it can. Of two new lines,
  the later arrow's gives way. If that way would leave the canvas, the fork stays.
- A missing line or label is worse than a fork, whichever arrow's it is. That's judged within one edit,
  so a line that went round a fork earlier can be in a later arrow's way, like any other. A line gives
  up a detour for a way with a fork only if another arrow would otherwise lose a line or a label that
  wasn't already missing.

### An arrow's label
- A label is beside its line. It's against a line that's directly above or below its text, or level with
  it across one blank. Its text is the smallest rectangle around all of its rows. A corner doesn't
  count, and a dashed line's blank does.
- A label that's being placed goes against its own line if that has such a place, and otherwise may meet
  it by a corner. It then stays with a line that stays, unless its words change or something lands on
  it. `r` moves it against its line if there's a place, even if the line is kept.
- If a label doesn't fit beside the best line, the best loop at each side of the boxes is tried. That's
  done again whenever there may be new room within ten cells of the boxes. An arrow that's itself a loop
  may also grow, only for its label, by up to ten cells more than the label's size. Having fewer heads
  never leaves a loop's label less room.

### Dashes
- A stretch of a dashed line is a straight run of its cells, without its bends and heads. Every second
  cell of it is blank, counting from the left or the top, but not its last. Where it crosses a line or
  an outline, that cell and the one on each side are drawn, and the count goes on through them. The
  cursor finds the arrow on a blank too.
- A new arrow is solid, and only `o` changes that. Dashes move no line or label, and looking solid is no
  reason for a line to change, even by `r`.

### Boxes and groups
- A box is never smaller than its label. One that was snug stays snug when its label changes.
- Labels lose control and invisible characters, and blanks at the ends of their lines. A plain export
  leaves the other characters of a label as they were typed. A group's name is one line.
- Boxes may overlap, so that one can be nudged past another. There's a warning for as long as one hides
  part of another.
- A group's outline follows its members. A box that's added or pasted inside the outline joins the
  group. One that's only nudged into it doesn't, and is reported as an overlap.
- Deleting a group deletes what's in it, deleting a box deletes its arrows, and a group goes with its
  last member. However a group goes, its own arrows go too, and the editor says how many. It doesn't
  count those of the boxes in it.
- A copy includes each arrow whose ends are both copied, with its heads and dashes. Its line is found
  afresh.
- The canvas ends a million cells from the origin in each direction. An edit or a file that goes past
  that is refused.

### Keys, warnings and files
- `w`, `v` and `o` act on each marked arrow. If no arrow is marked, they act on the one that the cursor
  or `n` chose, even if boxes are marked.
- A run of nudges, or of resizes, is one step to undo. So is a new item with its first label, and each
  press of `w`, `v` or `o`, even if nothing looks different.
- Warnings come in this order: no way through, no room for a label, overlap, may be misread, looks
  solid, and look joined. `--print` writes them to standard error, and still exits with 0.
- Saving asks first if the file has changed since it was opened or saved. An export goes in or below the
  working folder, and never replaces the diagram. It asks before it replaces anything but this session's
  own export.
- Ctrl-C or a signal enters a label that's being typed, so it's asked about or rescued with the rest. A
  signal drops the key in hand and those that are waiting. If the terminal has stopped taking output,
  the rescue waits until it takes some or is closed.
