# Reviews

## 2027-01-07, of 747fe91
Four bugs were found, all in the built program. None is in the dashes.

### Bugs, worst first
**1. A signal that comes while the editor is busy loses all unsaved work.**
- Input: `large_diagram()` of test/large.py, with its groups replaced by one that holds all 1,000 boxes.
  Open it, which puts the cursor on that group. Press `e`, type a word and press Enter. Press `L`, and a
  second later send SIGTERM or SIGHUP. It also happens with 300 boxes (20 columns and 15 rows), if `L`
  is pressed 30 times, as by holding it down, and the terminal is then closed with a SIGHUP.
- Right: the changes go to boxes-rescued-1.json, by NOTES.md and its rule 7. They do if `L` isn't pressed.
- Seen: after 5 seconds it ends with "stopped: the grace period after a signal ran out". There's no
  rescued file, and the word is lost. A user is likeliest to close the editor just when it seems stuck.

**2. Lines change when nothing has given them a reason.**
- Input: open this file, and press `L` to nudge the group, which is the whole diagram.

      {"boxes":[{"x":0,"y":12},{"x":32,"y":6},{"x":16,"y":12}],"groups":[{"boxes":[0,1,2]}],
       "connectors":[{"from":2,"to":0},{"from":0,"to":2},{"from":0,"to":1}]}

- Right: the same picture, one cell to the right. NOTES.md says that a line moves with its boxes when
  both move together, and no way has opened, since everything moved.
- Seen: the second arrow leaves its box at another cell, so the box's top goes from `┌─┴┴──┐` to
  `┌─┴─┴─┐`. In 99 of 700 random diagrams of 3 to 6 boxes, a line changed within four nudges of the whole
  diagram, whether it was grouped or just marked. In bug 1's diagram, one `L` changes 259 of the 1,000.
- One box can do it too, against SPEC.md and rule 3, though far more rarely. Open this file, and press
  Tab and `L`. That moves the box at 0,5, which has no arrows. The third arrow's head goes from 16,9 to
  15,9, though that way was just as free before.

      {"boxes":[{"x":13,"y":0},{"x":13,"y":10},{"x":0,"y":10},{"x":0,"y":5}],
       "connectors":[{"from":1,"to":2},{"from":2,"to":1},{"from":2,"to":1},{"from":1,"to":0}]}

**3. Moving a large group takes up to half a minute for each key.**
- Input: bug 1's diagram, and `L`. No arrow is blocked.
- Right: about a second at most, since no line has to change. Finding all of its lines afresh with `r`
  takes 1.2 seconds, and README.md gives 25 ms for a nudge in a diagram of this size.
- Seen: 35 seconds, and 20 more for a `J` after it, so moving it ten cells would take minutes. With 300
  boxes a nudge takes 1.3 to 1.9 seconds, and with 100 it takes 0.2.

**4. Four heads can still be drawn in a square, and that diagram opens differently.**
- Input: open this file. Press Tab, Tab, Space, Tab and Space to mark the two lower boxes, and then `K`.

      {"boxes":[{"x":3,"y":9},{"x":10,"y":7},{"x":12,"y":11},{"x":5,"y":13}],
       "connectors":[{"from":0,"to":1,"heads":"two","line":[[10,10],[11,10]]},
                     {"from":3,"to":2,"heads":"two","line":[[10,12],[11,12]]}]}

- Right: the second arrow goes another way, as README.md and NOTES.md say, and a saved diagram opens as
  it was (rules 12 and 7).
- Seen: the export has `◄▲` directly over `▼►`, and there's no warning. After `s`, the file has the
  second line at 10,11 and 11,11, but opening or printing it puts that line at 12,13 and 13,13.

### For the owner to decide
Each of these was tried. All but the first are gaps that README.md or NOTES.md names.
- A diagram can't be opened through a link that leads out of the working folder, such as
  `plan.json -> ../other/plan.json`, though `../other/plan.json` itself opens. The message says that
  access is denied, and tells the user to edit package.stet.
- If another program writes the file while the editor is asking whether to overwrite it, `y` replaces
  that later version too.
- A turn behind a junction gives `X +----+.-+ A`, with no warning. It reads as a line from X to A, but
  X is joined to the group, and A to another box.
- `◄│▲` over `▼│►` is drawn with no warning. It took a hand-written file, with two of the heads on groups.
- Grouping two boxes that are three cells apart leaves out their arrow's long label, with a warning.
- Printing a box of 2,000 by 1,000 cells takes 320 MB, and nothing limits that.

### Tried, with nothing else found
- 142,000 random files with groups, loops, all kinds of heads, labels and dashes, looking for a panic or
  a slow `--print`.
- 2,700 random sessions on a terminal, with 107,000 edits, looking for a panic or a slow key. After every
  second edit the saved file was opened and saved again, and it came out the same.
- `o` on a blank, and with `u`, `v`, `w` and nudges. Labels with emoji, and in Arabic, Indic and East
  Asian scripts. Pasted text with line breaks.
- Files that were empty, cut short, piped in or changed while open. Exports to a folder, to a missing
  one, outside the working folder, and to a link to the diagram. SIGTERM, SIGHUP, SIGINT and SIGQUIT
  while a label was half typed.

Denied permissions weren't tried, since the review ran as root.

## 2027-01-07, a second review, of 038b796
This looked where the review above didn't, and found one more bug. The code hasn't changed since that
review, so its four bugs weren't tried again.

### Bug
**5. An arrow's label can read as another arrow's, with no warning.**
- Input: print or open this file. Adding the two arrows with `c`, in this order, does the same.

      {"boxes":[{"x":11,"y":6,"label":"A"},{"x":24,"y":5,"label":"B"},{"x":12,"y":0,"label":"C"}],
       "connectors":[{"from":1,"to":0,"label":"reads on demand"},{"from":0,"to":2}]}

- Right: the words read as the label of the arrow from B to A, or else there's a warning. SPEC.md has an
  arrow "carry its own label", and NOTES.md puts that beside its line. There's a clear place for it
  under that line, with `"label_at":[18,8]`.
- Seen: the words start right beside the line from A to C, and only the corner of their margin touches
  their own line. The text is exactly what's printed if the arrow from A to C has the label there
  instead. `r` changes nothing, whether it's aimed at the arrow or at the whole diagram.

                 ┌─────┐
      ╭─────────►│  C  │
      │          └─────┘
      │
      │
      │ reads on demand      ┌─────┐
      │         ┌─────┐ ╭────┤  B  │
      ╰─────────┤  A  │◄╯    └─────┘
                └─────┘

- Two boxes are enough. With A at 0,0, B at 13,1 and two arrows from B to A, the first one's label
  "retry" is beside the second one's line. In 67 of 30,000 random diagrams, with 2 to 4 boxes and 2 to 4
  arrows, a label lay along another arrow's line and barely touched its own.

### For the owner to decide
Each of these was seen.
- A label can be just as close to another line as to its own, and two labels can be stacked so that they
  read as one. Neither has a warning. With A at 12,5, B at 2,1 and three arrows from A to B labeled
  "retry", "error" and "yes", "retry" is directly over "yes". Labels were stacked in 351 of the 30,000.
- If the working folder has been removed, closing the terminal loses the unsaved work, even though the
  diagram is in another folder where `s` still works. The rescue tries no other folder.
- A rescued file can be read by everyone (mode 644), even if the diagram is private (600).
- `new/plan.json` opens with no complaint when there's no folder `new`, and then every save fails. There's
  no way to save under another name, so the user has to make the folder from outside the editor.
- `r` on an arrow can take away that arrow's own line, and give its way to an earlier arrow that had none.
  NOTES.md allows it, since it only counts them. There's a warning, and `u` is the way back.
- Four heads in a square are kept if the two arrows share a box, though NOTES.md says that the second goes
  another way. `◄▲` over `◄▼` can be paired only by knowing that a loop's ends never adjoin. It took a
  hand-written file: A at 0,0 and 4 high, B at 7,-2 and C at 7,3, with lines at 7,1 to 8,1 and 7,2 to 8,2.

### Tried, with nothing else found
- A real shell in tmux: closing the window, and Ctrl-Z followed by `fg`, `bg`, `kill`, `exit` or closing
  it. The work was kept each time. Resizing down to one cell, other values of TERM, and the C locale.
- Two editors on one file. Saving through a link, outside the working folder, past a limit on file size,
  and after the folder was renamed. Exporting to a pipe and through a linked folder. A file with a byte
  order mark, and one with the largest and smallest 32-bit numbers.
- Tab, undo and paging keys in the label's field, a paste outside it, and Persian and half-width Japanese.
- 3,000 sessions of up to 30 edits, mostly on crowded diagrams, looking for lines that `w`, `v`, `r` or
  `G` takes away. They also looked for a panic that the screen's library catches, which wouldn't end the
  program. `w` can leave a crowded loop with no way through, with its warning.
- Speed with 1,000 boxes, for copying, pasting, deleting, grouping, lining up and resizing many at once.
  The slowest key was `G` on 480 boxes, at 3 seconds. Also 16 boxes that are all joined, 100 arrows from
  one box, 25 loops and 100 nested groups. The worst was 400 boxes with 600 random arrows, 158 of them
  with no way through, where a nudge took 2 to 9 seconds.

Denied permissions weren't tried here either, since this review also ran as root.
