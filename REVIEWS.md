# Reviews

## 2027-01-07, of 747fe91
Four bugs were found, all in the built program. None is in the dashes.

### Bugs, worst first
**1. A signal that comes while the editor is busy loses all unsaved work.**
- Input: `large_diagram()` of test/large.py, with its groups replaced by one that holds all 1,000 boxes.
  Open it, which puts the cursor on that group. Press `e`, type a word and press Enter. Press `L`, and a
  second later send SIGTERM or SIGHUP. It also happens with 300 boxes (20 columns and 15 rows), if `L`
  is pressed 30 times, as by holding it down, and the terminal is then closed with a SIGHUP.
- Right: the changes go to boxes-rescued-1.json, by NOTES.md and its rule 7. They do if `L` isn't pressed.
- Seen: after 5 seconds it ends with "stopped: the grace period after a signal ran out". There's no
  rescued file, and the word is lost. A user is likeliest to close the editor just when it seems stuck.

**2. Lines change when nothing has given them a reason.**
- Input: open this file, and press `L` to nudge the group, which is the whole diagram.

      {"boxes":[{"x":0,"y":12},{"x":32,"y":6},{"x":16,"y":12}],"groups":[{"boxes":[0,1,2]}],
       "connectors":[{"from":2,"to":0},{"from":0,"to":2},{"from":0,"to":1}]}

- Right: the same picture, one cell to the right. NOTES.md says that a line moves with its boxes when
  both move together, and no way has opened, since everything moved.
- Seen: the second arrow leaves its box at another cell, so the box's top goes from `┌─┴┴──┐` to
  `┌─┴─┴─┐`. In 99 of 700 random diagrams of 3 to 6 boxes, a line changed within four nudges of the whole
  diagram, whether it was grouped or just marked. In bug 1's diagram, one `L` changes 259 of the 1,000.
- One box can do it too, against SPEC.md and rule 3, though far more rarely. Open this file, and press
  Tab and `L`. That moves the box at 0,5, which has no arrows. The third arrow's head goes from 16,9 to
  15,9, though that way was just as free before.

      {"boxes":[{"x":13,"y":0},{"x":13,"y":10},{"x":0,"y":10},{"x":0,"y":5}],
       "connectors":[{"from":1,"to":2},{"from":2,"to":1},{"from":2,"to":1},{"from":1,"to":0}]}

**3. Moving a large group takes up to half a minute for each key.**
- Input: bug 1's diagram, and `L`. No arrow is blocked.
- Right: about a second at most, since no line has to change. Finding all of its lines afresh with `r`
  takes 1.2 seconds, and README.md gives 25 ms for a nudge in a diagram of this size.
- Seen: 35 seconds, and 20 more for a `J` after it, so moving it ten cells would take minutes. With 300
  boxes a nudge takes 1.3 to 1.9 seconds, and with 100 it takes 0.2.

**4. Four heads can still be drawn in a square, and that diagram opens differently.**
- Input: open this file. Press Tab, Tab, Space, Tab and Space to mark the two lower boxes, and then `K`.

      {"boxes":[{"x":3,"y":9},{"x":10,"y":7},{"x":12,"y":11},{"x":5,"y":13}],
       "connectors":[{"from":0,"to":1,"heads":"two","line":[[10,10],[11,10]]},
                     {"from":3,"to":2,"heads":"two","line":[[10,12],[11,12]]}]}

- Right: the second arrow goes another way, as README.md and NOTES.md say, and a saved diagram opens as
  it was (rules 12 and 7).
- Seen: the export has `◄▲` directly over `▼►`, and there's no warning. After `s`, the file has the
  second line at 10,11 and 11,11, but opening or printing it puts that line at 12,13 and 13,13.

### For the owner to decide
Each of these was tried. All but the first are gaps that README.md or NOTES.md names.
- A diagram can't be opened through a link that leads out of the working folder, such as
  `plan.json -> ../other/plan.json`, though `../other/plan.json` itself opens. The message says that
  access is denied, and tells the user to edit package.stet.
- If another program writes the file while the editor is asking whether to overwrite it, `y` replaces
  that later version too.
- A turn behind a junction gives `X +----+.-+ A`, with no warning. It reads as a line from X to A, but
  X is joined to the group, and A to another box.
- `◄│▲` over `▼│►` is drawn with no warning. It took a hand-written file, with two of the heads on groups.
- Grouping two boxes that are three cells apart leaves out their arrow's long label, with a warning.
- Printing a box of 2,000 by 1,000 cells takes 320 MB, and nothing limits that.

### Tried, with nothing else found
- 142,000 random files with groups, loops, all kinds of heads, labels and dashes, looking for a panic or
  a slow `--print`.
- 2,700 random sessions on a terminal, with 107,000 edits, looking for a panic or a slow key. After every
  second edit the saved file was opened and saved again, and it came out the same.
- `o` on a blank, and with `u`, `v`, `w` and nudges. Labels with emoji, and in Arabic, Indic and East
  Asian scripts. Pasted text with line breaks.
- Files that were empty, cut short, piped in or changed while open. Exports to a folder, to a missing
  one, outside the working folder, and to a link to the diagram. SIGTERM, SIGHUP, SIGINT and SIGQUIT
  while a label was half typed.

Denied permissions weren't tried, since the review ran as root.
