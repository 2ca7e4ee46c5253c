// Long sessions of random keys, for the tests that check a rule after each edit.
import random
import ./app { App, Mode }
import ./diagram { ConnectorId, Item }
import ./driver { Driver }
import ./layout { Layout }
import ./route { Route }

// The later ones have wide characters, combining marks, and several characters that make one glyph.
const labels = [
  "",
  "",
  "",
  "A",
  "NAME",
  "TWO\nLINES",
  "A LONGER ONE",
  "日本語",
  "CAFE\u{301}\n\n幅 A",
  "👨\u{200d}👩\u{200d}👧❤\u{fe0f}🇳🇴",
  "क्षत्रिय \u{1112}\u{1161}\u{11ab}",
]

// What one key did. `targets` is what was marked, or else what the cursor was on.
pub data Change {
  key: Char,
  mode: Mode = :browsing,
  targets: List<Item> = [],
  before: Layout,
  after: Layout,
}

// After a, the same key lines boxes up on the right.
pub fn Change.redoes_lines(self) -> Bool { @key == 'r' and @mode is :browsing }

// The arrow's line from before the key, turned round if that swapped its ends.
pub fn Change.old_line(self, id: ConnectorId) -> Route? {
  line = try @before.lines.get(id)
  if @key == 'v' and @targets.has(:connector(id)) {
    Route.through(line.points.reversed())
  } else {
    line
  }
}

type Session { editor: Driver, rng: random.Rng, changes: List<Change> = [] }

// Drawing the screen is much of a session's time, so it's small unless the test looks at the
// canvas.
const small_screen = (40, 6)

fn Session.new(seed: u32, size: (Int, Int)) -> Session {
  Session { editor: Driver("", size), rng: random.new(seed) }
}

// Presses the keys one at a time, and notes each that changes the layout.
fn Session.press(edit self, keys: Str) {
  for key in keys.chars {
    before = copy @editor.state.laid()
    mode = copy @editor.state.mode
    var targets = copy @editor.state.marks
    if targets.is_empty() and @editor.state.focus is some(item) { targets.push(item) }
    @editor.press("{key}")
    after = @editor.state.laid()
    if after != before { @changes.push(Change { key, mode, targets, before, after }) }
  }
}

// Types in place of the label that's being asked for, if one is.
fn Session.type_label(edit self) {
  if @editor.state.mode is not :typing(_) { return }
  @editor.state.draft = ""
  @editor.press(labels[@rng.below(labels.size)])
  @press("\r")
}

// Puts the cursor anywhere in a space that's small enough for things to get in each other's way.
fn Session.wander(edit self) { @editor.walk_to(@rng.below(60), @rng.below(24)) }

// Tabs to the next group, if there is one.
fn Session.focus_on_group(edit self) {
  if @editor.state.drawn().groups.is_empty() { return }
  while @editor.state.focus is not some(:group(_)) { @press("\t") }
}

fn Session.one_of(edit self, choices: [Str]) -> Text { choices[@rng.below(choices.size)] }

// Makes one edit, which is one step to undo.
fn Session.edit_at_random(edit self) {
  pick = "\t".repeat(1 + @rng.below(4))
  mark_two = "{pick} \t "
  nudge = @one_of(["H", "J", "K", "L"])
  resize = @one_of([">>>", ">><", "++", "++-"])
  match if @editor.state.drawn().boxes.size < 4 { 0 } else { @rng.below(44) } {
    0 | 1 => {
      @wander()
      @press("b")
    }
    2..=8 => @press("{pick}c{pick}\r")
    9..=12 => @press(pick + nudge.repeat(1 + @rng.below(2)))
    13 => @press("{pick}f{@one_of([nudge, nudge, ">", "+"])}f")
    14 => @press(mark_two + nudge)
    15 => @press("{mark_two}\t f{nudge}f")
    16 => @press(pick + resize)
    17 => @press(mark_two + "g")
    18 => @press(mark_two + "a" + @one_of(["l", "c", "r", "t", "m", "b"]))
    19 | 20 => @press(pick + "ne")
    21 => @press(pick + @one_of(["d", "nd"]))
    22 => @press(pick + "e")
    23 => @press(@one_of([pick, "{pick}n", mark_two]) + "r")
    24 => {
      @wander()
      @press("r")
    }
    25 => {
      @focus_on_group()
      @press(@one_of(["G", "G", "g", "e", "d", nudge]))
    }
    29..=33 => @press(pick + @one_of(["n", "nn", "n n "]) + @one_of(["w", "w", "v"]))
    34..=36 => @press(pick + "c\r")
    37..=39 => {
      @focus_on_group()
      @press("c{@one_of([pick, pick, ""])}\r")
    }
    40..=43 => @press(pick + @one_of(["n", "nn", "n n "]) + "o")
    else => {
      @press(mark_two + @one_of(["y", ""]))
      @wander()
      @press(if @editor.state.marks.is_empty() { "p" } else { "i" })
    }
  }

  @type_label()
  @press("\x1b\x1b")
}

const edits_per_session = 50

// Calls `check` with the editor after each edit, and with the layout from before it.
pub fn each_edit(seed: u32, check: fn(edit Driver, Layout)) {
  each_edit_on(small_screen, seed, check)
}

pub fn each_edit_on(screen_size: (Int, Int), seed: u32, check: fn(edit Driver, Layout)) {
  var session = Session(seed, screen_size)
  for _ in 0..edits_per_session {
    before = copy session.editor.state.laid()
    session.edit_at_random()
    check(edit session.editor, before)
  }
}

// What each key of a session did. An edit can take several, as a box and its label do.
pub fn random_changes(seed: u32) -> List<Change> {
  var session = Session(seed, small_screen)
  for _ in 0..edits_per_session { session.edit_at_random() }
  session.changes
}

// The same for a session that opens one of the tangles, which usually has forks in it.
pub fn tangled_changes(seed: u32, tangle: fn(edit random.Rng) -> Layout) -> List<Change> {
  var session = Session(seed, small_screen)
  session.editor.state = App.new(tangle(edit session.rng), "")
  for _ in 0..edits_per_session / 2 { session.edit_at_random() }
  session.changes
}

test "the sessions change the layout by every key that can" {
  set_time_limit(120s)
  var pressed = Set<(Char, Bool)>()
  for seed in 0..32 {
    pressed.extend(random_changes(u32(seed)).map(change => (change.key, change.mode is :aligning)))
  }

  expect "b\rHJKL<>+-dgGiprwvo".char_list().filter(key => not pressed.has((key, false))) == []
  expect "lcrtmb".char_list().filter(key => not pressed.has((key, true))) == []
}
