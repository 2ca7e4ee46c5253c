// What each key does.
import extra/tui { Event, Key, Mods }
import ./app { App, Risk }
import ./diagram { Alignment }
import ./geometry { Direction }

pub const help = """
  Arrows, h j k l   move the cursor           f      big steps, on or off
  Tab, Shift-Tab    next box or group         n      next of its arrows
  Space             mark or unmark            Esc    unmark all, or cancel

  b                 add a box                 c      connect a box or group
  w                 two heads, none or one    v      swap an arrow's ends
  o                 dashed or solid arrow
  e, Enter          edit a label or a name    d      delete
  Shift-arrows,     nudge                     < >    narrower, wider
    H J K L                                   - +    shorter, taller
  a                 line up what's marked     y p    copy, paste
  g G               group, ungroup            i      put what's marked in
  r                 look for better lines              the group that's here
  u U               undo, redo

  s                 save                      x      export: line drawing
  t                 show the other            X      export: plain
                      characters              q      quit

  A key acts on what's marked, or else on what the cursor is on.
  For an arrow that loops back, press c and then Enter without moving.
  """

table direction_of(key: Key) -> Direction? {
  :up or :char('k')    => Direction.up
  :down or :char('j')  => Direction.down
  :left or :char('h')  => Direction.left
  :right or :char('l') => Direction.right
  else                 => none
}

table nudge_of(key: Key, mods: Mods) -> Direction? {
  :up        | :shift => Direction.up
  :down      | :shift => Direction.down
  :left      | :shift => Direction.left
  :right     | :shift => Direction.right
  :char('K') | :plain => Direction.up
  :char('J') | :plain => Direction.down
  :char('H') | :plain => Direction.left
  :char('L') | :plain => Direction.right
  _          | _      => none
}

table alignment_of(key: Key) -> Alignment? {
  :char('l') or :left  => Alignment.left
  :char('c')           => Alignment.center
  :char('r') or :right => Alignment.right
  :char('t') or :up    => Alignment.top
  :char('m')           => Alignment.middle
  :char('b') or :down  => Alignment.bottom
  else                 => none
}

// Returns false if the event is left for term_ui, as Ctrl-Z and typing are.
pub fn handle(edit state: App, event: Event) -> Bool {
  :key(key, mods) = event else return false
  if event is :key(:char('c'), :ctrl) {
    state.keep_draft()
    if not state.has_unsaved_changes() { return false }
    state.quit()
    return true
  }

  if mods is not :plain | :shift { return false }
  state.say("")
  match state.mode {
    :browsing => browse(edit state, key, mods)
    :connecting(from) => match key {
      :enter | :char('c') => state.finish_connecting(from)
      :escape => state.cancel()
      else => navigate(edit state, key, mods)
    }
    :aligning => if alignment_of(key) is some(alignment) {
      state.align(alignment)
    } else {
      state.cancel()
    }
    :confirming(risk) => decide(edit state, risk, key)
    :reading_help => match key {
      :up | :down | :page_up | :page_down => return false
      else => state.cancel()
    }
    :typing(question) => match key {
      :enter => state.answer(question)
      :escape => state.cancel()
      else => return false
    }
  }

  true
}

fn browse(edit state: App, key: Key, mods: Mods) {
  if nudge_of(key, mods) is some(direction) { return state.nudge(direction) }
  match key {
    :char('b') => state.add_box()
    :char('e') | :enter => state.start_labeling()
    :char('c') => state.start_connecting()
    :char('w') => state.step_heads()
    :char('v') => state.swap_ends()
    :char('o') => state.toggle_dashes()
    :char('a') => state.start_aligning()
    :char('y') => state.copy_targets()
    :char('p') => state.paste()
    :char('g') => state.group()
    :char('G') => state.ungroup()
    :char('i') => state.regroup()
    :char('n') => state.focus_next_connector()
    :char('r') => state.redo_lines()
    :char(' ') => state.toggle_mark()
    :escape => state.cancel()
    :char('>') => state.resize(:right)
    :char('<') => state.resize(:left)
    :char('+' | '=') => state.resize(:down)
    :char('-') => state.resize(:up)
    :char('d') | :delete => state.delete()
    :char('u') => state.undo()
    :char('U') => state.redo()
    :char('t') => state.toggle_charset()
    :char('q') => state.quit()
    :char('x') => state.start_exporting(:lines)
    :char('X') => state.start_exporting(:plain)
    :char('?') => state.show_help()
    :char('s') => state.submit(:save)
    else => navigate(edit state, key, mods)
  }
}

fn navigate(edit state: App, key: Key, mods: Mods) {
  if direction_of(key) is some(direction) { return state.move_cursor(direction) }
  match key {
    :tab => state.jump(if mods is :shift { -1 } else { 1 })
    :char('f') => state.toggle_big_steps()
    else => {}
  }
}

fn decide(edit state: App, risk: Risk, key: Key) {
  match (risk, key) {
    (:losing_changes, :char('y')) => state.submit(:save_and_quit)
    (:losing_changes, :char('n')) => state.submit(:quit)
    (:overwriting(request), :char('y')) => state.submit(request, may_overwrite: true)
    (_, :char('n') | :escape) => state.cancel()
    else => {}
  }
}
