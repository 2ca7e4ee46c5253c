// What each key does.
import extra/term_ui as ui
import extra/tui { Event, Key }
import ./app { App }
import ./geometry { Direction }

table direction_of(key: Key) -> Direction? {
  :up or :char('k')    => Direction.up
  :down or :char('j')  => Direction.down
  :left or :char('h')  => Direction.left
  :right or :char('l') => Direction.right
  else                 => none
}

// Returns false if the event is left for term_ui, as Ctrl-Z is.
pub fn handle(edit state: App, event: Event) -> Bool {
  :key(key, :plain) = event else return false
  if direction_of(key) is some(direction) {
    state.move_cursor(direction)
    return true
  }

  match key {
    :char('b') => state.add_box()
    :char('f') => state.toggle_big_steps()
    :char('t') => state.toggle_charset()
    :char('q') => ui.quit()
    else => return false
  }

  true
}
