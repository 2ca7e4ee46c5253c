// What each key does.
import extra/term_ui as ui
import extra/tui { Event, Key }
import ./app { App }
import ./geometry { Direction }

table direction_of(key: Key) -> Direction? {
  :up or :char('k')    => Direction.up
  :down or :char('j')  => Direction.down
  :left or :char('h')  => Direction.left
  :right or :char('l') => Direction.right
  else                 => none
}

// Returns false if the event is left for term_ui, as Ctrl-Z and typing are.
pub fn handle(edit state: App, event: Event) -> Bool {
  :key(key, :plain) = event else return false
  state.notice = ""
  match state.mode {
    :browsing => browse(edit state, key)
    :typing(question) => match key {
      :enter => state.answer(question)
      :escape => state.cancel()
      else => return false
    }
  }

  true
}

fn browse(edit state: App, key: Key) {
  if direction_of(key) is some(direction) { return state.move_cursor(direction) }
  match key {
    :char('b') => state.add_box()
    :char('e') | :enter => state.start_labeling()
    :char('f') => state.toggle_big_steps()
    :char('t') => state.toggle_charset()
    :char('q') => ui.quit()
    else => {}
  }
}
