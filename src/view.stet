// The screen: the canvas, with a status line and a line of hints below it.
import extra/term_ui as ui
import extra/tui { Style }
import ./app { App, Mode, Question }
import ./diagram { Item }
import ./geometry { Rect }
import ./keys
import ./picture { Picture }

// This runs several times for each key, so only a handler may make an edit.
pub fn show(edit state: App) {
  ui.intercept_keys(event => keys.handle(edit state, event))
  ui.with_size((columns, rows) => {
    state.scroll_to_cursor(columns, rows)
    ui.canvas((edit frame) => draw_canvas(edit frame, state))
  })

  if state.mode is :typing(question) {
    ui.panel(title_of(question), height: :fit, () => {
      _ = ui.text_input("answer", edit state.draft, max_rows: 6)
    })
  }

  status_line(state)
  ui.label(hints(state.mode), style: Style { dim: true })
}

table title_of(question: Question) -> Str { :label_for(_) => "Label" }

table hints(mode: Mode) -> Str {
  :browsing              => "b box  e label  HJKL move  u undo  q quit"
  :typing(:label_for(_)) => "Enter done  Ctrl-J new line  Esc cancel"
}

fn draw_canvas(edit frame: tui.Frame, state: App) {
  window = Rect.at(state.origin, frame.columns, frame.rows)
  for at, cell in Picture.new(state.drawn(), window, state.charset).cells {
    frame.put(at.x - window.left, at.y - window.top, cell.text, style_of(state, cell.owner))
  }

  if state.mode is not :typing(_) {
    frame.cursor = (state.cursor.x - window.left, state.cursor.y - window.top)
  }
}

fn style_of(state: App, item: Item) -> Style {
  has_focus = state.focus == item
  Style {
    color: if has_focus { :cyan } else { :usual },
    bold: has_focus,
    reverse: state.marks.has(item),
  }
}

fn status_line(state: App) {
  steps = if state.takes_big_steps { "big steps  " } else { "" }
  ui.row(style: Style { reverse: true }, () => {
    ui.label(" {state.notice}", width: :fill)
    ui.label(" {steps}{state.cursor.x},{state.cursor.y} ")
  })
}
