// The screen: the canvas, with a status line and a line of hints below it.
import unicode
import extra/term_ui as ui
import extra/tui { Style }
import ./app { App, Mode, Question }
import ./diagram { Item }
import ./geometry { Rect }
import ./keys
import ./picture { Picture }
import ./problems { Problem, describe, problems_in }

// This runs several times for each key, so only a handler may make an edit.
pub fn show(edit state: App) {
  ui.intercept_keys(event => keys.handle(edit state, event))
  troubles = problems_in(state.laid())
  if state.mode is :reading_help {
    ui.panel("Keys", height: :fill, padding: (1, 0), () => ui.scroll("help", () => {
      for line in keys.help.lines() { ui.label(line) }
    }))

    return ui.label(hints(state.mode))
  }

  ui.with_size((columns, rows) => {
    state.scroll_to_cursor(columns, rows)
    ui.canvas((edit frame) => draw_canvas(edit frame, state, troubles))
  })

  if state.mode is :typing(question) {
    ui.panel(title_of(question), height: :fit, () => {
      max_rows = if question is :label_for(:box(_) | :connector(_)) { 6 } else { 1 }
      _ = ui.text_input("answer", edit state.draft, max_rows: max_rows)
    })
  }

  warning(state, troubles)
  status_line(state)
  ui.label(hints(state.mode), style: Style {
    dim: state.mode is :browsing,
    bold: state.mode is :confirming(_),
  })
}

table title_of(question: Question) -> Str {
  :label_for(:box(_))       => "Label of the box"
  :label_for(:group(_))     => "Name of the group"
  :export_name(:lines)      => "Export with line-drawing characters to"
  :export_name(:plain)      => "Export with plain characters to"
  :label_for(:connector(_)) => "Label of the arrow, if any"
}

table hints(mode: Mode) -> Str {
  :browsing                              => "? help  b box  e label  c connect  HJKL nudge  u undo  s save  x export  q quit"
  :connecting(_)                         => "Tab or arrows choose the box or group to point to  Enter connect  Esc cancel"
  :reading_help                          => "Press any key to go back"
  :aligning                              => "Line up by: l left  c center  r right  t top  m middle  b bottom  Esc cancel"
  :confirming(:losing_changes)           => "Save before quitting?  y save  n discard changes  Esc keep editing"
  :typing(:export_name(_))               => "Enter export  Esc cancel"
  :confirming(:overwriting(:export(..))) => "There is already a file of that name. Overwrite it?  y yes  n no"
  :confirming(:overwriting(_))           => "The file has been changed by someone else. Overwrite it?  y yes  n no"
  :typing(:label_for(:group(_)))         => "Enter done  Esc cancel"
  :typing(:label_for(_))                 => "Enter done  Ctrl-J new line  Esc cancel"
}

fn draw_canvas(edit frame: tui.Frame, state: App, troubles: [Problem]) {
  troubled = Set.of(troubles.flat_map(problem => problem.items(state.drawn())))
  window = Rect.at(state.origin, frame.columns, frame.rows)
  for at, cell in Picture.new(state.laid(), window, state.charset).cells {
    frame.put(
      at.x - window.left,
      at.y - window.top,
      cell.text,
      style_of(state, cell.owner, troubled.has(cell.owner)),
    )
  }

  if state.mode is not :typing(_) {
    frame.cursor = (state.cursor.x - window.left, state.cursor.y - window.top)
  }
}

fn style_of(state: App, item: Item, is_troubled: Bool) -> Style {
  is_source = state.mode is :connecting(from) and item == from
  has_focus = state.focus == item
  Style {
    color: if has_focus { :cyan } else if is_troubled { :yellow } else { :usual },
    bold: has_focus,
    reverse: is_source or state.marks.has(item),
  }
}

// This row stays for as long as anything is wrong.
fn warning(state: App, troubles: [Problem]) {
  first = troubles.first() else return
  ui.row(style: Style { color: :yellow, bold: true }, () => {
    ui.label("! {first.message(state.drawn())}", width: :fill)
    if troubles.size > 1 { ui.label(" (and {troubles.size - 1} more)") }
  })
}

// What the next command would act on.
fn selection(state: App) -> Text {
  if state.drawn().boxes.is_empty() { return "Press b to add a box." }
  if not state.marks.is_empty() { return "{state.marks.size} marked. Esc unmarks." }
  if state.focus is some(item) { "On {describe(state.drawn(), item)}" } else { "" }
}

fn status_line(state: App) {
  steps = if state.takes_big_steps { "big steps  " } else { "" }
  changed = if state.has_unsaved_changes() { "*" } else { "" }
  ui.row(style: Style { reverse: true }, () => {
    ui.label(
      " {if state.notice.is_empty() { selection(state) } else { state.notice }}",
      width: :fill,
    )
    ui.label(
      " {steps}{state.cursor.x},{state.cursor.y}  {unicode.truncate(state.file_name, 20)}{changed} "
    )
  })
}
