// The editor's state, and what each command does to it. There are no ports here.
import ./diagram { Diagram, Item }
import ./geometry { Direction, Point, Rect }
import ./label { Label }
import ./picture { Charset, Picture }

// What the next key is for.
pub type Mode = browsing | typing(Question)

// What the text that's being typed is for.
pub type Question = label_for(Item)

pub type App {
  pub readonly mode: Mode = :browsing,
  // The answer to the question so far.
  pub draft: Text = "",
  // What the status line says, until the next key.
  pub notice: Text = "",
  pub readonly drawn: Diagram,
  pub readonly cursor: Point = Point { x: 2, y: 1 },
  // The item that commands act on. It's the one that the cursor last landed on.
  pub readonly focus: Item? = none,
  // The cell of the canvas that's at the top left of the screen.
  pub readonly origin: Point = Point { x: 0, y: 0 },
  pub readonly charset: Charset = :lines,
  pub readonly takes_big_steps: Bool = false,
}

pub fn App.new() -> App { App { drawn: Diagram.new() } }

// How far one key moves things. A cell is about twice as tall as it's wide.
fn App.stride(self, direction: Direction) -> (Int, Int) {
  if @takes_big_steps { (direction.dx * 8, direction.dy * 4) } else { (direction.dx, direction.dy) }
}

pub fn App.toggle_big_steps(edit self) { @takes_big_steps = not @takes_big_steps }

pub fn App.toggle_charset(edit self) {
  @charset = if @charset is :lines { :plain } else { :lines }
}

pub fn App.move_cursor(edit self, direction: Direction) {
  (dx, dy) = @stride(direction)
  @cursor = @cursor.shifted(dx, dy)
  @focus_at_cursor()
}

fn App.focus_at_cursor(edit self) {
  @focus = Picture.new(@drawn, Rect.at(@cursor, 1, 1), @charset).cells.get(@cursor)?.owner
}

// Scrolls as little as it takes to show the cursor, with some of what's around it.
pub fn App.scroll_to_cursor(edit self, columns: Size, rows: Size) {
  @origin = Point {
    x: scrolled(@origin.x, columns, @cursor.x, margin: 2),
    y: scrolled(@origin.y, rows, @cursor.y, margin: 1),
  }
}

fn scrolled(start: Int, size: Size, cursor: Int, margin: Size) -> Int {
  claim if size > 0 { result <= cursor < result + size }

  room = if size > 2 * margin { margin } else { 0 }
  min(max(start, cursor + room - size + 1), cursor - room)
}

pub fn App.add_box(edit self) {
  @focus = :box(@drawn.add_box(@cursor, Label("")))
  @start_labeling()
}

pub fn App.start_labeling(edit self) {
  item = @focus else return @say("Put the cursor on something to label it.")
  @ask(:label_for(item), @drawn.label_of(item).text())
}

fn App.say(edit self, notice: Str) { @notice = notice }

fn App.ask(edit self, question: Question, draft: Str) {
  @mode = :typing(question)
  @draft = draft
}

pub fn App.cancel(edit self) { @mode = :browsing }

pub fn App.answer(edit self, question: Question) {
  @mode = :browsing
  match question {
    :label_for(item) => @drawn.relabel(item, Label(@draft))
  }
}
