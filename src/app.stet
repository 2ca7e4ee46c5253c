// The editor's state, and what each command does to it. There are no ports here.
import ./diagram { Alignment, ConnectorId, Diagram, Item, has_lost_group }
import ./geometry { Direction, Point, Rect }
import ./history { History }
import ./label { Label }
import ./layout { Layout }
import ./picture { Charset, Picture }
import ./routing/better_lines { find_better_lines }
import ./routing/router { repoint, reroute }

// What the next key is for.
pub type Mode =
  | browsing
  | connecting(from: Item)
  | aligning
  | reading_help
  | typing(Question)
  | confirming(Risk)

// What the text that's being typed is for.
pub type Question = label_for(Item) | export_name(Charset)

// Work for the files module, which does it once the key has been handled.
pub type Request = save | save_and_quit | export(name: Text, Charset) | quit

// What the user has to agree to first.
pub type Risk = losing_changes | overwriting(Request)

// Edits that are undone together when they follow one another.
type Gesture = adding | nudging | resizing

pub type App {
  pub readonly mode: Mode = :browsing,
  // The answer to the question so far.
  pub draft: Text = "",
  // What the status line says, until the next key.
  pub readonly notice: Text = "",
  // The request, and whether the user has agreed that it may overwrite a file.
  pub request: (Request, Bool)? = none,
  pub readonly file_name: Text,
  // The name to suggest for the next export.
  export_name: Text,
  // The version that was opened or last saved.
  saved: Frozen<Layout>,
  clipboard: Frozen<Diagram>? = none,
  history: History<Layout>,
  // The kind of edit that the last key made, if the next key may add to that step of the history.
  gesture: Gesture? = none,
  pub readonly cursor: Point = Point { x: 2, y: 1 },
  // The item that commands act on. It's the one that the cursor last landed on.
  pub readonly focus: Item? = none,
  // The box or group whose arrows the focus is going round, if that's how it came to be on an
  // arrow.
  toured_shape: Item? = none,
  // If there are any of these, commands act on them instead. The first to be marked comes first.
  pub readonly marks: List<Item> = [],
  // The cell of the canvas that's at the top left of the screen.
  pub readonly origin: Point = Point { x: 0, y: 0 },
  pub readonly charset: Charset = :lines,
  pub readonly takes_big_steps: Bool = false,
}

pub fn App.new(take opened: Layout, file_name: Str) -> App {
  history = History.new(opened)
  var state = App {
    saved: history.present,
    history,
    file_name,
    export_name: "{file_name.trim_suffix(".json")}.txt",
  }

  // A diagram may be anywhere on the canvas.
  if not state.drawn().boxes.is_empty() { state.jump(1) }
  state
}

pub fn App.laid(self) -> read Layout { @history.present.value }
pub fn App.drawn(self) -> read Diagram { @history.present.drawn }

// Reroutes and records an edit of the diagram. One that changes nothing leaves no step to undo. The
// keys w, v, o and r make their own layouts, and go straight to `record`.
fn App.commit(edit self, take edited: Diagram, gesture: Gesture? = none) {
  if edited == @drawn() { return }
  lost = @drawn().connectors.count((_, connector) => has_lost_group(connector, edited.groups))
  if lost > 0 {
    groups = @drawn().groups.count((id, _) => not edited.groups.has(id))
    @say(
      "{lost.with_noun("arrow", "arrows")} went with the {if groups == 1 { "group" } else { "groups" }}."
    )
  }

  @record(reroute(@laid(), edited), gesture)
}

// Adds a box, a connector or a group, and then asks for its label.
fn App.commit_new_item(edit self, take edited: Diagram, item: Item) {
  @mode = :browsing
  @gesture = none
  @commit(edited, :adding)
  if @drawn().has(item) { @ask(:label_for(item), "") }
}

// Every edit ends here, and becomes a step of the history or more of the last one.
fn App.record(edit self, take next: Layout, gesture: Gesture?) {
  if not next.fits_canvas() {
    @say("That would go past the edge of the canvas.")
    return @settle_selection()
  }

  if gesture is not none and gesture == @gesture {
    @history.amend(next)
  } else {
    @history.record(next)
  }

  @gesture = gesture
  @settle_selection()
}

// An edit can delete what's selected, or move it out from under the cursor. The cursor follows the
// focus if that's what the next key would act on.
fn App.settle_selection(edit self) {
  @marks = @marks.filter(item => @drawn().has(item))
  if @focus is some(item) and @drawn().has(item) {
    rect = @laid().rect_of(item) else return
    if rect.has(@cursor) { return }
    if @marks.is_empty() {
      @cursor = landing_point(item, rect)
      return
    }
  }

  @focus = @item_at_cursor()
  @toured_shape = none
}

fn landing_point(item: Item, rect: Rect) -> Point {
  if item is :box(_) { rect.center() } else { rect.corner() }
}

pub fn App.undo(edit self) {
  if not @history.undo() { @say("There's nothing to undo.") }
  @gesture = none
  @settle_selection()
}

pub fn App.redo(edit self) {
  if not @history.redo() { @say("There's nothing to redo.") }
  @gesture = none
  @settle_selection()
}

// How far one key moves things. A cell is about twice as tall as it's wide.
fn App.stride(self, direction: Direction) -> (Int, Int) {
  if @takes_big_steps { (direction.dx * 8, direction.dy * 4) } else { (direction.dx, direction.dy) }
}

pub fn App.toggle_big_steps(edit self) { @takes_big_steps = not @takes_big_steps }

pub fn App.toggle_charset(edit self) {
  @charset = if @charset is :lines { :plain } else { :lines }
}

pub fn App.move_cursor(edit self, direction: Direction) {
  (dx, dy) = @stride(direction)
  @cursor = @cursor.shifted(dx, dy)
  @focus_at_cursor()
}

fn App.item_at_cursor(self) -> Item? {
  Picture.new(@laid(), Rect.at(@cursor, 1, 1), @charset).cells.get(@cursor)?.owner
}

fn App.focus_at_cursor(edit self) { @focus_on(@item_at_cursor()) }

fn App.focus_on(edit self, item: Item?) {
  @focus = item
  @toured_shape = none
  @gesture = none
}

// The box or group that the cursor is on. If it got there by Tab or a nudge, another may be drawn
// over it.
fn App.current_shape(self) -> Item? {
  if @focus is some(:box(_) | :group(_)) { return @focus }
  if @focus is some(:connector(_)) and @toured_shape is some(shape) { return shape }
  item = try @item_at_cursor()
  if item is :connector(_) { none } else { item }
}

// Jumps to the next box or group in reading order, or with a `step` of -1 to the one before.
pub fn App.jump(edit self, step: Int) {
  stops = @laid()
    .shapes()
    .map(((item, rect)) => (item, landing_point(item, rect)))
    .sorted_by(((_, at)) => (at.y, at.x))
  if stops.is_empty() { return @say("There are no boxes yet. Press b to add one.") }
  (item, at) = stops[next_position(stops.find_where(stop => stop.0 == @focus), step, stops.size)]
  @cursor = at
  @focus_on(item)
}

// Goes round the connectors of the box or group under the cursor. This reaches those that have no
// line too.
pub fn App.focus_next_connector(edit self) {
  shape = @current_shape()
    else return @say("Put the cursor on a box or a group to go through its arrows.")
  stops = @drawn().connectors.filter_map((id, connector) => {
    if connector.is_joined_to(shape) { Item.connector(id) } else { none }
  })

  kind = if shape is :box(_) { "box" } else { "group" }
  if stops.is_empty() {
    return @say("This {kind} has no arrows. Press c to add one.")
  }

  @focus_on(stops[next_position(stops.find_where(stop => stop == @focus), 1, stops.size)])
  @toured_shape = shape
}

// Goes round a list of `count` items, starting from either end.
fn next_position(current: Size?, step: Int, count: Size) -> Int {
  from = current else return if step > 0 { 0 } else { count - 1 }
  (from + step).floor_mod(count)
}

pub fn App.toggle_mark(edit self) {
  item = @focus else return @say("Put the cursor on something to mark it.")
  if @marks.find(item) is some(at) { _ = @marks.remove(at) } else { @marks.push(item) }
  @gesture = none
}

// What a command acts on.
fn App.targets(self) -> List<Item> {
  if @marks.is_empty() and @focus is some(item) { [item] } else { @marks }
}

// The targets that are boxes or groups, without those that are inside another.
fn App.shape_targets(self) -> List<Item> { @drawn().outermost(@targets()) }

// Scrolls as little as it takes to show the cursor with some of what's around it, and all of the
// focused item if that fits.
pub fn App.scroll_to_cursor(edit self, columns: Size, rows: Size) {
  if @focus is some(item) and @laid().rect_of(item) is some(rect) {
    if rect.width() <= columns {
      @origin.x = @origin.x.clamp(rect.right - columns + 1, rect.left)
    }

    if rect.height() <= rows {
      @origin.y = @origin.y.clamp(rect.bottom - rows + 1, rect.top)
    }
  }

  @origin = Point {
    x: scrolled(@origin.x, columns, @cursor.x, margin: 8),
    y: scrolled(@origin.y, rows, @cursor.y, margin: 4),
  }
}

fn scrolled(start: Int, size: Size, cursor: Int, margin: Size) -> Int {
  claim if size > 0 { result <= cursor < result + size }

  room = min(margin, size / 4)
  min(max(start, cursor + room - size + 1), cursor - room)
}

// A box that's added inside the outline of a group joins it.
pub fn App.add_box(edit self) {
  var edited = copy @drawn()
  id = edited.add_box(@cursor, Label(""))
  if @laid().group_around(@cursor) is some(group) { _ = edited.regroup([:box(id)], group) }
  @marks.clear()
  @focus_on(:box(id))
  @commit_new_item(edited, :box(id))
}

// The cursor goes along, so that it stays on what's moving.
pub fn App.nudge(edit self, direction: Direction) {
  if @shape_targets().is_empty() {
    return @say("Put the cursor on a box or a group to move it.")
  }

  (dx, dy) = @stride(direction)
  var edited = copy @drawn()
  edited.move(@targets(), dx, dy)
  @cursor = @cursor.shifted(dx, dy)
  @commit(edited, :nudging)
}

// Moves the right or the bottom edge in this direction.
pub fn App.resize(edit self, direction: Direction) {
  if not @targets().any(item => item is :box(_)) {
    return @say("Put the cursor on a box to resize it.")
  }

  (dx, dy) = @stride(direction)
  var edited = copy @drawn()
  edited.resize(@targets(), dx, dy)
  if edited == @drawn() { @say("A box can't be smaller than its label.") }
  @commit(edited, :resizing)
}

pub fn App.delete(edit self) {
  if @targets().is_empty() { return @say("Put the cursor on something to delete it.") }
  var edited = copy @drawn()
  edited.delete(@targets())
  @commit(edited)
}

pub fn App.start_aligning(edit self) {
  if @shape_targets().size < 2 {
    return @say("Mark two or more boxes with Space to line them up.")
  }

  @mode = :aligning
}

pub fn App.align(edit self, alignment: Alignment) {
  var edited = copy @drawn()
  edited.align(@targets(), alignment)
  @mode = :browsing
  @commit(edited)
}

pub fn App.copy_targets(edit self) {
  if @shape_targets().is_empty() {
    return @say("Put the cursor on a box or a group to copy it.")
  }

  clip = @drawn().excerpt(@targets())
  @say("Copied {clip.boxes.size.with_noun("box", "boxes")}. Press p to paste at the cursor.")
  @clipboard = Frozen.of(clip)
  @marks.clear()
}

// The copies become the targets, so that they can be nudged into place.
pub fn App.paste(edit self) {
  clip = copy @clipboard else return @say("Copy something with y first.")
  var edited = copy @drawn()
  added = edited.paste(clip.value, @cursor)
  if @laid().group_around(@cursor) is some(group) { _ = edited.regroup(added, group) }
  @focus_on(added.first())
  @marks = if added.size > 1 { added } else { [] }
  @commit(edited)
}

pub fn App.group(edit self) {
  if @shape_targets().is_empty() { return @say("Mark some boxes with Space to group them.") }
  var edited = copy @drawn()
  id = edited.group(@targets())
  @marks.clear()
  @focus_on(:group(id))
  @commit_new_item(edited, :group(id))
}

pub fn App.ungroup(edit self) {
  if not @targets().any(item => item is :group(_)) {
    return @say("Put the cursor on the outline of a group to ungroup it.")
  }

  var edited = copy @drawn()
  for item in @targets() {
    if item is :group(id) { edited.ungroup(id) }
  }

  @commit(edited)
}

const no_arrow_inside = "An arrow can't join a group to something inside it."

// Puts the marked items in the group that the cursor is in, or in no group if it's outside them
// all.
pub fn App.regroup(edit self) {
  if @drawn().outermost(@marks).is_empty() {
    return @say("Mark some boxes, then press i inside a group, or outside to take them out.")
  }

  var edited = copy @drawn()
  group = if @focus is some(:group(id)) { id } else { @laid().group_around(@cursor) }
  match edited.regroup(@marks, group) {
    :inside_itself => return @say("A group can't be inside itself.")
    :joined_inside => return @say(no_arrow_inside)
    :done => {}
  }

  @marks.clear()
  @commit(edited)
}

pub fn App.start_connecting(edit self) {
  from = @current_shape() else return @say("Put the cursor on the box that the arrow starts from.")
  @mode = :connecting(from)
}

pub fn App.finish_connecting(edit self, from: Item) {
  to = @current_shape() else return @say("Put the cursor on the box that the arrow points to.")
  if @drawn().nesting.are_nested(from, to) { return @say(no_arrow_inside) }
  var edited = copy @drawn()
  id = edited.connect(from, to)
  @commit_new_item(edited, :connector(id))
}

// The marked connectors, or else the one that has the focus.
fn App.connector_targets(self) -> List<ConnectorId> {
  marked = @marks.filter_map(item => if item is :connector(id) { id } else { none })
  if marked.is_empty() and @focus is some(:connector(id)) { [id] } else { marked }
}

pub fn App.step_heads(edit self) {
  ids = @connector_targets()
  if ids.is_empty() {
    return @say("Put the cursor on an arrow, or press n, to change its heads.")
  }

  var edited = copy @drawn()
  for id in ids { edited.step_heads(id) }
  @record(repoint(@laid(), edited, ids, is_swapped: false), none)
}

pub fn App.swap_ends(edit self) {
  ids = @connector_targets()
  if ids.is_empty() {
    return @say("Put the cursor on an arrow, or press n, to swap its ends.")
  }

  var edited = copy @drawn()
  for id in ids { edited.swap_ends(id) }
  @record(repoint(@laid(), edited, ids, is_swapped: true), none)
}

pub fn App.toggle_dashes(edit self) {
  ids = @connector_targets()
  if ids.is_empty() {
    return @say("Put the cursor on an arrow, or press n, to dash it.")
  }

  var next = copy @laid()
  for id in ids { next.toggle_dashes(id) }
  @record(next, none)
}

// Looks for better lines for the targets and their connectors, or with no target the whole diagram.
pub fn App.redo_lines(edit self) {
  targets = Set.of(@targets())
  chosen = @drawn().connectors.filter_map((id, connector) => {
    is_target = [Item.connector(id), connector.from, connector.to].any(
      item => @drawn().goes_with(item, targets)
    )
    if is_target or targets.is_empty() { id } else { none }
  })

  next = find_better_lines(@laid(), chosen)
  if next == @laid() { return @say("No better lines were found.") }
  @record(next, none)
}

pub fn App.start_labeling(edit self) {
  item = @focus else return @say("Put the cursor on something to label it.")
  @ask(:label_for(item), @drawn().label_of(item).text())
}

pub fn App.say(edit self, notice: Str) { @notice = notice }

fn App.ask(edit self, question: Question, draft: Str) {
  @mode = :typing(question)
  @draft = draft
}

pub fn App.show_help(edit self) { @mode = :reading_help }

pub fn App.cancel(edit self) {
  if @mode is :browsing { @marks.clear() }
  @mode = :browsing
  @gesture = none
}

pub fn App.answer(edit self, question: Question) {
  @mode = :browsing
  match question {
    :label_for(item) => @relabel(item, Label(@draft))
    :export_name(charset) => {
      @export_name = @draft.trim()
      @submit(:export(@export_name, charset))
    }
  }

  @gesture = none
}

// A label that's half typed is work too. This puts it in the diagram, so that it can be saved.
pub fn App.keep_draft(edit self) {
  if @mode is :typing(question) and question is :label_for(_) { @answer(question) }
}

fn App.relabel(edit self, item: Item, words: Label) {
  var edited = copy @drawn()
  edited.relabel(item, words)

  // A new item and its first label are undone together.
  @commit(edited, if @gesture == :adding { @gesture } else { none })
}

pub fn App.has_unsaved_changes(self) -> Bool { @saved.value != @laid() }

pub fn App.note_saved(edit self) {
  @saved = @history.present
  @gesture = none
  @say("Saved {@file_name}.")
}

pub fn App.submit(edit self, request: Request, may_overwrite: Bool = false) {
  @mode = :browsing
  @request = (request, may_overwrite)
}

pub fn App.confirm(edit self, risk: Risk) { @mode = :confirming(risk) }

pub fn App.start_exporting(edit self, charset: Charset) {
  if @drawn().boxes.is_empty() { return @say("There's nothing to export yet.") }
  @ask(:export_name(charset), @export_name)
}

pub fn App.quit(edit self) {
  if @has_unsaved_changes() { @confirm(:losing_changes) } else { @submit(:quit) }
}
