// boxes [FILE] [--print] [--plain]
//
// Edits a diagram of boxes and arrows on the terminal.
import cli
import cores
import io
import screen_io { ScreenIo }
import sockets
import system
import terminal
import unix
import extra/term_ui as ui
import ./app { App }
import ./document
import ./files { Files }
import ./layout { Layout }
import ./picture { Charset }
import ./problems { problems_in }
import ./view

// Edits a diagram of boxes and arrows. It's kept in FILE, or else in diagram.json.
data Options {
  file: cli.File?,
  print: Bool,  // print the diagram as text, instead of editing it
  plain: Bool,  // draw with plain keyboard characters, not line-drawing ones
}

Options is cli.Cli { file as "FILE" }

// Only saving and exporting can replace a file, and their claims say when they may.
claim never uses files except [files.read, Files.save, Files.export, io.save_new]

type Editor { state: App, disk: Files }

// Runs the view once, on another thread, so that a signal is noticed however long that takes.
// Returns false and changes nothing if one has come.
fn show_unless_stopped(edit state: App, edit provider: ui.ViewProvider) -> Bool {
  shown = cores.compute(() => {
    var next = copy state, widgets = copy provider
    with ui.View = edit widgets { view.show(edit next) }
    (next, widgets)
  })

  (state, provider) = shown else return false
  true
}

// Takes over the terminal, runs the view until it ends, and then puts the terminal back. A signal
// stops the view at once. There's no time limit on the rest, since the work isn't rescued yet.
fn run_on_screen(edit editor: Editor) -> (ui.Ending, unix.SignalKind?) {
  terminal.full_screen(forever, screen => with ScreenIo = screen.io() {
    options = ui.Options { uses_mouse: false }
    ui.run(edit editor, options, (edit draft, edit provider) => {
      if show_unless_stopped(edit draft.state, edit provider)
          and draft.disk.serve(edit draft.state) {
        with ui.View = edit provider { ui.quit() }
      }
    })
  })
}

fn edit_on_screen(edit editor: Editor) -> u8 {
  // A rescue may be slow, and `exit_with_signal` sets a time by which the program has to end.
  claim before rescue_changes(_) { Signals.exit_with_signal never called }

  (ending, received) = run_on_screen(edit editor) catch e {
    rescue_changes(edit editor.state)
    return io.report(1, "boxes: can't use the terminal: {e}")
  }

  if ending is not :quit { rescue_changes(edit editor.state) }

  // If a signal stopped the program, it exits by that signal once main has returned.
  if received is some(signal) { Signals.exit_with_signal(signal) }
  if ending is :quit { 0 } else { 130 }  // as a shell reports Ctrl-C
}

fn rescue_changes(edit state: App) {
  state.keep_draft()
  if not state.has_unsaved_changes() { return }
  name = files.rescue(state.laid()) catch e {
    Log.line("boxes: can't keep the unsaved changes, so they're printed instead: {e}")
    return Console.print(document.encode(state.laid()))
  }

  Log.line("boxes: the unsaved changes are in {name}")
}

// The warnings go to standard error.
fn print_diagram(laid: Layout, charset: Charset) -> u8 {
  io.write_stdout(picture.export(laid, charset)) catch e { return io.report(1, "boxes: {e}") }
  for problem in problems_in(laid) {
    Log.line("boxes: {system.unquoted_line(problem.message(laid.drawn))}")
  }

  0
}

fn main() -> u8 {
  options = cli.read<Options>("boxes") catch e { return cli.report(e) }
  path: Path = if options.file is some(file) { file.path() } else { "diagram.json" }
  (disk, opened) = files.open(path) catch e {
    return match e {
      io.Error(problem) => io.report(1, "boxes: {problem}")
      document.Invalid(problem) =>
        io.report(1, "boxes: {path} isn't a diagram: {system.unquoted_line(problem.reason)}")
    }
  }

  if options.print {
    if disk.is_new() { return io.report(1, "boxes: there's no file {path}") }
    return print_diagram(opened, if options.plain { :plain } else { :lines })
  }

  name = path.name()?.bytes.utf8_lossy() else path.display()
  var editor = Editor { state: App.new(opened, name), disk }
  if options.plain { editor.state.toggle_charset() }

  // The screen takes these signals while it's open. After that, another mustn't cut a rescue short.
  sockets.ignore_signals([:term, :int, :hup, :quit], () => edit_on_screen(edit editor))
}
