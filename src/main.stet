// boxes [FILE] [--print] [--plain]
//
// Edits a diagram of boxes and arrows on the terminal.
import cli
import io
import screen_io { ScreenIo }
import system
import terminal
import extra/term_ui as ui
import ./app { App }
import ./document
import ./files { Files }
import ./layout { Layout }
import ./picture { Charset }
import ./problems { problems_in }
import ./view

// Edits a diagram of boxes and arrows. It's kept in FILE, or else in diagram.json.
data Options {
  file: cli.File?,
  print: Bool,  // print the diagram as text, instead of editing it
  plain: Bool,  // draw with plain keyboard characters, not line-drawing ones
}

Options is cli.Cli { file as "FILE" }

// Only saving and exporting can replace a file, and their claims say when they may.
claim never uses files except [files.read, Files.save, Files.export, io.save_new]

// How long the program has to finish after a signal such as SIGTERM.
const time_to_stop = 5s

type Editor { state: App, disk: Files }

// Takes over the terminal, runs the view until it ends, and then puts the terminal back.
fn run_on_screen(edit editor: Editor) -> ui.Ending {
  (ending, received) = terminal.full_screen(time_to_stop, screen => with ScreenIo = screen.io() {
    options = ui.Options { uses_mouse: false }
    ui.run(edit editor, options, (edit draft, edit provider) => with ui.View = edit provider {
      view.show(edit draft.state)
      if draft.disk.serve(edit draft.state) { ui.quit() }
    })
  })

  // If a signal stopped the program, it exits by that signal once main has returned.
  if received is some(signal) { Signals.exit_with_signal(signal) }
  ending
}

fn edit_on_screen(edit editor: Editor) -> u8 {
  // A rescue may be slow, and `exit_with_signal` sets a time by which the program has to end.
  claim before rescue_changes(_) { Signals.exit_with_signal never called }

  ending = run_on_screen(edit editor) catch e {
    rescue_changes(edit editor.state)
    return io.report(1, "boxes: can't use the terminal: {e}")
  }

  if ending is :quit { return 0 }
  rescue_changes(edit editor.state)
  130  // as a shell reports Ctrl-C
}

fn rescue_changes(edit state: App) {
  state.keep_draft()
  if not state.has_unsaved_changes() { return }
  name = files.rescue(state.laid()) catch e {
    Log.line("boxes: can't keep the unsaved changes, so they're printed instead: {e}")
    return Console.print(document.encode(state.laid()))
  }

  Log.line("boxes: the unsaved changes are in {name}")
}

// The warnings go to standard error.
fn print_diagram(laid: Layout, charset: Charset) -> u8 {
  io.write_stdout(picture.export(laid, charset)) catch e { return io.report(1, "boxes: {e}") }
  for problem in problems_in(laid) {
    Log.line("boxes: {system.unquoted_line(problem.message(laid.drawn))}")
  }

  0
}

fn main() -> u8 {
  options = cli.read<Options>("boxes") catch e { return cli.report(e) }
  path: Path = if options.file is some(file) { file.path() } else { "diagram.json" }
  (disk, opened) = files.open(path) catch e {
    return match e {
      io.Error(problem) => io.report(1, "boxes: {problem}")
      document.Invalid(problem) => io.report(1, "boxes: {path} isn't a diagram: {problem.reason}")
    }
  }

  if options.print {
    if disk.is_new() { return io.report(1, "boxes: there's no file {path}") }
    return print_diagram(opened, if options.plain { :plain } else { :lines })
  }

  name = path.name()?.bytes.utf8_lossy() else path.display()
  var editor = Editor { state: App.new(opened, name), disk }
  if options.plain { editor.state.toggle_charset() }
  edit_on_screen(edit editor)
}
