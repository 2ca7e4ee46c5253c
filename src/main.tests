// These tests run the real main on a fake terminal and disk. Time is simulated, so waiting takes no
// time.
import sockets { FakeSignals }
import system { FakeDisk, FakeEnv, FakeLog, FakeStdin, FakeStdout }
import unix { FakeTerminal }
import extra/tui
import ./driver { Driver }
import ./written_files {
  WrittenArrow, WrittenBox, WrittenFile, WrittenGroup, boxes_at, lettered_boxes, saved_fork,
}

with Env = FakeEnv { vars: Map(), arguments: ["plan.json"] },
  Fs, Disk, FileInfo, FileControl = FakeDisk.new(),
  Log = FakeLog.new(),
  Signals = FakeSignals.new(),
  Stdin = FakeStdin { input: [], stays_open: true },
  Stdout, Console = FakeStdout.new(),
  Terminal = FakeTerminal.new()

// Runs the editor, and types these bursts of keys a second apart. A frame is drawn after each
// burst.
fn run_with(bursts: [Str]) -> u8 {
  run_as_written()  // If a key were lost, the program would rightly keep running.
  for i, keys in bursts { Stdin.after(1s * (i + 1), keys) }
  main()
}

// Only what has changed is sent to the terminal, so this replays the output a frame at a time.
fn screens_shown() -> List<Text> {
  var pane = tui.Pane.new(80, 24, 0), screens = List<Text>()
  end_of_frame = "\x1b[?2026l"
  for frame in Stdout.out.utf8_lossy().split_text(end_of_frame) {
    _ = pane.push(frame + end_of_frame)
    screens.push(pane.frame(0).text())
  }

  screens
}

fn has_shown(text: Str) -> Bool { screens_shown().any(screen => screen.contains(text)) }

fn labels_in(name: Str) -> List<Text> {
  document.decode(Fs.files[name]).drawn.boxes.map((_, box) => box.label.text())
}

test "a diagram is saved, opened again and added to, and the terminal is put back" {
  expect run_with(["bA\r", "sq"]) == 0 and Terminal.mode is :normal
  expect has_shown("┌─────┐")
  expect run_with(["fjjbB\rsq"]) == 0
  expect labels_in("plan.json") == ["A", "B"]
}

test "the first diagram in README.md comes out as it's shown there" {
  right = "\x1b[C"
  steps = ["bClient\r", "f{right.repeat(4)}f", "bServer\r", "\tc\t\r", "request\r", "sx\rq"]
  expect run_with(steps) == 0
  expect Fs.files["plan.txt"].utf8_lossy() == """
    ┌────────┐       request        ┌────────┐
    │ Client ├─────────────────────►│ Server │
    └────────┘                      └────────┘

    """
}

test "with no file named, the diagram is saved as diagram.json" {
  Env.arguments = []
  expect run_with(["bA\rsq"]) == 0 and labels_in("diagram.json") == ["A"]
}

test "quitting with changes asks first, by q or by Ctrl-C" {
  quit = each("q", "\x03")
  expect run_with(["bA\r", quit, "n"]) == 0 and Fs.files.is_empty()
  expect run_with(["bA\r", quit, "\x1b", "e!\r", quit, "y"]) == 0
    and labels_in("plan.json") == ["A!"]
}

test "Ctrl-C asks before it drops a label that's still being typed" {
  expect run_with(["bA\rs", "e more", "\x03", "y"]) == 0 and labels_in("plan.json") == ["A more"]
}

test "undoing back to what was saved leaves nothing to ask about" {
  expect run_with(["bA\rLsLuq"]) == 0
}

test "Ctrl-C isn't a success" { expect run_with(["\x03"]) == 130 }

test "a save that fails is reported, and doesn't quit" {
  Fs.free_bytes = 0
  expect run_with(["bA\r", "qy", "bB\r", "qn"]) == 0
  expect has_shown("Not saved") and has_shown("overlap")
}

test "a file that someone else has changed is overwritten only if the user agrees" {
  (disk, opened) = files.open("plan.json")
  var editor = Editor { state: App.new(opened, "plan.json"), disk }
  Fs.files["plan.json"] = copy "theirs".bytes
  editor.state.submit(:save_and_quit)
  expect not editor.disk.serve(edit editor.state) and Fs.files["plan.json"] == "theirs"
  expect editor.state.mode is :confirming(:overwriting(:save_and_quit))
  Stdin.after(1s, "y")
  expect edit_on_screen(edit editor) == 0 and labels_in("plan.json") == []
}

test "after a signal, the terminal is put back and unsaved changes go to a new file" {
  Fs.files["boxes-rescued-1.json"] = copy "earlier".bytes
  signal = each(unix.SignalKind.term, :hup)
  Signals.after(2s, signal)
  _ = run_with(["bA\r"])
  expect Terminal.mode is :normal and Signals.exit_signal == signal
  expect labels_in("boxes-rescued-2.json") == ["A"]
    and Fs.files["boxes-rescued-1.json"] == "earlier"
}

test "changes that can't be rescued to a file are printed, once the terminal is put back" {
  Env.arguments = []
  Fs.free_bytes = 0
  Signals.after(2s, :term)
  _ = run_with(["bA\r"])
  expect Log.lines is [line]
    and line.contains("can't keep the unsaved changes, so they're printed instead")
  expect Terminal.mode is :normal and Fs.files.is_empty()
  leave_full_screen = "\x1b[?1049l"
  output = Stdout.out.utf8_lossy()
  (_, some(printed)) = output.cut_text(leave_full_screen) else panic("the terminal wasn't put back")
  expect printed.contains(`{"x":2,"y":1,"width":7,"height":3,"label":"A"}`)
  expect printed.ends_with(work_done_by(["bA\r"]) + "\n")
}

table Step     | keys: Str {
  add_box      | "fllfb"
  connect      | "c\t\r"
  group        | "g"
  start_label  | "e"
  start_export | "x"
  type_digits  | "12"
  enter        | "\r"
  escape       | "\x1b"
  nudge        | "J"
  save         | "s"
}

type Steps = List<Step> where it.size <= 12
type Interruption = ctrl_c | ctrl_c_after_going_back | signal | end_of_input

// The saved form of all that these keys put on the screen, including a label that's half typed.
fn work_done_by(bursts: [Str]) -> Text {
  var editor = Driver("")
  for keys in bursts { editor.press(keys) }
  if editor.state.mode is :typing(:label_for(_)) { editor.press("\r") }
  document.encode(editor.state.laid())
}

test "whenever the editor is interrupted, all of the work ends up in a file" (
  steps: Steps,
  interruption: Interruption,
) {
  bursts = ["bA\rs"] + steps.map(step => step.keys)
  work = work_done_by(bursts)
  var ending = List<Str>()
  match interruption {
    :ctrl_c => ending = ["\x03", "y"]
    :ctrl_c_after_going_back => ending = ["\x03", "\x1b", "\x03", "y"]
    :signal => Signals.after(1m, :hup)
    :end_of_input => {
      // Ctrl-L only redraws. It lets a last Esc count as a key, which takes a moment to tell.
      ending = ["\x0c"]
      Stdin.stays_open = false
    }
  }

  _ = run_with(bursts + ending)
  kept = Fs.files.get("boxes-rescued-1.json") else Fs.files["plan.json"]
  expect kept.utf8_lossy() == work
}

test "a file that isn't a diagram is left alone" {
  Fs.files["plan.json"] = copy "shopping list".bytes
  expect run_with(["sq"]) == 1 and Fs.files["plan.json"] == "shopping list"
}

test "the message for a bad file names the field, with no escapes" {
  (contents, field, reason) = each(
    (
      `{"boxes":[{"x":0,"y":0}],"connectors":[{"from":0,"to":0,"dashed":1}]}`,
      "connectors[0].dashed",
      "must be true or false",
    ),
    (`{"boxes":[{"x":0}]}`, "boxes[0].y", "is needed"),
  )
  Fs.files["plan.json"] = copy contents.bytes
  Env.arguments = ["plan.json", "--print"]
  expect main() == 1
  expect Log.lines == ["boxes: plan.json isn't a diagram: \"{field}\": {reason}"]
}

test "the editor says so if there's no terminal" {
  Terminal.attached = false
  expect main() == 1 and Log.lines.any(line => line.contains("can't use the terminal"))
}

const line_box = "┌─────┐\n│  A  │\n└─────┘\n"
const plain_box = "+-----+\n|  A  |\n+-----+\n"

test "x and X export, and replace their own export without asking" {
  expect run_with(["bA\rsx\rq"]) == 0 and Fs.files["plan.txt"] == line_box
  expect run_with(["x\x15out.txt\rX\rq"]) == 0 and Fs.files["out.txt"] == plain_box
}

test "--plain starts the canvas in plain characters, t switches it, and x exports as ever" {
  (switches, shown) = each(("", plain_box), ("t", line_box), ("tt", plain_box))
  Fs.files["plan.json"] = WrittenFile { boxes: lettered_boxes([(0, 0)]) }.contents()
  Env.arguments = ["plan.json", "--plain"]
  expect run_with([switches, "x\r", "q"]) == 0 and Fs.files["plan.txt"] == line_box
  screen =
    screens_shown().last_where(text => text.contains("Exported")) else panic("nothing was exported")
  expect screen.lines().map(row => row.trim()).join("\n").contains(shown)
}

test "an export overwrites another file only if the user agrees" {
  Fs.files["plan.txt"] = copy "theirs".bytes
  expect run_with(["bA\rsx\rnq"]) == 0 and Fs.files["plan.txt"] == "theirs"
  expect run_with(["x\ryq"]) == 0 and Fs.files["plan.txt"] == line_box
}

test "a file that this session wrote isn't replaced unasked once someone else has changed it" {
  (request, name) = each((app.Request.save, "plan.json"), (:export("plan.txt", :lines), "plan.txt"))
  (disk, opened) = files.open("plan.json")
  var editor = Editor { state: App.new(opened, "plan.json"), disk }
  editor.state.add_box()
  for _ in 0..2 {
    editor.state.submit(request)
    _ = editor.disk.serve(edit editor.state)
    expect editor.state.mode is :browsing and Fs.files.has(name)
  }

  Fs.files[name] = copy "theirs".bytes
  editor.state.submit(request)
  _ = editor.disk.serve(edit editor.state)
  expect editor.state.mode == :confirming(:overwriting(request)) and Fs.files[name] == "theirs"
}

test "an export never replaces the diagram, nor leaves the working folder" {
  name = each("plan.json", "./plan.json", "../plan.txt", "/plan.txt", "", "no/such/folder")
  expect run_with(["bA\rs", "x\x15{name}\r", "qn"]) == 0 and has_shown("Not exported")
  expect Fs.files.size == 1 and labels_in("plan.json") == ["A"]
}

test "an export doesn't take the diagram's name before the first save" {
  name = each("plan.json", "./plan.json")
  expect run_with(["bA\r", "x\x15{name}\r", "qn"]) == 0 and Fs.files.is_empty()
  expect has_shown("that file is the diagram itself")
}

test "--print writes the text, and says what it couldn't show" {
  box = WrittenBox { x: 0, y: 0, label: "A" }
  Fs.files["plan.json"] =
    WrittenFile { boxes: [box, box], connectors: [WrittenArrow { from: 0, to: 1 }] }.contents()
  Env.arguments = ["plan.json", "--print", "--plain"]
  expect main() == 0 and Stdout.out == plain_box
  expect Log.lines.any(line => line.contains("No way through"))
}

test "--print shows a saved fork as it was, and warns of it once" {
  Fs.files["plan.json"] = saved_fork.contents()
  Env.arguments = ["plan.json", "--print", "--plain"]
  expect main() == 0
  expect Stdout.out.utf8_lossy() == """
              +-----+
              |  B  |
              +-----+
                 ^
                 |
    +-----+      |         +-----+
    |  A  +------'.--------+  C  |
    +-----+       |        +-----+
       ^          |
       '----------'
               +-----+
               |  D  |
               +-----+

    """
  expect Log.lines.size == 1
  expect ["look joined", `from "A" to "B"`, `from "C" to "A"`].all(
    words => Log.lines[0].contains(words)
  )
}

test "--print warns of a dashed arrow that looks solid" {
  Fs.files["plan.json"] = WrittenFile {
    boxes: lettered_boxes([(0, 0), (10, 0)]),
    connectors: [WrittenArrow { from: 0, to: 1, dashed: true }],
  }.contents()

  Env.arguments = ["plan.json", "--print", "--plain"]
  expect main() == 0 and Stdout.out.utf8_lossy().lines()[1] == "|  A  +-->|  B  |"
  expect Log.lines.size == 1 and Log.lines[0].contains("looks solid")
}

test "--print warns of a label that may be misread, just before an arrow that looks solid" {
  Fs.files["plan.json"] = WrittenFile {
    boxes: boxes_at([(0, 0), (13, 1)]),
    connectors: [
      WrittenArrow { from: 1, to: 1, dashed: true },
      WrittenArrow {
        from: 1,
        to: 0,
        label: "retry",
        line: [(12, 2), (8, 2), (8, 1), (7, 1)],
        label_at: (9, 0),
      },
      WrittenArrow { from: 1, to: 0, line: [(16, 0), (16, -2), (3, -2), (3, -1)] },
    ],
  }.contents()

  Env.arguments = ["plan.json", "--print", "--plain"]
  expect main() == 0 and Stdout.out.utf8_lossy().contains("+-----+   retry |")
  expect Log.lines is [first, second]
    and first.contains("may be misread")
    and second.contains("looks solid")
}

test "--print gives every warning in order, and the editor gives the first and a count" {
  Fs.files["plan.json"] = WrittenFile {
    boxes: lettered_boxes([(0, 0), (10, 0), (40, 0), (40, 0)]),
    groups: [WrittenGroup { boxes: [0, 1] }],
    connectors: [
      WrittenArrow { from: 0, to: 1, dashed: true, label: "a rather long label" },
      WrittenArrow { from: 2, to: 3 },
    ],
  }.contents()

  Env.arguments = ["plan.json", "--print"]
  expect main() == 0
  expect Log.lines == [
    `boxes: No way through for the arrow from "C" to "D".`,
    `boxes: No room for the label of the arrow "a rather long lab…" from "A" to "B".`,
    `boxes: There's an overlap between "D" and "C".`,
    `boxes: This is dashed but looks solid: the arrow "a rather long lab…" from "A" to "B".`,
  ]
  Env.arguments = ["plan.json"]
  expect run_with(["q"]) == 0
  expect has_shown(`! No way through for the arrow from "C" to "D".`) and has_shown("(and 3 more)")
}

test "a file's box grows to fit its label, and its group's name goes on one line" {
  Fs.files["plan.json"] = WrittenFile {
    boxes: [WrittenBox { x: 0, y: 0, width: 2, height: 1, label: "Cache" }],
    groups: [WrittenGroup { name: "two\nlines", boxes: [0] }],
  }.contents()

  Env.arguments = ["plan.json", "--print", "--plain"]
  expect main() == 0 and Log.lines.is_empty()
  text = Stdout.out.utf8_lossy()
  expect text.lines()[0] == ".~ two lines ~." and text.lines()[3] == ":  | Cache |  :"
}

test "--print of a missing file fails" {
  Env.arguments = ["plan.json", "--print"]
  expect main() == 1
}
