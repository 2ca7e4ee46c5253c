// All of the editor's reading and writing of files.
import cores
import io
import ./app { App, Request }
import ./diagram { Diagram }
import ./document
import ./layout { Layout }
import ./picture { Charset }

pub type Files {
  path: Path,
  // What the diagram's file held when it was opened or last saved, if it was there.
  known: Frozen<List<u8>>?,
  // What was last exported to each name, which may be replaced without asking.
  exported: Map<Text, Frozen<List<u8>>> = Map(),
}

pub fn Files.is_new(self) -> Bool { @known is none }

// A file that's missing opens as an empty diagram.
pub fn open(path: Path) -> (Files, Layout) {
  contents = read_if_present(path) else return (Files { path, known: none }, Layout(Diagram.new()))
  opened = document.decode(contents)
  (Files { path, known: Frozen.of(contents) }, opened)
}

fn read_if_present(path: Path) -> List<u8>? {
  claim if succeeds {
    if result is some(contents) {
      any io.read(from, _) returned found { from == path and found == contents }
    } else {
      io.read(path, _) failed io.Error { reason: :missing, .. }
    }
  }

  io.read(path) catch io.Error { reason: :missing, .. } { return none }
}

// Whether writing to `path` would destroy something other than `known`.
fn would_overwrite(path: Path, known: Frozen<List<u8>>?) -> Bool {
  claim if succeeds and not result {
    any read_if_present(from) returned found {
      from == path and (found is none or (known is some(ours) and found == ours.value))
    }
  }

  contents = read_if_present(path) else return false
  not (known is some(ours) and ours.value == contents)
}

// Does what the last key asked for, if anything. Returns true if the editor should now quit.
pub fn Files.serve(edit self, edit state: App) -> Bool {
  // It quits after a request to save only if the save went through.
  claim if result {
    (old state.request) is some((:quit, _)) or io.save returned _
  }

  // It writes without looking first only if the request says that the user has agreed.
  claim before io.save(_, _, _) {
    (old state.request) is some((_, true)) or would_overwrite returned false
  }

  (request, may_overwrite) = state.request.take() else return false
  match request {
    :save | :save_and_quit => {
      is_saved = @save(edit state, request, may_overwrite) catch e {
        state.say("Not saved: {e}")
        false
      }

      is_saved and request is :save_and_quit
    }
    :export(name, charset) => {
      @export(edit state, name, charset, may_overwrite) catch e { state.say("Not exported: {e}") }
      false
    }
    :quit => true
  }
}

fn Files.save(edit self, edit state: App, request: Request, may_overwrite: Bool) -> Bool {
  claim before io.save(target, _, _) {
    target == old @path
      and (may_overwrite or any would_overwrite(checked, known) returned found {
        checked == target and known == old @known and not found
      })
  }

  if not may_overwrite and would_overwrite(@path, @known) {
    state.confirm(:overwriting(request))
    return false
  }

  contents = document.encode(state.laid()).into_bytes()
  io.save(@path, contents)
  @known = Frozen.of(contents)
  state.note_saved()
  true
}

fn Files.export(edit self, edit state: App, name: Str, charset: Charset, may_overwrite: Bool) {
  claim before io.save(target, _, _) {
    any io.is_same_file(a, b) returned is_same { a == target and b == old @path and not is_same }
  }

  claim before io.save(target, _, _) {
    any io.is_within(a, b) returned is_same { a == target and b == old @path and not is_same }
  }

  claim before io.save(target, _, _) {
    may_overwrite or any would_overwrite(checked, known) returned found {
      checked == target and known == (old @exported).get(name) and not found
    }
  }

  here: Path = "."
  path = here.inside(name.trim_prefix("./"))
    else return state.say("Not exported: name a file in or below the working folder.")

  // Until the diagram is first saved there's no file to compare, but only its name.
  if io.is_same_file(path, @path) or io.is_within(path, @path) {
    return state.say("Not exported: that file is the diagram itself.")
  }

  if not may_overwrite and would_overwrite(path, @exported.get(name)) {
    return state.confirm(:overwriting(:export(name, charset)))
  }

  // A large export is slow, so a signal has to be able to stop it.
  contents = cores.compute(() => picture.export(state.laid(), charset).into_bytes()) else return
  io.save(path, contents)
  @exported[name] = Frozen.of(contents)
  state.say("Exported to {name}.")
}

// Saves to a new file in the working folder, for when there's nobody left to ask. Returns its name.
pub fn rescue(laid: Layout) -> Text {
  var number = 1
  loop {
    name = "boxes-rescued-{number}.json"
    io.save_new("./{name}", document.encode(laid)) catch io.Error { reason: :exists, .. } {
      number += 1
      continue
    }

    return name
  }
}
