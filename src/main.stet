// liftplan [FILE]
//
// Plans a crane lift across an offshore deck, on the terminal.
import cli
import io
import screen_io { ScreenIo }
import sockets
import tasks
import terminal
import extra/term_ui as ui
import ./app { App }
import ./example
import ./lift_sheet
import ./sheet_file
import ./storage { SketchFile }
import ./view

// No other code can touch a file, so nothing gets past the checks that keep a sketch safe.
claim never uses files except [
  storage.open,
  storage.SketchFile.save,
  storage.SketchFile.finish,
  sheet_file.save,
]

// Plans a crane lift across an offshore deck. The sketch is saved in FILE as it changes. Without
// FILE, it opens an example to practise on, which isn't saved. Press ? inside for the keys.
data Options { file: cli.File? }

Options is cli.Cli { file as "FILE" }

// How long the program has to finish after a signal such as SIGTERM. A review can take minutes and
// can't be interrupted, so any limit could end the program before the sketch is saved or printed.
const time_to_stop = forever
const save_interval = 250ms

type State { app: App, file: SketchFile? }

fn practice() -> State {
  var practising = App.new(example.sketch, :nowhere)
  practising.notice =
    "This is an example, and isn't saved. To keep a sketch, start with a file name."
  State { app: practising, file: none }
}

fn start(path: Path?) -> State {
  file = storage.open(path else return practice())
  State { app: App.new(file.sketch, :in_file), file }
}

// A save that fails is shown, and tried again.
fn autosave(edit state: State) {
  edit file = state.file else return

  // A panic undoes its own event's changes to `state`, but not a write. So what's to be written is
  // noted in the event that made the change, or it could be taken for somebody else's.
  file.prepare(state.app.plan())
  if not ui.every("save", save_interval) { return }
  state.app.saving = :in_file
  file.save(state.app.plan()) catch e { state.app.saving = :failing("{e}") }
}

// This runs in the same event as the Enter that asks for it, so the list can't change in between.
fn write_sheet(edit state: State) {
  claim before sheet_file.save(_, sheet, _) { sheet == lift_sheet.text(old state.app) }
  claim before sheet_file.save(_, _, in_use) { identical(in_use, old state.file) }
  claim before App.sheet_written(_) { sheet_file.save returned _ }
  claim app.is_undisturbed(old state.app, state.app)

  name = state.app.wanted_sheet else return
  sheet_file.save(name, lift_sheet.text(state.app), state.file) catch e {
    return state.app.sheet_failed(match e {
      io.Error(failure) => "{failure.reason}"  // The form shows the name, which may be long.
      sheet_file.Refusal(refusal) => "{refusal}"
    })
  }

  state.app.sheet_written()
}

// Takes over the terminal, runs the view until it ends, and then puts the terminal back.
fn run_on_screen(edit state: State) -> ui.Ending {
  (ending, received) = terminal.full_screen(time_to_stop, screen => with ScreenIo = screen.io() {
    options = ui.Options { uses_mouse: false, uses_alt: false }
    ui.run(edit state, options, (edit draft, edit provider) => with ui.View = edit provider {
      view.show(edit draft.app)
      write_sheet(edit draft)
      autosave(edit draft)
    })
  })

  // If a signal stopped the program, it exits by that signal once main has returned.
  if received is some(signal) { Signals.exit_with_signal(signal) }
  ending
}

fn run(path: Path?) -> u8 {
  var state = start(path) catch e { return io.report(1, "liftplan: can't open the sketch: {e}") }

  code: u8 = (if run_on_screen(edit state) is :quit { 0 } else { 130 }) catch e {
    io.report(1, "liftplan: can't use the terminal: {e}")
  }

  // The work is saved, and the file checked, however the screen ended.
  edit file = state.file else return code
  tasks.uncanceled(forever, () => file.finish(state.app.plan())) catch e {
    Console.print(storage.to_json(state.app.plan()))
    return io.report(1, "liftplan: can't save the sketch, so it's printed above: {e}")
  }

  code
}

// It's public so that main_saving.tests and main_sheet.tests can run it.
pub fn main() -> u8 {
  options = cli.read<Options>("liftplan") catch e { return cli.report(e) }

  // The screen catches signals too, but the first review comes before it and the last save after.
  (code, received) =
    sockets.until_signal([:term, :hup], time_to_stop, () => run(options.file?.path()))
  if received is some(signal) { Signals.exit_with_signal(signal) }
  code
}
