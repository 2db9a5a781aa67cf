// A test that says `with main` runs the real main on a fake terminal and disk, with deck.json as
// its argument. Time is simulated, so waiting takes no time.
import sockets { FakeSignals }
import system { FakeDisk, FakeEnv, FakeLog, FakeStdin, FakeStdout }
import unix { FakeTerminal }
import extra/tui

with Env = FakeEnv { vars: Map(), arguments: ["deck.json"] },
  Fs, Disk, FileInfo, FileControl = FakeDisk.new(),
  Log = FakeLog.new(),
  Signals = FakeSignals.new(),
  Stdin = FakeStdin { input: [], stays_open: true },
  Stdout, Console = FakeStdout.new(),
  Terminal = FakeTerminal.new()

// The program skips over blank cells, so its output has to be played on a terminal emulator.
pub fn screen() -> Text {
  var pane = tui.Pane.new(Terminal.columns, Terminal.rows, 0)
  _ = pane.push(Stdout.out.cut_bytes("\x1b[?1049l").0)
  pane.frame(0).text()
}

// Types each group of keys a second after the last, and returns the screen that they leave.
pub fn play(typed: [Text]) -> Text {
  Stdout.out.clear()
  for i, keys in typed { Stdin.after(1s * (i + 1), keys) }
  Stdin.after(1s * (typed.size + 1), "\x03")
  _ = main()
  screen()
}
