// These tests run the real main on a fake terminal. Time is simulated, so waiting takes no time.
import sockets { FakeSignals }
import system { FakeDisk, FakeEnv, FakeLog, FakeStdin, FakeStdout }
import tasks
import unix { FakeTerminal }
import extra/tui
import ./fixtures { points }
import ./plan { Plan }

with Env = FakeEnv { vars: Map(), arguments: ["deck.json"] },
  Fs, Disk, FileInfo, FileControl = FakeDisk.new(),
  Log = FakeLog.new(),
  Signals = FakeSignals.new(),
  Stdin = FakeStdin { input: [], stays_open: true },
  Stdout, Console = FakeStdout.new(),
  Terminal = FakeTerminal.new()

// The program skips over blank cells, so its output has to be played on a terminal emulator.
fn screen() -> Text {
  var pane = tui.Pane.new(Terminal.columns, Terminal.rows, 0)
  _ = pane.push(Stdout.out.cut_bytes("\x1b[?1049l").0)
  pane.frame(0).text()
}

test "q quits, and the terminal is put back" {
  // If the q were lost, the program would rightly keep running.
  run_as_written()
  Stdin.after(1s, "+")
  Stdin.after(2s, "q")
  expect main() == 0 and Terminal.mode is :normal
  expect screen().contains("30.0 E")
}

test "Ctrl-C isn't a success" {
  run_as_written()
  Stdin.after(1s, "\x03")
  expect main() == 130
}

test "the terminal is put back after SIGTERM" {
  run_as_written()  // If the signal were lost, the program would rightly keep running.
  Signals.after(1s, :term)
  _ = main()
  expect Terminal.mode is :normal and Signals.exit_signal == :term
}

test "it says so if there's no terminal" {
  Terminal.attached = false
  expect main() == 1 and Log.lines.any(line => line.contains("can't use the terminal"))
}

fn saved_sketch() -> Plan { storage.open("deck.json").sketch }

test "a sketch is saved however the program ends, and carried on next time" {
  run_as_written()
  Stdin.after(1s, " ")
  Signals.after(1001ms, :term)
  _ = main()
  Stdin.after(1s, "L " + each("q", "\x03"))
  _ = main()
  expect saved_sketch().path == points([(300, 200), (350, 200)])
}

test "the example reads back as it was saved" {
  var file = storage.open("deck.json")
  file.save(example.sketch)
  expect saved_sketch() == example.sketch
}

test "a file that isn't a sketch is refused, and left alone" {
  good = storage.to_json(example.sketch)
  bad = each(
    "",
    `{"name":"something else"}`,
    good.replace(`"width":600`, `"width":500`),
    good.replace(`"depth":400`, `"depth":379`),
    good.replace(`"x":540`, `"x":601`),
    good.replace(`"x":460`, `"x":601`),
    good.replace(`"lifting_crane":0`, `"lifting_crane":2`),
    good.replace(`"radius":120`, `"radius":50`),
    good.replace(`"sling_weight":300`, `"sling_weight":-300`),
    good.replace(`"side_gap":5`, `"side_gap":0`),
    good.replace(`"west":20,`, `"west":200,`),
  )

  io.save("deck.json", bad)
  expect main() == 1 and Log.lines.any(line => line.contains("can't open the sketch"))
  expect io.read_text("deck.json") == bad
}

test "a boom is saved, and a file with a bad one is refused with the reason" {
  sketch = fixtures.boom_lift([])
  good = storage.to_json(sketch)
  io.save("deck.json", good)
  expect saved_sketch() == sketch

  (bad, reason) = each(
    (good.replace(`"length":300`, `"length":280`), "longer than the chart's last radius"),
    (good.replace(`"radius":280`, `"radius":300`), "longer than the chart's last radius"),
    (good.replace(`"length":300,`, ""), "length"),
    (good.replace(`"foot":100,`, ""), "foot"),
  )

  io.save("deck.json", bad)
  expect main() == 1 and Log.lines.any(line => line.contains(reason))
  expect io.read_text("deck.json") == bad
}

// The release before booms wrote this.
const saved_before_booms = [
  `{"deck":{"width":800,"depth":400},"cranes":[{"name":"Crane 1","at":{"x":50,"y":200},`,
  `"pedestal_width":20,"hook_height":250,"chart":{"entries":[{"radius":30,"capacity":10000},`,
  `{"radius":280,"capacity":10000}]}}],"areas":[{"name":"Module","rect":{"west":90,`,
  `"south":190,"east":110,"north":210},"kind":{"equipment":120}}],"load":{"weight":8000,`,
  `"sling_weight":0,"length":40,"width":30,"height":20,"sling_height":30,"facing":"east_west",`,
  `"side_gap":5,"under_gap":10},"path":[{"x":290,"y":140},{"x":290,"y":260}],`,
  `"lifting_crane":0}`,
].join("")

test "a sketch from before booms opens, and a boom that's entered counts at once and is kept" {
  run_as_written()
  io.save("deck.json", saved_before_booms)
  enter_boom = "g5\t20\r\r\t\t\t\t\t\t30\t10\r"
  (keys, verdict) = each(
    ("", "ALLOWED"),
    (enter_boom, "FORBIDDEN"),
    (enter_boom + "u", "ALLOWED"),
    (enter_boom + "ur", "FORBIDDEN"),
  )

  Stdin.after(1s, keys)
  Stdin.after(2s, "q")
  expect main() == 0 and screen().contains(verdict)
  expect screen().contains("The boom was taken as level for Crane 1.") == (verdict == "ALLOWED")
  if verdict == "ALLOWED" { return }

  Stdout.out.clear()
  Stdin.after(1s, "g5\t20\r\r")
  Stdin.after(2s, "\x03")
  _ = main()
  for words in ["FORBID", "length, m       30.0", "foot height, m  10.0", "drop, m   2.0"] {
    expect screen().contains(words)
  }
}

test "a sketch that can't be saved is flagged, and printed at the end" {
  run_as_written()
  Fs.free_bytes = 0
  Stdin.after(1s, " ")
  Stdin.after(2s, "q")
  expect main() == 1 and screen().contains("NOT SAVED")
  expect Stdout.out.contains(`"path":[{"x":300,"y":200}]`)
}

test "the warning goes once a save has worked" {
  run_as_written()
  Fs.failing_changes = [0]
  Stdin.after(1s, " ")
  Stdin.after(3s, "q")
  expect main() == 0 and Stdout.out.contains("SAVED:") and not screen().contains("NOT SAVED")
  expect saved_sketch().path == points([(300, 200)])
}

test "with no file named, q asks before it drops a change" {
  run_as_written()
  Env.arguments = []
  Stdin.after(1s, "Xq")
  Stdin.after(2s, "\x03")
  expect main() == 130 and screen().contains("Quit without saving?")
}

test "of two runs that save one file at once, one is told and the other's sketch is kept" {
  sketches = [example.sketch, Plan { path: points([(1, 1)]) }]
  files = [storage.open("deck.json"), storage.open("deck.json")]
  was_saved = tasks.map([0, 1], i => {
    var file = copy files[i]
    file.save(sketches[i]) catch storage.Problem(_) { return false }
    true
  })

  expect was_saved.count(flag => flag) == 1
  expect saved_sketch() == sketches[if was_saved[0] { 0 } else { 1 }]
}

test "N and then q leave a saved sketch as it was" {
  run_as_written()
  io.save("deck.json", storage.to_json(example.sketch))
  Stdin.after(1s, "N")
  Stdin.after(2s, "q")
  Stdin.after(3s, "q")
  expect main() == 0 and saved_sketch() == example.sketch
}

test "saving carries on once there's room, even if the change has been undone" {
  var file = storage.open("deck.json")
  file.save(example.sketch)
  Fs.free_bytes = 0
  expect file.save(Plan {}) fails io.Error { reason: :full, .. }
  Fs.free_bytes = 1_000_000
  wanted = each(example.sketch, Plan {}, Plan { path: points([(1, 1)]) })
  file.save(wanted)
  expect saved_sketch() == wanted
}

// Types each group of keys a second after the last, and returns the screen that they leave.
fn play(typed: [Text]) -> Text {
  Stdout.out.clear()
  for i, keys in typed { Stdin.after(1s * (i + 1), keys) }
  Stdin.after(1s * (typed.size + 1), "\x03")
  _ = main()
  screen()
}

test "s writes the option that's shown, at any size, and leaves it shown with nothing to save" {
  run_as_written()
  Env.arguments = []
  if each(false, true) { (Terminal.columns, Terminal.rows) = (200, 60) }
  Stdin.after(1s, "os\r")
  Stdin.after(2s, "q")
  expect main() == 0

  var shown = App.new(example.sketch, :nowhere)
  shown.next_option()
  expect io.read_text("lift.txt") == lift_sheet.text(shown)
  for words in ["OPTION 1 of 1", "Wrote the lift sheet to lift.txt."] {
    expect screen().contains(words)
  }
}

test "a sheet has what was listed at Enter, whatever is typed straight after" {
  run_as_written()
  Env.arguments = []
  _ = play(["s\r" + each("", "o", "X", "\t", "\x03")])
  expect io.read_text("lift.txt") == lift_sheet.text(App.new(example.sketch, :nowhere))
}

test "s offers the last name written, replaces that file, and isn't something to undo" {
  run_as_written()
  sketch = fixtures.short_lift()
  io.save("deck.json", storage.to_json(sketch))
  (keys, on_screen, on_sheet) = each(
    ("", "9 t of 10 t", "8 t"),
    ("s", "pump.txt", "8 t"),
    ("s\r", "Wrote the lift sheet to pump.txt.", "9 t"),
    ("s\ru", "8 t of 10 t", "9 t"),
    ("us\rr", "9 t of 10 t", "8 t"),
  )

  expect play(["spump.txt\r", "w9\r" + keys]).contains(on_screen)
  expect io.read_text("pump.txt").contains("Crane 1: {on_sheet} of 10 t allowed")
  expect not io.exists("lift.txt")
}

test "if a sheet can't be written, the form says why, and its name isn't offered again" {
  run_as_written()
  Env.arguments = []
  failing = "smissing/lift.txt\r"
  refused = play([failing])
  expect refused.contains("missing/lift.txt") and refused.contains("no such file or folder")
  again = play([failing, "\x1b", "s"])
  expect again.contains("lift.txt") and not again.contains("missing")
  expect not play([failing, "\x1b", "s", "\x1b"]).contains("lift sheet")
  expect io.list_names(".").is_empty()

  // Ctrl-U clears the field.
  expect play([failing, "\x15other.txt\r"]).contains("Wrote the lift sheet to other.txt.")
}

test "with nothing listed, s says so, and asks and writes nothing" {
  run_as_written()
  shown = play(["s"])
  expect shown.contains("There's nothing to write") and not shown.contains("File name")
  _ = play(["s\r"])
  expect io.list_names(".").is_empty()
}

test "a sheet doesn't replace a sketch, whether or not it's the open one" {
  run_as_written()
  io.save("deck.json", saved_before_booms)
  io.save("other.json", saved_before_booms)
  typed = each("deck.json", "./deck.json", "other.json")
  expect play(["s{typed}\r"]).contains("that's a sketch's file")
  expect io.read_text("deck.json") == saved_before_booms
  expect io.read_text("other.json") == saved_before_booms
}

test "a sheet doesn't take the name of a sketch that has yet to be saved" {
  file = storage.open("deck.json")
  expect sheet_file.save(each("deck.json", "./deck.json"), "", file) fails :target_is_sketch
}

test "a full disk leaves the earlier sheet, and nothing beside it" {
  run_as_written()
  Env.arguments = []
  io.save("lift.txt", "an earlier sheet")
  Fs.free_bytes = each(0, 100)
  expect play(["s\r"]).contains("Can't write the sheet")
  expect io.list_names(".") == ["lift.txt"] and io.read_text("lift.txt") == "an earlier sheet"
}

test "two runs that write one sheet at once leave one of them whole" {
  sheets = ["west\n".repeat(100), "east\n".repeat(50)]
  _ = tasks.map([0, 1], i => sheet_file.save("lift.txt", sheets[i], none))
  expect sheets.has(io.read_text("lift.txt"))
}

test "the cursor and the step being visited stay, if a sheet is written, refused or canceled" {
  run_as_written()
  Env.arguments = []
  before = play(["onnnk"])

  // b is no command, but clears the notice.
  expect play(["onnnk" + each("s\r", "s.\r\x1b", "s\x1b"), "b"]) == before
}

test "the sheet's form fits the screen, even with a long name and a reason" {
  run_as_written()
  Env.arguments = []
  shown = play(["s{"folder/".repeat(30)}lift.txt\r"])
  for words in ["Write a lift sheet", "/lift.txt", "no such file or folder.", "Esc cancel"] {
    expect shown.contains(words)
  }
}

test "a sketch's file that can't be read doesn't stop a sheet" {
  io.save("deck.json", saved_before_booms)
  file = storage.open("deck.json")
  io.save("deck.json", "their text")
  Fs.denied = ["deck.json"]
  sheet_file.save("lift.txt", "a sheet", file)
  expect io.read_text("lift.txt") == "a sheet"
}

test "a sheet doesn't replace a sketch that has a slip in it, and the form says why" {
  run_as_written()
  io.save("deck.json", saved_before_booms)
  unclosed = saved_before_booms.trim_suffix("}")
  damaged = each("{unclosed}", "{unclosed},}", "{unclosed},\"wind\": 3}", "\u{feff}\n{unclosed}")

  io.save("copy.json", damaged)
  shown = play(["scopy.json\r"])
  expect io.read_text("copy.json") == damaged
  expect shown.contains("Can't write the sheet: that file starts with \{")
}

test "a sheet replaces other files without a question" {
  run_as_written()
  io.save("deck.json", saved_before_booms)
  io.save("lift.txt", each("", "hello", lift_sheet.text(App.new(example.sketch, :nowhere))))
  expect play(["s\r"]).contains("Wrote the lift sheet to lift.txt.")
  expect io.read_text("lift.txt").starts_with("ALLOWED")
}

// Returns whether a sheet was refused for a file that holds this. If so, that has to be unchanged.
fn is_kept(contents: [u8]) -> Bool {
  Fs.files["other"] = contents
  sheet_file.save("other", "a sheet", none) catch sheet_file.Refusal(_) {
    expect io.read("other") == contents
    return true
  }

  expect io.read_text("other") == "a sheet"
  false
}

test "a sheet keeps a sketch that's cut short or spoiled anywhere after its first byte" {
  whole = saved_before_booms.bytes
  for at in 1..whole.size {
    expect is_kept(whole[..at]) and is_kept(concat([whole[..at], [u8(0xff)], whole[at + 1..]]))
  }
}

type Encoding = utf8 | marked_utf8 | utf16_le | utf16_be | utf32_le | utf32_be

fn encoded(text: Str, encoding: Encoding) -> List<u8> {
  if encoding is :utf8 { return text.bytes }
  var bytes = List<u8>()
  for letter in "\u{feff}{text}".chars {
    match encoding {
      :utf8 | :marked_utf8 => bytes.extend("{letter}")
      :utf16_le => bytes.put_le16(u16(Int(letter)))
      :utf16_be => bytes.put_be16(u16(Int(letter)))
      :utf32_le => bytes.put_le32(u32(Int(letter)))
      :utf32_be => bytes.put_be32(u32(Int(letter)))
    }
  }

  bytes
}

test "a sheet keeps a file just when its first character after any mark and blanks is a brace" (
  encoding: Encoding,
  blanks: List<u8>,
  rest: List<u8>,
) {
  kinds = [" ", "\t", "\n", "\r\n", "\x0c", "\u{a0}", "\u{3000}", " ".repeat(5_000)]
  lead = blanks.first_items(4).map(pick => kinds[pick % kinds.size]).join("")
  expect not is_kept(encoded(lead, encoding))
  for first in ["\{", "}", "[\{", "a \{", "\u{7b7b}", "\u{1}\{"] {
    expect is_kept(encoded(lead + first, encoding) + rest) == (first == "\{")
  }
}
