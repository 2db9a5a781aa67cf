// How the whole program writes a lift sheet. A test `with main` runs it on the fake terminal of
// main.fakes, and one `with scenarios` on a simulated machine, whose disk and power can fail.
import io
import extra/tui
import server/scenarios { HostProcess, read_file, remove_file, start_command, wait, write_file }
import ./app { App }
import ./example
import ./fixtures { saved_before_booms }
import ./lift_sheet
import ./main { play, screen }
import ./storage { to_json }

test "s writes the option that's shown, at any size, and leaves it shown with nothing to save"
    with main {
  run_as_written()
  Env.arguments = []
  if each(false, true) { (Terminal.columns, Terminal.rows) = (200, 60) }
  Stdin.after(1s, "os\r")
  Stdin.after(2s, "q")
  expect main.main() == 0

  var shown = App.new(example.sketch, :nowhere)
  shown.next_option()
  expect io.read_text("lift.txt") == lift_sheet.text(shown)
  for words in ["OPTION 1 of 1", "Wrote the lift sheet to lift.txt."] {
    expect screen().contains(words)
  }
}

test "a sheet has what was listed at Enter, whatever is typed straight after" with main {
  run_as_written()
  Env.arguments = []
  _ = play(["s\r" + each("", "o", "X", "\t", "\x03")])
  expect io.read_text("lift.txt") == lift_sheet.text(App.new(example.sketch, :nowhere))
}

test "s offers the last name written, replaces that file, and isn't something to undo" with main {
  run_as_written()
  sketch = fixtures.short_lift()
  io.save("deck.json", to_json(sketch))
  (keys, on_screen, on_sheet) = each(
    ("", "9 t of 10 t", "8 t"),
    ("s", "pump.txt", "8 t"),
    ("s\r", "Wrote the lift sheet to pump.txt.", "9 t"),
    ("s\ru", "8 t of 10 t", "9 t"),
    ("us\rr", "9 t of 10 t", "8 t"),
  )

  expect play(["spump.txt\r", "w9\r" + keys]).contains(on_screen)
  expect io.read_text("pump.txt").contains("Crane 1: {on_sheet} of 10 t allowed")
  expect not io.exists("lift.txt")
}

test "with nothing listed, s says so, and asks and writes nothing" with main {
  run_as_written()
  shown = play(["s"])
  expect shown.contains("There's nothing to write") and not shown.contains("File name")
  _ = play(["s\r"])
  expect io.list_names(".").is_empty()
}

test "the cursor and the step being visited stay, if a sheet is written, refused or canceled"
    with main {
  run_as_written()
  Env.arguments = []
  before = play(["onnnk"])

  // b is no command, but clears the notice.
  expect play(["onnnk" + each("s\r", "s.\r\x1b", "s\x1b"), "b"]) == before
}

test "if a sheet can't be written, the form says why, and its name isn't offered again" with main {
  run_as_written()
  Env.arguments = []
  failing = "smissing/lift.txt\r"
  refused = play([failing])
  expect refused.contains("missing/lift.txt") and refused.contains("no such file or folder")
  again = play([failing, "\x1b", "s"])
  expect again.contains("lift.txt") and not again.contains("missing")
  expect not play([failing, "\x1b", "s", "\x1b"]).contains("lift sheet")
  expect io.list_names(".").is_empty()

  // Ctrl-U clears the field.
  expect play([failing, "\x15other.txt\r"]).contains("Wrote the lift sheet to other.txt.")
}

test "the sheet's form fits the screen, even with a long name and a reason" with main {
  run_as_written()
  Env.arguments = []
  shown = play(["s{"folder/".repeat(30)}lift.txt\r"])
  for words in ["Write a lift sheet", "/lift.txt", "no such file or folder.", "Esc cancel"] {
    expect shown.contains(words)
  }
}

test "a sheet replaces other files without a question" with main {
  run_as_written()
  io.save("deck.json", saved_before_booms)
  io.save("lift.txt", each("", "hello", lift_sheet.text(App.new(example.sketch, :nowhere))))
  expect play(["s\r"]).contains("Wrote the lift sheet to lift.txt.")
  expect io.read_text("lift.txt").starts_with("ALLOWED")
}

test "a sheet doesn't replace a sketch, whether or not it's the open one" with main {
  run_as_written()
  io.save("deck.json", saved_before_booms)
  io.save("other.json", saved_before_booms)
  typed = each("deck.json", "./deck.json", "other.json")
  expect play(["s{typed}\r"]).contains("that's a sketch's file")
  expect io.read_text("deck.json") == saved_before_booms
  expect io.read_text("other.json") == saved_before_booms
}

test "a sheet doesn't replace a sketch that has a slip in it, and the form says why" with main {
  run_as_written()
  io.save("deck.json", saved_before_booms)
  unclosed = saved_before_booms.trim_suffix("}")
  damaged = each("{unclosed}", "{unclosed},}", "{unclosed},\"wind\": 3}", "\u{feff}\n{unclosed}")

  io.save("copy.json", damaged)
  shown = play(["scopy.json\r"])
  expect io.read_text("copy.json") == damaged
  expect shown.contains("Can't write the sheet: that file starts with \{")
}

test "a full disk leaves the earlier sheet, and nothing beside it" with main {
  run_as_written()
  Env.arguments = []
  io.save("lift.txt", "an earlier sheet")
  Fs.free_bytes = each(0, 100)
  expect play(["s\r"]).contains("Can't write the sheet")
  expect io.list_names(".") == ["lift.txt"] and io.read_text("lift.txt") == "an earlier sheet"
}

test "whatever fails, there's never part of a sheet, and one that's said to be written is kept"
    with scenarios {
  scenarios.run(main.main, autostart: false, () => {
    earlier: Text? = each(none, "an earlier sheet")
    if earlier is some(text) { write_file("lift.txt", text) }
    program = simulate(() => {
      started = start_command("", has_terminal: true)
      for keys in ["s\r", "\x03"] {
        started.type_text(keys)
        wait(400ms)
      }

      started
    })

    _ = program.wait_for_exit(1m)
    scenarios.power_loss()
    (kept, whole) = (read_file("lift.txt"), lift_sheet.text(App.new(example.sketch, :nowhere)))
    expect kept == earlier or kept == whole
    if program.terminal_output().contains("Wrote") { expect kept == whole }
  })
}

// Returns the words on a program's screen, without the frames and line breaks between them.
fn screen_words(program: HostProcess) -> Text {
  var pane = tui.Pane.new(80, 24, 0)
  _ = pane.push(program.terminal_output().bytes)
  rows = pane.frame(0).text().lines().map(row => "{row.split_text("│").get(1) else row}")
  rows.join(" ").words().list().join(" ")
}

fn press(program: HostProcess, keys: Str) {
  program.type_text(keys)
  wait(1s)
}

const changed_reason = "the sketch's file has been changed by something else"

test "once a second run has added a zone, the first writes no sheet, and a fresh one does"
    with scenarios {
  scenarios.run(main.main, autostart: false, () => {
    write_file("deck.json", to_json(fixtures.short_lift()))
    first = start_command("deck.json", has_terminal: true)
    second = start_command("deck.json", has_terminal: true)
    press(first, "s\r")
    earlier = read_file("lift.txt") else panic("there's no sheet")
    expect earlier.starts_with("ALLOWED")
    press(second, "g28\t19\rzllk\r\rq")
    expect second.wait_for_exit(5s) == 0

    press(first, each("s\r", "snew.txt\r"))
    expect screen_words(first).contains("File name: Can't write the sheet: {changed_reason}.")
    expect read_file("lift.txt") == earlier and read_file("new.txt") is none

    press(start_command("deck.json", has_terminal: true), "s\r")
    expect read_file("lift.txt") is some(sheet) and sheet.starts_with("FORBIDDEN")
  })
}

test "a sheet is still written straight after an edit, or if the file is the same or gone"
    with scenarios {
  scenarios.run(main.main, autostart: false, () => {
    write_file("deck.json", to_json(fixtures.short_lift()))
    program = start_command("deck.json", has_terminal: true)
    wait(1s)
    match each("edited", "rewritten", "removed") {
      "edited" => program.type_text("w9\rs\r")
      "rewritten" => {
        write_file("deck.json", to_json(fixtures.short_lift()))
        program.type_text("s\r")
      }
      else => {
        remove_file("deck.json")
        program.type_text("s\r")
      }
    }

    wait(1s)
    expect read_file("lift.txt") is some(sheet) and sheet.starts_with("ALLOWED")
  })
}

type Move = edit_load | pause | remove | restore | overwrite | damage | empty | write_sheet

test "a sheet is written just when the sketch's file holds nothing that something else put there" (
  moves: List<Move>,
) with scenarios {
  scenarios.run(main.main, autostart: false, () => {
    var ours = to_json(fixtures.short_lift()), is_touched = false, is_theirs = false
    write_file("deck.json", ours)
    program = start_command("deck.json", has_terminal: true)
    wait(1s)
    for i, move in moves.first_items(7) + [Move.write_sheet] {
      if not is_touched { ours = read_file("deck.json") else panic("the file is gone") }
      match move {
        :edit_load => program.type_text("w{i + 1}\r")
        :pause => wait(1s)
        :remove => remove_file("deck.json")
        :restore => write_file("deck.json", ours)
        :overwrite => write_file("deck.json", to_json(example.sketch))
        :damage => write_file("deck.json", ours.trim().trim_suffix("}"))
        :empty => write_file("deck.json", "")
        :write_sheet => {
          press(program, "s{i}.txt\r")
          expect (read_file("{i}.txt") is none) == is_theirs
          expect screen_words(program).contains(changed_reason) == is_theirs
          press(program, "\x1b")
        }
      }

      if move is not :edit_load | :pause | :write_sheet {
        (is_touched, is_theirs) = (move is not :restore, move is :overwrite | :damage | :empty)
      }

      wait(70ms)
    }
  })
}

// If this has to change, so does README.md.
test "README.md's first lift goes from a new file to the sheet that it shows" with main {
  run_as_written()
  Env.arguments = ["pump.json"]
  steps: List<(Text, Text)> = [
    ("", "SKETCH  Move the cursor to a crane's place, and press c."),
    ("g20\t10\rcAft\t5:20 20:8 30:4\t20\r", "SKETCH  Press w to enter the load."),
    (
      "w7.7\t0.3\t4\t3\t2\t3\r",
      "SKETCH  Press Space at the pick-up, at each turn and at the set-down.",
    ),
    ("g13\t26\r g27\t26\r ", "ALLOWED  Aft can make the whole lift."),
    ("g18\t24\reg22\t28\r\rTank\t15\r", "FORBIDDEN  Aft can't make this lift."),
    ("\r\t4\r", "── 7 steps"),
    ("s\r", "Wrote the lift sheet to lift.txt."),
  ]

  var typed = List<Text>()
  for (keys, words) in steps {
    io.remove("pump.json")
    typed.push(keys)
    expect play(typed).contains(words)
  }

  expect io.read_text("lift.txt") == """
    ALLOWED  Aft can make the whole lift.
    The boom was taken as level for Aft.

    Aft: 8 t of 8 t allowed
    1 Hook on at 336.4°, 17.5 m out
      From the deck at 0.0 m
    2 Hoist up 5.0 m to 5.0 m
    3 Swing right 11.3° to 347.7°
      and reach in 1.1 m to 16.4 m
    4 Swing right 12.3° to 0.0°
      and reach in 0.4 m to 16.0 m
    5 Swing right 12.3° to 12.3°
      and reach out 0.4 m to 16.4 m
    6 Swing right 11.3° to 23.6°
      and reach out 1.1 m to 17.5 m
    7 Hoist down to 0.0 m
      Unhook on the deck

    Bearings run clockwise from north. Heights are of the load's underside, above the deck. In a step, swing and reach together, at steady rates.

    """
}
