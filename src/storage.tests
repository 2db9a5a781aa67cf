// These tests run the whole program on a simulated machine, whose disk and power can fail.
import extra/tui
import server/scenarios { HostProcess, read_file, start_command, wait, write_file }
import ./app { App }
import ./example
import ./fixtures { points }
import ./lift_sheet
import ./main

const one_point = `"path":[{"x":300,"y":200}]`

test "a change outlasts a power cut a second later, even with a form open" with scenarios {
  scenarios.run(main.main, autostart: false, () => {
    start_command("deck.json", has_terminal: true).type_text(each(" ", " w", " N"))
    wait(1s)
    scenarios.power_loss()
    expect read_file("deck.json") is some(contents) and contents.contains(one_point)
  })
}

test "whatever fails, the file holds a whole sketch, and a clean exit means it's the latest"
    with scenarios {
  scenarios.run(main.main, autostart: false, () => {
    cleared = Plan { ..example.sketch, path: [] }
    latest = Plan { ..cleared, path: points([(300, 200)]) }
    write_file("deck.json", to_json(example.sketch))
    program = simulate(() => {
      started = start_command("deck.json", has_terminal: true)
      for key in ["X", " ", "q"] {
        started.type_text(key)
        wait(400ms)
      }

      started
    })

    code = program.wait_for_exit(1m)
    kept = json.decode_saved<Plan>(read_file("deck.json") else panic("the file is gone"))
    expect [example.sketch, cleared, latest].has(kept)
    if code == 0 { expect kept == latest }

    // A failed save of its own mustn't be taken for somebody else's change.
    expect not program.terminal_output().contains("something else")
  })
}

test "a file that something else changes is left alone, and the sketch is printed" with scenarios {
  scenarios.run(main.main, autostart: false, () => {
    theirs = to_json(example.sketch)
    program = start_command("deck.json", has_terminal: true)
    wait(1s)
    expect read_file("deck.json") is none
    write_file("deck.json", theirs)
    program.type_text(" ")
    wait(1s)
    expect program.terminal_output().contains("SAVED:")
    program.type_text("q")
    expect program.wait_for_exit(5s) == 1 and program.terminal_output().contains(one_point)
    expect read_file("deck.json") == theirs
  })
}

fn remove_file() {
  scenarios.main_host().edit_disk(disk => { _ = disk.files.swap_remove("deck.json") })
}

test "a sketch whose file is removed or replaced is printed at q, though it was never edited"
    with scenarios {
  scenarios.run(main.main, autostart: false, () => {
    write_file("deck.json", to_json(example.sketch))
    program = start_command("deck.json", has_terminal: true)
    wait(1s)
    theirs: Text? = each(none, "their text")
    match theirs {
      none => remove_file()
      some(text) => write_file("deck.json", text)
    }

    program.type_text("q")
    expect program.wait_for_exit(5s) == 1 and read_file("deck.json") == theirs
    expect program.terminal_output().contains(to_json(example.sketch).trim())
    what = if theirs is none { "removed" } else { "changed" }
    expect program.terminal_output().contains("something else has {what} the file")
  })
}

test "q prints nothing if the file was left alone, or is a new name" with scenarios {
  scenarios.run(main.main, autostart: false, () => {
    write_file("deck.json", to_json(example.sketch))
    program = start_command(each("deck.json", "new.json"), has_terminal: true)
    wait(1s)
    program.type_text("q")
    expect program.wait_for_exit(5s) == 0 and read_file("new.json") is none
    expect program.terminal_output().cut_text("\x1b[?1049l").1 is some(after)
      and not after.contains("\n")
  })
}

type Event = add_point | undo | pause | remove | overwrite | empty
type Ending = quit | interrupt | terminate | hang_up

test "however it ends, the sketch is in its file, or else it's printed and the file left alone" (
  events: List<Event>,
  ending: Ending,
) with scenarios {
  scenarios.run(main.main, autostart: false, () => {
    var sketch = Plan { path: points([(1, 1)]) }, east = 300, theirs = List<Text?>()
    write_file("deck.json", to_json(sketch))
    program = start_command("deck.json", has_terminal: true)
    wait(1s)
    for event in events.first_items(6) {
      match event {
        :add_point => {
          program.type_text("l ")
          east += 10
          sketch.path.append(points([(east, 200)]))
        }
        :undo => {
          program.type_text("u")
          sketch.path.truncate(max(sketch.path.size - 1, 1))
        }
        :pause => wait(1s)
        :remove => remove_file()
        :overwrite => write_file("deck.json", to_json(example.sketch))
        :empty => write_file("deck.json", "")
      }

      if event is :remove | :overwrite | :empty { theirs.push(read_file("deck.json")) }
      wait(70ms)
    }

    match ending {
      :quit => program.type_text("q")
      :interrupt => program.type_text("\x03")
      :terminate => program.signal(:term)
      :hang_up => program.signal(:hup)
    }

    code = program.wait_for_exit(10s) else panic("it didn't end")
    is_printed = program.terminal_output().contains(to_json(sketch).trim())
    expect is_printed == not theirs.is_empty()
    expect read_file("deck.json")
      == if theirs.last() is some(last) { last } else { to_json(sketch) }
    if ending is :quit {
      expect code == if is_printed { 1 } else { 0 }
    }

    if ending is :interrupt {
      expect code == if is_printed { 1 } else { 130 }
    }
  })
}

type Stop = term | hup

// A disk that's stalled stands in for a long review, which takes no time in a scene.
test "however slow it is to end, and however often it's told to, the last edit is saved or printed" (
  quits_first: Bool,
  is_removed: Bool,
  is_saving: Bool,
  stops: List<(Stop, u8)>,
) with scenarios {
  scenarios.run(main.main, autostart: false, () => {
    write_file("deck.json", to_json(Plan {}))
    program = start_command("deck.json", has_terminal: true)
    wait(1s)
    if is_removed { remove_file() }
    scenarios.main_host().edit_disk(disk => expect disk.stall("."))
    program.type_text(if quits_first { " q" } else { " " })
    wait(if is_saving { 1s } else { 10ms })
    for (stop, seconds) in stops.first_items(3) + [(Stop.term, u8(1))] {
      program.signal(if stop is :term { :term } else { :hup })
      wait(1s * Int(seconds))
    }

    scenarios.main_host().edit_disk(disk => { _ = disk.stall(none) })
    expect program.wait_for_exit(10s) is not none
    edited = to_json(Plan { path: points([(300, 200)]) })
    expect read_file("deck.json") == if is_removed { none } else { edited }
    expect program.terminal_output().contains(edited.trim()) == is_removed
  })
}

test "a new name that was never written ends quietly, even if something else has taken it"
    with scenarios {
  scenarios.run(main.main, autostart: false, () => {
    program = start_command("deck.json", has_terminal: true)
    wait(1s)
    write_file("deck.json", "their text")
    program.type_text("q")
    expect program.wait_for_exit(5s) == 0 and read_file("deck.json") == "their text"
  })
}

test "a file that's replaced by something that isn't one is reported, and not read" with scenarios {
  scenarios.run(main.main, autostart: false, () => {
    write_file("deck.json", to_json(example.sketch))
    program = start_command("deck.json", has_terminal: true)
    wait(1s)
    remove_file()
    write_file("deck.json/inside", "")
    program.type_text("q")
    expect program.wait_for_exit(5s) == 1
    expect program.terminal_output().contains("something else has changed the file")
  })
}

test "whatever fails, there's never part of a sheet, and one that's said to be written is kept"
    with scenarios {
  scenarios.run(main.main, autostart: false, () => {
    earlier: Text? = each(none, "an earlier sheet")
    if earlier is some(text) { write_file("lift.txt", text) }
    program = simulate(() => {
      started = start_command("", has_terminal: true)
      for keys in ["s\r", "\x03"] {
        started.type_text(keys)
        wait(400ms)
      }

      started
    })

    _ = program.wait_for_exit(1m)
    scenarios.power_loss()
    (kept, whole) = (read_file("lift.txt"), lift_sheet.text(App.new(example.sketch, :nowhere)))
    expect kept == earlier or kept == whole
    if program.terminal_output().contains("Wrote") { expect kept == whole }
  })
}

// Returns the words on a program's screen, without the frames and line breaks between them.
fn screen_words(program: HostProcess) -> Text {
  var pane = tui.Pane.new(80, 24, 0)
  _ = pane.push(program.terminal_output().bytes)
  rows = pane.frame(0).text().lines().map(row => "{row.split_text("│").get(1) else row}")
  rows.join(" ").words().list().join(" ")
}

fn press(program: HostProcess, keys: Str) {
  program.type_text(keys)
  wait(1s)
}

const changed_reason = "the sketch's file has been changed by something else"

test "once a second run has added a zone, the first writes no sheet, and a fresh one does"
    with scenarios {
  scenarios.run(main.main, autostart: false, () => {
    write_file("deck.json", to_json(fixtures.short_lift()))
    first = start_command("deck.json", has_terminal: true)
    second = start_command("deck.json", has_terminal: true)
    press(first, "s\r")
    earlier = read_file("lift.txt") else panic("there's no sheet")
    expect earlier.starts_with("ALLOWED")
    press(second, "g28\t19\rzllk\r\rq")
    expect second.wait_for_exit(5s) == 0

    press(first, each("s\r", "snew.txt\r"))
    expect screen_words(first).contains("File name: Can't write the sheet: {changed_reason}.")
    expect read_file("lift.txt") == earlier and read_file("new.txt") is none

    press(start_command("deck.json", has_terminal: true), "s\r")
    expect read_file("lift.txt") is some(sheet) and sheet.starts_with("FORBIDDEN")
  })
}

test "a sheet is still written straight after an edit, or if the file is the same or gone"
    with scenarios {
  scenarios.run(main.main, autostart: false, () => {
    write_file("deck.json", to_json(fixtures.short_lift()))
    program = start_command("deck.json", has_terminal: true)
    wait(1s)
    match each("edited", "rewritten", "removed") {
      "edited" => program.type_text("w9\rs\r")
      "rewritten" => {
        write_file("deck.json", to_json(fixtures.short_lift()))
        program.type_text("s\r")
      }
      else => {
        remove_file()
        program.type_text("s\r")
      }
    }

    wait(1s)
    expect read_file("lift.txt") is some(sheet) and sheet.starts_with("ALLOWED")
  })
}

type Move = edit_load | pause | remove | restore | overwrite | damage | empty | write_sheet

test "a sheet is written just when the sketch's file holds nothing that something else put there" (
  moves: List<Move>,
) with scenarios {
  scenarios.run(main.main, autostart: false, () => {
    var ours = to_json(fixtures.short_lift()), is_touched = false, is_theirs = false
    write_file("deck.json", ours)
    program = start_command("deck.json", has_terminal: true)
    wait(1s)
    for i, move in moves.first_items(7) + [Move.write_sheet] {
      if not is_touched { ours = read_file("deck.json") else panic("the file is gone") }
      match move {
        :edit_load => program.type_text("w{i + 1}\r")
        :pause => wait(1s)
        :remove => remove_file()
        :restore => write_file("deck.json", ours)
        :overwrite => write_file("deck.json", to_json(example.sketch))
        :damage => write_file("deck.json", ours.trim().trim_suffix("}"))
        :empty => write_file("deck.json", "")
        :write_sheet => {
          press(program, "s{i}.txt\r")
          expect (read_file("{i}.txt") is none) == is_theirs
          expect screen_words(program).contains(changed_reason) == is_theirs
          press(program, "\x1b")
        }
      }

      if move is not :edit_load | :pause | :write_sheet {
        (is_touched, is_theirs) = (move is not :restore, move is :overwrite | :damage | :empty)
      }

      wait(70ms)
    }
  })
}
