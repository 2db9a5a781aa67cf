// How the whole program keeps a sketch. A test `with main` runs it on the fake terminal of
// main.fakes, and one `with scenarios` on a simulated machine, whose disk and power can fail.
import io
import json
import server/scenarios { read_file, remove_file, start_command, wait, write_file }
import ./example
import ./fixtures { points }
import ./main { screen }
import ./plan { Plan }
import ./storage { to_json }

const one_point = `"path":[{"x":300,"y":200}]`

fn saved_sketch() -> Plan { storage.open("deck.json").sketch }

test "a sketch is saved however the program ends, and carried on next time" with main {
  run_as_written()
  Stdin.after(1s, " ")
  Signals.after(1001ms, :term)
  _ = main.main()
  Stdin.after(1s, "L " + each("q", "\x03"))
  _ = main.main()
  expect saved_sketch().path == points([(300, 200), (350, 200)])
}

test "N and then q leave a saved sketch as it was" with main {
  run_as_written()
  io.save("deck.json", to_json(example.sketch))
  Stdin.after(1s, "N")
  Stdin.after(2s, "q")
  Stdin.after(3s, "q")
  expect main.main() == 0 and saved_sketch() == example.sketch
}

test "a sketch that can't be saved is flagged, and printed at the end" with main {
  run_as_written()
  Fs.free_bytes = 0
  Stdin.after(1s, " ")
  Stdin.after(2s, "q")
  expect main.main() == 1 and screen().contains("NOT SAVED")
  expect Stdout.out.contains(`"path":[{"x":300,"y":200}]`)
}

test "the warning goes once a save has worked" with main {
  run_as_written()
  Fs.failing_changes = [0]
  Stdin.after(1s, " ")
  Stdin.after(3s, "q")
  expect main.main() == 0 and Stdout.out.contains("SAVED:") and not screen().contains("NOT SAVED")
  expect saved_sketch().path == points([(300, 200)])
}

test "a change outlasts a power cut a second later, even with a form open" with scenarios {
  scenarios.run(main.main, autostart: false, () => {
    start_command("deck.json", has_terminal: true).type_text(each(" ", " w", " N"))
    wait(1s)
    scenarios.power_loss()
    expect read_file("deck.json") is some(contents) and contents.contains(one_point)
  })
}

test "whatever fails, the file holds a whole sketch, and a clean exit means it's the latest"
    with scenarios {
  scenarios.run(main.main, autostart: false, () => {
    cleared = Plan { ..example.sketch, path: [] }
    latest = Plan { ..cleared, path: points([(300, 200)]) }
    write_file("deck.json", to_json(example.sketch))
    program = simulate(() => {
      started = start_command("deck.json", has_terminal: true)
      for key in ["X", " ", "q"] {
        started.type_text(key)
        wait(400ms)
      }

      started
    })

    code = program.wait_for_exit(1m)
    kept = json.decode_saved<Plan>(read_file("deck.json") else panic("the file is gone"))
    expect [example.sketch, cleared, latest].has(kept)
    if code == 0 { expect kept == latest }

    // A failed save of its own mustn't be taken for somebody else's change.
    expect not program.terminal_output().contains("something else")
  })
}

test "a file that something else changes is left alone, and the sketch is printed" with scenarios {
  scenarios.run(main.main, autostart: false, () => {
    theirs = to_json(example.sketch)
    program = start_command("deck.json", has_terminal: true)
    wait(1s)
    expect read_file("deck.json") is none
    write_file("deck.json", theirs)
    program.type_text(" ")
    wait(1s)
    expect program.terminal_output().contains("SAVED:")
    program.type_text("q")
    expect program.wait_for_exit(5s) == 1 and program.terminal_output().contains(one_point)
    expect read_file("deck.json") == theirs
  })
}

test "a sketch whose file is removed or replaced is printed at q, though it was never edited"
    with scenarios {
  scenarios.run(main.main, autostart: false, () => {
    write_file("deck.json", to_json(example.sketch))
    program = start_command("deck.json", has_terminal: true)
    wait(1s)
    theirs: Text? = each(none, "their text")
    match theirs {
      none => remove_file("deck.json")
      some(text) => write_file("deck.json", text)
    }

    program.type_text("q")
    expect program.wait_for_exit(5s) == 1 and read_file("deck.json") == theirs
    expect program.terminal_output().contains(to_json(example.sketch).trim())
    what = if theirs is none { "removed" } else { "changed" }
    expect program.terminal_output().contains("something else has {what} the file")
  })
}

test "q prints nothing if the file was left alone, or is a new name" with scenarios {
  scenarios.run(main.main, autostart: false, () => {
    write_file("deck.json", to_json(example.sketch))
    program = start_command(each("deck.json", "new.json"), has_terminal: true)
    wait(1s)
    program.type_text("q")
    expect program.wait_for_exit(5s) == 0 and read_file("new.json") is none
    expect program.terminal_output().cut_text("\x1b[?1049l").1 is some(after)
      and not after.contains("\n")
  })
}

test "a new name that was never written ends quietly, even if something else has taken it"
    with scenarios {
  scenarios.run(main.main, autostart: false, () => {
    program = start_command("deck.json", has_terminal: true)
    wait(1s)
    write_file("deck.json", "their text")
    program.type_text("q")
    expect program.wait_for_exit(5s) == 0 and read_file("deck.json") == "their text"
  })
}

test "a file that's replaced by something that isn't one is reported, and not read" with scenarios {
  scenarios.run(main.main, autostart: false, () => {
    write_file("deck.json", to_json(example.sketch))
    program = start_command("deck.json", has_terminal: true)
    wait(1s)
    remove_file("deck.json")
    write_file("deck.json/inside", "")
    program.type_text("q")
    expect program.wait_for_exit(5s) == 1
    expect program.terminal_output().contains("something else has changed the file")
  })
}

type Event = add_point | undo | pause | remove | overwrite | empty

type Ending = quit | interrupt | terminate | hang_up

test "however it ends, the sketch is in its file, or else it's printed and the file left alone" (
  events: List<Event>,
  ending: Ending,
) with scenarios {
  scenarios.run(main.main, autostart: false, () => {
    var sketch = Plan { path: points([(1, 1)]) }, east = 300, theirs = List<Text?>()
    write_file("deck.json", to_json(sketch))
    program = start_command("deck.json", has_terminal: true)
    wait(1s)
    for event in events.first_items(6) {
      match event {
        :add_point => {
          program.type_text("l ")
          east += 10
          sketch.path.append(points([(east, 200)]))
        }
        :undo => {
          program.type_text("u")
          sketch.path.truncate(max(sketch.path.size - 1, 1))
        }
        :pause => wait(1s)
        :remove => remove_file("deck.json")
        :overwrite => write_file("deck.json", to_json(example.sketch))
        :empty => write_file("deck.json", "")
      }

      if event is :remove | :overwrite | :empty { theirs.push(read_file("deck.json")) }
      wait(70ms)
    }

    match ending {
      :quit => program.type_text("q")
      :interrupt => program.type_text("\x03")
      :terminate => program.signal(:term)
      :hang_up => program.signal(:hup)
    }

    code = program.wait_for_exit(10s) else panic("it didn't end")
    is_printed = program.terminal_output().contains(to_json(sketch).trim())
    expect is_printed == not theirs.is_empty()
    expect read_file("deck.json")
      == if theirs.last() is some(last) { last } else { to_json(sketch) }
    if ending is :quit {
      expect code == if is_printed { 1 } else { 0 }
    }

    if ending is :interrupt {
      expect code == if is_printed { 1 } else { 130 }
    }
  })
}

type Stop = term | hup

// A disk that's stalled stands in for a long review, which takes no time in a scene.
test "however slow it is to end, and however often it's told to, the last edit is saved or printed" (
  quits_first: Bool,
  is_removed: Bool,
  is_saving: Bool,
  stops: List<(Stop, u8)>,
) with scenarios {
  scenarios.run(main.main, autostart: false, () => {
    write_file("deck.json", to_json(Plan {}))
    program = start_command("deck.json", has_terminal: true)
    wait(1s)
    if is_removed { remove_file("deck.json") }
    scenarios.main_host().edit_disk(disk => expect disk.stall("."))
    program.type_text(if quits_first { " q" } else { " " })
    wait(if is_saving { 1s } else { 10ms })
    for (stop, seconds) in stops.first_items(3) + [(Stop.term, u8(1))] {
      program.signal(if stop is :term { :term } else { :hup })
      wait(1s * Int(seconds))
    }

    scenarios.main_host().edit_disk(disk => { _ = disk.stall(none) })
    expect program.wait_for_exit(10s) is not none
    edited = to_json(Plan { path: points([(300, 200)]) })
    expect read_file("deck.json") == if is_removed { none } else { edited }
    expect program.terminal_output().contains(edited.trim()) == is_removed
  })
}
