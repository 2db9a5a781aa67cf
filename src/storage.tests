// These tests run the whole program on a simulated machine, whose disk and power can fail.
import server/scenarios { read_file, start_command, wait, write_file }
import ./example
import ./fixtures { points }
import ./main

const one_point = `"path":[{"x":300,"y":200}]`

test "a change outlasts a power cut a second later, even with a form open" with scenarios {
  scenarios.run(main.main, autostart: false, () => {
    start_command("deck.json", has_terminal: true).type_text(each(" ", " w", " N"))
    wait(1s)
    scenarios.power_loss()
    expect read_file("deck.json") is some(contents) and contents.contains(one_point)
  })
}

test "whatever fails, the file holds a whole sketch, and a clean exit means it's the latest"
    with scenarios {
  scenarios.run(main.main, autostart: false, () => {
    cleared = Plan { ..example.sketch, path: [] }
    latest = Plan { ..cleared, path: points([(300, 200)]) }
    write_file("deck.json", to_json(example.sketch))
    program = simulate(() => {
      started = start_command("deck.json", has_terminal: true)
      for key in ["X", " ", "q"] {
        started.type_text(key)
        wait(400ms)
      }

      started
    })

    code = program.wait_for_exit(1m)
    kept = json.decode_saved<Plan>(read_file("deck.json") else panic("the file is gone"))
    expect [example.sketch, cleared, latest].has(kept)
    if code == 0 { expect kept == latest }

    // A failed save of its own mustn't be taken for somebody else's change.
    expect not program.terminal_output().contains("something else")
  })
}

test "a file that something else changes is left alone, and the sketch is printed" with scenarios {
  scenarios.run(main.main, autostart: false, () => {
    theirs = to_json(example.sketch)
    program = start_command("deck.json", has_terminal: true)
    wait(1s)
    expect read_file("deck.json") is none
    write_file("deck.json", theirs)
    program.type_text(" ")
    wait(1s)
    expect program.terminal_output().contains("SAVED:")
    program.type_text("q")
    expect program.wait_for_exit(5s) == 1 and program.terminal_output().contains(one_point)
    expect read_file("deck.json") == theirs
  })
}

test "a sketch whose file is removed or replaced is printed at q, though it was never edited"
    with scenarios {
  scenarios.run(main.main, autostart: false, () => {
    write_file("deck.json", to_json(example.sketch))
    program = start_command("deck.json", has_terminal: true)
    wait(1s)
    theirs: Text? = each(none, "their text")
    match theirs {
      none => scenarios.main_host().edit_disk(disk => { _ = disk.files.swap_remove("deck.json") })
      some(text) => write_file("deck.json", text)
    }

    program.type_text("q")
    expect program.wait_for_exit(5s) == 1 and read_file("deck.json") == theirs
    expect program.terminal_output().contains(to_json(example.sketch).trim())
    what = if theirs is none { "removed" } else { "changed" }
    expect program.terminal_output().contains("something else has {what} the file")
  })
}

test "q prints nothing if the file was left alone, or is a new name" with scenarios {
  scenarios.run(main.main, autostart: false, () => {
    write_file("deck.json", to_json(example.sketch))
    program = start_command(each("deck.json", "new.json"), has_terminal: true)
    wait(1s)
    program.type_text("q")
    expect program.wait_for_exit(5s) == 0 and read_file("new.json") is none
    expect program.terminal_output().cut_text("\x1b[?1049l").1 is some(after)
      and not after.contains("\n")
  })
}
