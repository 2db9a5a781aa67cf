// How the whole program starts and ends, on the fake terminal of main.fakes.
import ./fixtures { saved_before_booms }

with main

test "q quits, and the terminal is put back" {
  // If the q were lost, the program would rightly keep running.
  run_as_written()
  Stdin.after(1s, "+")
  Stdin.after(2s, "q")
  expect main() == 0 and Terminal.mode is :normal
  expect screen().contains("30.0 E")
}

test "Ctrl-C isn't a success" {
  run_as_written()
  Stdin.after(1s, "\x03")
  expect main() == 130
}

test "the terminal is put back after SIGTERM" {
  run_as_written()  // If the signal were lost, the program would rightly keep running.
  Signals.after(1s, :term)
  _ = main()
  expect Terminal.mode is :normal and Signals.exit_signal == :term
}

test "it says so if there's no terminal" {
  Terminal.attached = false
  expect main() == 1 and Log.lines.any(line => line.contains("can't use the terminal"))
}

test "with no file named, q asks before it drops a change" {
  run_as_written()
  Env.arguments = []
  Stdin.after(1s, "Xq")
  Stdin.after(2s, "\x03")
  expect main() == 130 and screen().contains("Quit without saving?")
}

test "a file that isn't a sketch is refused, and left alone" {
  good = storage.to_json(example.sketch)
  bad = each(
    "",
    `{"name":"something else"}`,
    good.replace(`"width":600`, `"width":500`),
    good.replace(`"depth":400`, `"depth":379`),
    good.replace(`"x":540`, `"x":601`),
    good.replace(`"x":460`, `"x":601`),
    good.replace(`"lifting_crane":0`, `"lifting_crane":2`),
    good.replace(`"radius":120`, `"radius":50`),
    good.replace(`"sling_weight":300`, `"sling_weight":-300`),
    good.replace(`"side_gap":5`, `"side_gap":0`),
    good.replace(`"west":20,`, `"west":200,`),
  )

  io.save("deck.json", bad)
  expect main() == 1 and Log.lines.any(line => line.contains("can't open the sketch"))
  expect io.read_text("deck.json") == bad
}

test "a boom is saved, and a file with a bad one is refused with the reason" {
  sketch = fixtures.boom_lift([])
  good = storage.to_json(sketch)
  io.save("deck.json", good)
  expect storage.open("deck.json").sketch == sketch

  (bad, reason) = each(
    (good.replace(`"length":300`, `"length":280`), "longer than the chart's last radius"),
    (good.replace(`"radius":280`, `"radius":300`), "longer than the chart's last radius"),
    (good.replace(`"length":300,`, ""), "length"),
    (good.replace(`"foot":100,`, ""), "foot"),
  )

  io.save("deck.json", bad)
  expect main() == 1 and Log.lines.any(line => line.contains(reason))
  expect io.read_text("deck.json") == bad
}

test "a sketch from before booms opens, and a boom that's entered counts at once and is kept" {
  run_as_written()
  io.save("deck.json", saved_before_booms)
  enter_boom = "g5\t20\r\r\t\t\t\t\t\t30\t10\r"
  (keys, verdict) = each(
    ("", "ALLOWED"),
    (enter_boom, "FORBIDDEN"),
    (enter_boom + "u", "ALLOWED"),
    (enter_boom + "ur", "FORBIDDEN"),
  )

  Stdin.after(1s, keys)
  Stdin.after(2s, "q")
  expect main() == 0 and screen().contains(verdict)
  expect screen().contains("The boom was taken as level for Crane 1.") == (verdict == "ALLOWED")
  if verdict == "ALLOWED" { return }

  Stdout.out.clear()
  Stdin.after(1s, "g5\t20\r\r")
  Stdin.after(2s, "\x03")
  _ = main()
  for words in ["FORBID", "length, m       30.0", "foot height, m  10.0", "drop, m   2.0"] {
    expect screen().contains(words)
  }
}
