import system { FakeDisk }
import tasks
import ./example
import ./fixtures { points }

with Fs, Disk, FileInfo, FileControl = FakeDisk.new()

fn saved_sketch() -> Plan { open("deck.json").sketch }

test "the example reads back as it was saved" {
  var file = open("deck.json")
  file.save(example.sketch)
  expect saved_sketch() == example.sketch
}

test "saving carries on once there's room, even if the change has been undone" {
  var file = open("deck.json")
  file.save(example.sketch)
  Fs.free_bytes = 0
  expect file.save(Plan {}) fails io.Error { reason: :full, .. }
  Fs.free_bytes = 1_000_000
  wanted = each(example.sketch, Plan {}, Plan { path: points([(1, 1)]) })
  file.save(wanted)
  expect saved_sketch() == wanted
}

test "of two runs that save one file at once, one is told and the other's sketch is kept" {
  sketches = [example.sketch, Plan { path: points([(1, 1)]) }]
  files = [open("deck.json"), open("deck.json")]
  was_saved = tasks.map([0, 1], i => {
    var file = copy files[i]
    file.save(sketches[i]) catch Problem(_) { return false }
    true
  })

  expect was_saved.count(flag => flag) == 1
  expect saved_sketch() == sketches[if was_saved[0] { 0 } else { 1 }]
}
