// Keeps a sketch in a JSON file.
import io
import json
import ./plan { Plan }

pub type Problem = off_the_deck | changed_elsewhere

pub Problem is Shown {
  fn text(self) -> LogLine {
    match self {
      :off_the_deck => "something in it is off the deck"
      :changed_elsewhere => "something else has changed the file"
    }
  }
}

// `ours` is what the file may hold if nobody else has touched it. That's more than one thing after
// a save that failed, since it may still have taken effect.
pub type SketchFile { path: Path, pub readonly saved: Plan, ours: List<List<u8>?> }

// A missing file holds an empty deck, and isn't created until that's changed.
pub fn open(path: Path) -> SketchFile {
  contents = io.read(path) catch io.Error { reason: :missing, .. } {
    return SketchFile { path, saved: Plan {}, ours: [none] }
  }

  saved = json.decode_saved<Plan>(contents)
  if not saved.deck.rect().has(saved.farthest_corner()) { fail Problem.off_the_deck }
  SketchFile { path, saved, ours: [contents] }
}

pub fn SketchFile.save(edit self, sketch: Plan) {
  if sketch == @saved and @ours.size == 1 { return }
  contents = copy to_json(sketch).bytes
  if @ours.last() != some(some(contents)) { @ours.push(contents) }
  io.update(@path, wait: 1s, found => {
    if not @ours.has(found.map(bytes => copy bytes)) { fail Problem.changed_elsewhere }
    contents
  })

  (@saved, @ours) = (sketch, [contents])
}

pub fn to_json(sketch: Plan) -> Text { "{json.encode(sketch)}\n" }
