// Keeps a sketch in a JSON file.
import io
import json
import ./plan { Plan }

pub type Problem = off_the_deck | changed_elsewhere | removed_elsewhere

pub Problem is Shown {
  fn text(self) -> LogLine {
    match self {
      :off_the_deck => "something in it is off the deck"
      :changed_elsewhere => "something else has changed the file"
      :removed_elsewhere => "something else has removed the file"
    }
  }
}

// `ours` is what the file may hold if nobody else has touched it. That's more than one thing until
// a save has succeeded, since one that failed may still have taken effect.
pub type SketchFile { path: Path, pub readonly sketch: Plan, ours: List<List<u8>?> }

// A missing file holds an empty deck, and isn't created until that's changed.
pub fn open(path: Path) -> SketchFile {
  claim never uses files except [io.read]
  claim if succeeds { plan.is_on_deck(result.sketch) }

  contents = io.read(path) catch io.Error { reason: :missing, .. } {
    return SketchFile { path, sketch: Plan {}, ours: [none] }
  }

  sketch = json.decode_saved<Plan>(contents)
  if not sketch.deck.rect().has(sketch.farthest_corner()) { fail Problem.off_the_deck }
  SketchFile { path, sketch, ours: [contents] }
}

// Notes a sketch that's going to be saved.
pub fn SketchFile.prepare(edit self, sketch: Plan) {
  if sketch == @sketch { return }
  @sketch = sketch
  @ours.push(copy to_json(sketch).bytes)
}

pub fn SketchFile.save(edit self, sketch: Plan) {
  claim never uses files except [io.update]

  @prepare(sketch)
  if @ours.size == 1 { return }
  contents = copy to_json(sketch).bytes
  io.update(@path, wait: 1s, found => {
    @check(found.map(bytes => copy bytes))
    contents
  })

  @ours = [contents]
}

// Saves for the last time, and fails unless the file then holds the sketch. A new name that was
// never written has nothing to lose.
pub fn SketchFile.finish(edit self, sketch: Plan) {
  claim never uses files except [SketchFile.save, files.read]

  @save(sketch)
  if @ours == [none] { return }
  stat = io.stat(@path) else fail Problem.removed_elsewhere

  // Reading a pipe or a device in its place might never end.
  if stat.kind is not :file { fail Problem.changed_elsewhere }
  @check(io.read(@path))
}

// Fails if something else has been at the file.
fn SketchFile.check(self, found: List<u8>?) {
  if @ours.has(found) { return }
  fail if found is none { Problem.removed_elsewhere } else { Problem.changed_elsewhere }
}

pub fn to_json(sketch: Plan) -> Text { "{json.encode(sketch)}\n" }
