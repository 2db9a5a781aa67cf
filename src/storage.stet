// Keeps a sketch in a JSON file, and notices if something else has been at that file.
import io
import json
import ./plan { Plan }

pub type Problem = off_the_deck | changed_elsewhere | removed_elsewhere

pub Problem is Shown {
  fn text(self) -> LogLine {
    match self {
      :off_the_deck => "something in it is off the deck"
      :changed_elsewhere => "something else has changed the file"
      :removed_elsewhere => "something else has removed the file"
    }
  }
}

// What has become of the file. The columns differ on purpose. The sketch is only saved if the file
// is untouched, but a lift sheet is only stale if the file holds somebody else's version.
table Condition | save_problem: Problem? | stops_sheet: Bool {
  untouched     | none                   | false
  rewritten     | :changed_elsewhere     | true
  missing       | :removed_elsewhere     | false
  not_a_file    | :changed_elsewhere     | false
}

// `ours` is what the file may hold if nobody else has touched it. That's more than one thing until
// a save has succeeded, since one that failed may still have taken effect.
pub type SketchFile { path: Path, pub readonly sketch: Plan, ours: List<List<u8>?> }

// A missing file holds an empty deck, and isn't created until that's changed.
pub fn open(path: Path) -> SketchFile {
  claim never uses files except [io.read]
  claim if succeeds { plan.is_on_deck(result.sketch) }

  contents = io.read(path) catch io.Error { reason: :missing, .. } {
    return SketchFile { path, sketch: Plan {}, ours: [none] }
  }

  sketch = json.decode_saved<Plan>(contents)
  if not sketch.deck.rect().has(sketch.farthest_corner()) { fail Problem.off_the_deck }
  SketchFile { path, sketch, ours: [contents] }
}

// Notes a sketch that's going to be saved.
pub fn SketchFile.prepare(edit self, sketch: Plan) {
  if sketch == @sketch { return }
  @sketch = sketch
  @ours.push(copy to_json(sketch).bytes)
}

pub fn SketchFile.save(edit self, sketch: Plan) {
  claim never uses files except [io.update]

  @prepare(sketch)
  if @ours.size == 1 { return }
  contents = copy to_json(sketch).bytes
  io.update(@path, wait: 1s, found => {
    @condition_if_holding(found.map(bytes => copy bytes)).check_for_saving()
    contents
  })

  @ours = [contents]
}

// Saves for the last time, and fails unless the file then holds the sketch. A new name that was
// never written has nothing to lose.
pub fn SketchFile.finish(edit self, sketch: Plan) {
  claim never uses files except [SketchFile.save, files.read]

  @save(sketch)
  if @ours == [none] { return }
  @condition().check_for_saving()
}

fn Condition.check_for_saving(self) {
  if @save_problem is some(problem) { fail problem }
}

// Whether a lift sheet would be stale. A file that can't be read isn't known to make it so.
pub fn SketchFile.stops_sheet(self) -> Bool {
  claim every io.read(_, _) returned found { result == not @ours.has(found) }

  @condition().stops_sheet catch e {
    e.reason is :changed  // It kept changing while it was read.
  }
}

// Looks at the file as it is now.
fn SketchFile.condition(self) -> Condition {
  stat = io.stat(@path) else return @condition_if_holding(none)

  // Reading a pipe or a device might never end.
  if stat.kind is not :file { return :not_a_file }
  @condition_if_holding(io.read(@path))
}

fn SketchFile.condition_if_holding(self, found: List<u8>?) -> Condition {
  if @ours.has(found) { :untouched } else if found is none { :missing } else { :rewritten }
}

// The file needn't exist yet. If its folder can't be reached, no sheet can be written there either,
// and that mustn't stop one from being written elsewhere.
pub fn SketchFile.is_at(self, path: Path) -> Bool {
  io.is_within(path, @path) catch _ { false }
}

pub fn to_json(sketch: Plan) -> Text { "{json.encode(sketch)}\n" }
