// Keeps a sketch in a JSON file, and writes lift sheets where they can't harm one.
import io
import json
import system
import ./plan { Plan }

pub type Problem =
  | off_the_deck
  | changed_elsewhere
  | removed_elsewhere
  | out_of_date
  | holds_sketch
  | may_hold_sketch

pub Problem is Shown {
  fn text(self) -> LogLine {
    match self {
      :off_the_deck => "something in it is off the deck"
      :changed_elsewhere => "something else has changed the file"
      :removed_elsewhere => "something else has removed the file"
      :out_of_date => "the sketch's file has been changed by something else"
      :holds_sketch => "that's a sketch's file"
      :may_hold_sketch => "that file starts with \{, so it may be a sketch"
    }
  }
}

// `ours` is what the file may hold if nobody else has touched it. That's more than one thing until
// a save has succeeded, since one that failed may still have taken effect.
pub type SketchFile { path: Path, pub readonly sketch: Plan, ours: List<List<u8>?> }

// A missing file holds an empty deck, and isn't created until that's changed.
pub fn open(path: Path) -> SketchFile {
  claim never uses files except [io.read]
  claim if succeeds { plan.is_on_deck(result.sketch) }

  contents = io.read(path) catch io.Error { reason: :missing, .. } {
    return SketchFile { path, sketch: Plan {}, ours: [none] }
  }

  sketch = json.decode_saved<Plan>(contents)
  if not sketch.deck.rect().has(sketch.farthest_corner()) { fail Problem.off_the_deck }
  SketchFile { path, sketch, ours: [contents] }
}

// Notes a sketch that's going to be saved.
pub fn SketchFile.prepare(edit self, sketch: Plan) {
  if sketch == @sketch { return }
  @sketch = sketch
  @ours.push(copy to_json(sketch).bytes)
}

pub fn SketchFile.save(edit self, sketch: Plan) {
  claim never uses files except [io.update]

  @prepare(sketch)
  if @ours.size == 1 { return }
  contents = copy to_json(sketch).bytes
  io.update(@path, wait: 1s, found => {
    @check(found.map(bytes => copy bytes))
    contents
  })

  @ours = [contents]
}

// Saves for the last time, and fails unless the file then holds the sketch. A new name that was
// never written has nothing to lose.
pub fn SketchFile.finish(edit self, sketch: Plan) {
  claim never uses files except [SketchFile.save, files.read]

  @save(sketch)
  if @ours == [none] { return }
  stat = io.stat(@path) else fail Problem.removed_elsewhere

  // Reading a pipe or a device in its place might never end.
  if stat.kind is not :file { fail Problem.changed_elsewhere }
  @check(io.read(@path))
}

// Fails if something else has been at the file.
fn SketchFile.check(self, found: List<u8>?) {
  if @ours.has(found) { return }
  fail if found is none { Problem.removed_elsewhere } else { Problem.changed_elsewhere }
}

pub fn to_json(sketch: Plan) -> Text { "{json.encode(sketch)}\n" }

// Replaces a file with a lift sheet, all at once, unless the sheet may be out of date or that would
// lose a sketch.
pub fn save_sheet(name: Str, sheet: Str, in_use: SketchFile?) {
  claim never uses files except [files.read, io.save]
  claim before io.save(_, contents, durable) { contents == sheet.bytes and durable }
  claim before io.save(target, _, _) { check_for_sketch(target) returned _ }
  claim before io.save(_, _, _) { in_use is none or last SketchFile.is_changed returned false }
  claim if succeeds { io.save returned _ }

  if in_use is some(file) and file.is_changed() { fail Problem.out_of_date }

  // The name is typed by whoever runs the program, so it's trusted as the command line is.
  path = system.any_path(name)
  check_for_sketch(path)
  if in_use is some(file) and file.is_at(path) { fail Problem.holds_sketch }
  io.save(path, sheet)
}

// Whether the file holds something else's change. One that's missing or can't be read doesn't, and
// nor does a pipe or a device, which might be read for ever.
fn SketchFile.is_changed(self) -> Bool {
  claim every io.read(_, _) returned found { result == not @ours.has(found) }

  (io.stat(@path)?.kind == :file and not @ours.has(io.read(@path))) catch e {
    e.reason is :changed  // It kept changing while it was read.
  }
}

// Fails if the file may hold a sketch, even one that won't open. Also fails for a pipe or a device,
// which can't be replaced all at once, and might be read for ever.
fn check_for_sketch(path: Path) {
  claim every io.read(_, _) returned contents { fails == (first_character(contents) == '{') }

  stat = io.stat(path) else return
  if stat.kind is not :file | :folder { fail io.error(path, :not_file) }
  contents = io.read(path)
  if first_character(contents) != '{' { return }
  _ = json.decode_saved<Plan>(contents) catch _ { fail Problem.may_hold_sketch }
  fail Problem.holds_sketch
}

// Skips any byte-order mark and white space. What follows the character needn't be text.
fn first_character(contents: [u8]) -> Char? {
  var at = 0
  loop {
    (character, size) = try character_at(contents, at)
    if character != '\u{feff}' and not character.is_space() { return character }
    at += size
  }
}

// Also returns its size. An editor may have saved the file in UTF-16 or UTF-32, as its mark says.
fn character_at(contents: [u8], at: Int) -> (Char, Size)? {
  match contents {
    [0xff, 0xfe, 0, 0, ..] => (try Char.of(try contents.le32(at)), 4)
    [0, 0, 0xfe, 0xff, ..] => (try Char.of(try contents.be32(at)), 4)
    [0xff, 0xfe, ..] => (try Char.of(try contents.le16(at)), 2)
    [0xfe, 0xff, ..] => (try Char.of(try contents.be16(at)), 2)
    else => contents.decode_char(at)
  }
}

// The file needn't exist yet. If its folder can't be reached, no sheet can be written there either,
// and that mustn't stop one from being written elsewhere.
fn SketchFile.is_at(self, path: Path) -> Bool {
  io.is_within(path, @path) catch _ { false }
}
