// Writes a lift sheet to a file, unless it could mislead the operator or destroy a sketch.
import io
import json
import system
import ./encoding { first_character }
import ./plan { Plan }
import ./storage { SketchFile }

pub type Refusal = sheet_would_be_stale | target_is_sketch | target_may_be_sketch

pub Refusal is Shown {
  fn text(self) -> LogLine {
    match self {
      :sheet_would_be_stale => "the sketch's file has been changed by something else"
      :target_is_sketch => "that's a sketch's file"
      :target_may_be_sketch => "that file starts with \{, so it may be a sketch"
    }
  }
}

// Replaces the file all at once. `in_use` is the file of the sketch that the sheet is for.
pub fn save(name: Str, sheet: Str, in_use: SketchFile?) {
  claim never uses files except [files.read, io.save]
  claim before io.save(_, contents, durable) { contents == sheet.bytes and durable }
  claim before io.save(target, _, _) { check_replaceable(target) returned _ }
  claim before io.save(_, _, _) { in_use is none or last SketchFile.stops_sheet returned false }
  claim if succeeds { io.save returned _ }

  if in_use is some(file) and file.stops_sheet() { fail Refusal.sheet_would_be_stale }

  // The name is typed by whoever runs the program, so it's trusted as the command line is.
  path = system.any_path(name)
  check_replaceable(path)
  if in_use is some(file) and file.is_at(path) { fail Refusal.target_is_sketch }
  io.save(path, sheet)
}

// Fails unless the name is free, or is that of an ordinary file that can't be a sketch.
fn check_replaceable(path: Path) {
  claim every io.read(_, _) returned contents { fails == (first_character(contents) == '{') }

  stat = io.stat(path) else return

  // A pipe or a device can't be replaced all at once, and might be read for ever. A folder fails
  // when it's read, which gives a plainer reason.
  if stat.kind is not :file | :folder { fail io.error(path, :not_file) }
  contents = io.read(path)

  // A sketch that won't open may still be mended, so its first character is enough to keep it.
  if first_character(contents) == '{' { fail reason_to_keep(contents) }
}

// The file is kept either way. It's only decoded to choose the message.
fn reason_to_keep(contents: [u8]) -> Refusal {
  _ = json.decode_saved<Plan>(contents) catch _ { return :target_may_be_sketch }
  :target_is_sketch
}
