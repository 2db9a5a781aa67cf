// Reads the start of a text file that may be in UTF-8, UTF-16 or UTF-32.

// Skips any byte-order mark and white space. What follows the character needn't be text.
pub fn first_character(contents: [u8]) -> Char? {
  var at = 0
  loop {
    (character, size) = try character_at(contents, at)
    if character != '\u{feff}' and not character.is_space() { return character }
    at += size
  }
}

// Also returns its size. An editor may have saved the file in UTF-16 or UTF-32, as its mark says.
fn character_at(contents: [u8], at: Int) -> (Char, Size)? {
  match contents {
    [0xff, 0xfe, 0, 0, ..] => (try Char.of(try contents.le32(at)), 4)
    [0, 0, 0xfe, 0xff, ..] => (try Char.of(try contents.be32(at)), 4)
    [0xff, 0xfe, ..] => (try Char.of(try contents.le16(at)), 2)
    [0xfe, 0xff, ..] => (try Char.of(try contents.be16(at)), 2)
    else => contents.decode_char(at)
  }
}
