import system { FakeDisk }
import tasks
import ./fixtures { saved_before_booms }

with Fs, Disk, FileInfo, FileControl = FakeDisk.new()

test "a sheet doesn't take the name of a sketch that has yet to be saved" {
  file = storage.open("deck.json")
  expect save(each("deck.json", "./deck.json"), "", file) fails :target_is_sketch
}

test "a sketch's file that can't be read doesn't stop a sheet" {
  io.save("deck.json", saved_before_booms)
  file = storage.open("deck.json")
  io.save("deck.json", "their text")
  Fs.denied = ["deck.json"]
  save("lift.txt", "a sheet", file)
  expect io.read_text("lift.txt") == "a sheet"
}

test "two runs that write one sheet at once leave one of them whole" {
  sheets = ["west\n".repeat(100), "east\n".repeat(50)]
  _ = tasks.map([0, 1], i => save("lift.txt", sheets[i], none))
  expect sheets.has(io.read_text("lift.txt"))
}

// Returns whether a sheet was refused for a file that holds this. If so, that has to be unchanged.
fn is_kept(contents: [u8]) -> Bool {
  Fs.files["other"] = contents
  save("other", "a sheet", none) catch Refusal(_) {
    expect io.read("other") == contents
    return true
  }

  expect io.read_text("other") == "a sheet"
  false
}

test "a sheet keeps a sketch that's cut short or spoiled anywhere after its first byte" {
  whole = saved_before_booms.bytes
  for at in 1..whole.size {
    expect is_kept(whole[..at]) and is_kept(concat([whole[..at], [u8(0xff)], whole[at + 1..]]))
  }
}

type Encoding = utf8 | marked_utf8 | utf16_le | utf16_be | utf32_le | utf32_be

fn encoded(text: Str, encoding: Encoding) -> List<u8> {
  if encoding is :utf8 { return text.bytes }
  var bytes = List<u8>()
  for letter in "\u{feff}{text}".chars {
    match encoding {
      :utf8 | :marked_utf8 => bytes.extend("{letter}")
      :utf16_le => bytes.put_le16(u16(Int(letter)))
      :utf16_be => bytes.put_be16(u16(Int(letter)))
      :utf32_le => bytes.put_le32(u32(Int(letter)))
      :utf32_be => bytes.put_be32(u32(Int(letter)))
    }
  }

  bytes
}

test "a sheet keeps a file just when its first character after any mark and blanks is a brace" (
  encoding: Encoding,
  blanks: List<u8>,
  rest: List<u8>,
) {
  kinds = [" ", "\t", "\n", "\r\n", "\x0c", "\u{a0}", "\u{3000}", " ".repeat(5_000)]
  lead = blanks.first_items(4).map(pick => kinds[pick % kinds.size]).join("")
  expect not is_kept(encoded(lead, encoding))
  for first in ["\{", "}", "[\{", "a \{", "\u{7b7b}", "\u{1}\{"] {
    expect is_kept(encoded(lead + first, encoding) + rest) == (first == "\{")
  }
}
