// Reads a text as a link is read, where a character may be written as `%` and two hex digits for
// each of its UTF-8 bytes.
import ./readings { Reading }

const escape_size = 3
const max_char_size = 4

// Undoes one layer of escapes, or returns none if there's nothing to undo. A `%` that doesn't spell
// a character is ordinary text.
pub fn unescape(written: Str) -> Reading? {
  if not written.has('%') { return none }

  var read = Reading(), at = 0
  while written.bytes.decode_char(at) is some(plain) {
    (char, size) = escaped_char(written.bytes[at..]) else plain
    read.add("{char}", size)
    at += size
  }

  if read.text == written { none } else { read }
}

// Returns the character that's escaped at the start of `written`, and the size of its escapes.
fn escaped_char(written: [u8]) -> (Char, Size)? {
  var bytes = List<u8>()
  for escape in written.first_items(max_char_size * escape_size).chunks(escape_size) {
    ['%', _, _] = escape else break
    bytes.append(escape.percent_decode() else break)
  }

  (char, size) = try bytes.decode_char(0)
  (char, size * escape_size)
}

expect unescape("a%40b%c3%A9%F0%9F%8F%A0")?.text == "a@bé🏠"
expect unescape("%2540")?.text == "%40"
expect unescape("%%41%4 %E2%82%41")?.text == "%A%4 %E2%82A"
expect unescape("50% %+1 %FF %C0%80") is none
