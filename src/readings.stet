// Reads a text in some other way than it's written, and keeps the way back to what was written.
import unicode
import ./pieces { Span }

pub type Reading {
  pub readonly text: Text = "",
  written_at: List<Size> = [0],  // Where each byte of `text` was written, and then where it ended.
}

pub fn Reading.new() -> Reading { Reading {} }

// Reads the next `size` written bytes as `read`.
pub fn Reading.add(edit self, read: Str, size: Size) {
  at = @written_at[@text.size]
  @text.add(read)
  @written_at.grow_to(@text.size + 1, at)
  @written_at[@text.size] = at + size
}

// The same for one ASCII character, with no text to make for it.
pub fn Reading.add_ascii(edit self, read: u8, size: Size) {
  @written_at.push(@written_at[@text.size] + size)
  @text.push(read)
}

// Returns where some characters of `text` were written.
pub fn Reading.as_written(self, span: Span) -> Span {
  Span { start: @written_at[span.start], end: @written_at[span.end] }
}

// Returns where the values' exact bytes and the other spans of `text` were written.
pub fn Reading.find(self, values: [Text], spans: [Span] = []) -> List<Span> {
  present = values.filter(value => @text.contains(value))  // This is far quicker than `split`.
  pieces.split(@text, @text.size, present, spans)
    .filter(piece => piece.is_hidden)
    .map(piece => @as_written(Span { start: piece.start, end: piece.end }))
}

// The last four are letters to Unicode, but look like the others. U+0374 decomposes to U+02B9.
pub fn is_apostrophe(char: Char) -> Bool {
  char is '\'' | '’' | '\u{2bc}' | '\u{2bb}' | '\u{2b9}' | '\u{374}'
}

// Reads each apostrophe as ', and each other character in its decomposed form.
pub fn plain(written: Str) -> Reading {
  var reading = Reading()
  for char in written.chars {
    reading.add(if is_apostrophe(char) { "'" } else { unicode.nfd("{char}") }, char.utf8_size())
  }

  reading
}

expect plain("d’\u{2bb}é").text == "d''e\u{301}"

expect plain("a’s a\u{2bc} a").find(["a'"])
  == [Span { start: 0, end: 4 }, Span { start: 6, end: 9 }]
