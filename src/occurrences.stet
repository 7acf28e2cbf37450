// Finds each place where a text has some bytes, even where they overlap, in linear time.
// Its functions are inline because a text that repeats may have a match at every byte.

// The last match began a byte before `from`, and `step` bytes after the one before it.
pub type Occurrences { text: [u8], sought: [u8], from: Size, step: Size }

pub inline fn Occurrences.new(text: [u8], sought: [u8]) -> Occurrences {
  require not sought.is_empty()

  Occurrences { text, sought, from: 0, step: sought.size }
}

pub Occurrences is Iterator {
  inline fn next(edit self) -> Size? {
    start = try @next_start()
    if @from > 0 { @step = start + 1 - @from }
    @from = start + 1
    start
  }
}

// If the last two matches overlapped by half, the bytes repeat at that step and no shorter one, so
// in a text such as "ababab" there's no need to compare them all again.
inline fn Occurrences.next_start(self) -> Size? {
  if 2 * @step <= @sought.size
      and @text[@from - 1 + @sought.size..].starts_with(@sought.last_items(@step)) {
    return @from - 1 + @step
  }

  @from + try @text[@from..].find_bytes(@sought)
}

expect Occurrences("abababab ababa", "ababa").list() == [0, 2, 9]
expect Occurrences("ab", "abc").list() == []
