// Finds the details that can be told by their shape, such as a phone number that isn't in any of
// the request's records.
import unicode
import ./pieces { Span }

pub type Kind = phone | card

pub data Detail { kind: Kind, span: Span }

// Returns the longest detail of each kind that begins at each place. Any other is inside one of
// those.
pub fn find(text: Str, kinds: [Kind]) -> List<Detail> {
  var details = List<Detail>()
  if kinds.is_empty() { return details }

  outline = Outline(text)
  for kind in Kind.all {
    if not kinds.has(kind) { continue }
    for at in 0..outline.symbols.size {
      found = match kind {
        :phone => phone_at(outline.symbols, at)
        :card => card_at(outline.symbols, at)
      }

      if found is some(span) {
        details.push(Detail { kind, span: outline.as_written(span) })
      }
    }
  }

  details
}

// ## Reading characters

// A text with one ASCII symbol for each character, so that a shape is the same in any script.
type Outline {
  symbols: List<u8> = [],
  written_at: List<Size> = [],  // Where each symbol was written, and then where the text ended.
}

const other_symbol: u8 = '?'
const digit_symbols = ascii_set("0123456789")
const punctuation = ascii_set(".()+-")

fn Outline.new(text: Str) -> Outline {
  var outline = Outline {}
  for (at, char) in unicode.char_indices(text) {
    if char == '\n' and text[..at].ends_with("\r") { continue }  // CR LF is one line break.
    outline.symbols.push(symbol_of(char))
    outline.written_at.push(at)
  }

  outline.written_at.push(text.size)
  outline
}

fn Outline.as_written(self, span: Span) -> Span {
  Span { start: @written_at[span.start], end: @written_at[span.end] }
}

fn symbol_of(char: Char) -> u8 {
  if char.is_space() { return ' ' }
  if ascii_of(char) is some(byte) {
    return if byte.is_digit() or punctuation.has(byte) { byte } else { other_symbol }
  }

  if unicode.digit_value(char) is some(digit) { return '0' + u8(digit) }
  if unicode.category(char) is :dash_punctuation or char == '−' { '-' } else { other_symbol }
}

// Returns none unless it's an ASCII character, or the full-width form of one.
fn ascii_of(char: Char) -> u8? {
  match char {
    '\0'..='\u{7f}' => u8(Int(char))
    '！'..='～' => u8(Int(char) - 0xfee0)
    else => none
  }
}

fn follows(text: [u8], at: Size, set: AsciiSet) -> Bool { at > 0 and set.has(text[at - 1]) }

// ## Numbers

const separators = ascii_set(" -.()")
const max_separators = 3

// Returns the end of the longest number at `start` that has the right digits.
fn end_of_number(
  text: [u8],
  start: Size,
  min_digits: Size,
  max_digits: Size,
  passes: fn([u8]) -> Bool,
) -> Size? {
  if follows(text, start, digit_symbols) { return none }

  var digits = List<u8>(), longest: Size? = none, at = start
  loop {
    end = text.skip(at, digit_symbols)
    if end == at or digits.size + end - at > max_digits { return longest }
    digits.extend(text[at..end])
    if digits.size >= min_digits and passes(digits) { longest = end }

    at = text.skip(end, separators)
    if at - end > max_separators { return longest }
  }
}

// The phone number's first digit is at `at`.
fn phone_at(text: [u8], at: Size) -> Span? {
  has_plus = follows(text, at, "+")
  if not has_plus and text[at] != '0' { return none }
  end = try end_of_number(text, at, 10, 15, _ => true)

  var start = if has_plus { at - 1 } else { at }, open_inside = 0
  for symbol in text[at..end] {
    match symbol {
      '(' => open_inside += 1
      ')' if open_inside > 0 => open_inside -= 1
      ')' if follows(text, start, "(") => start -= 1
      else => {}
    }
  }

  Span { start, end }
}

fn card_at(text: [u8], start: Size) -> Span? {
  Span { start, end: try end_of_number(text, start, 13, 19, passes_luhn) }
}

fn passes_luhn(digits: [u8]) -> Bool {
  var total = 0
  for i, digit in digits {
    value = Int(digit - '0') * if (digits.size - i) % 2 == 0 { 2 } else { 1 }
    total += value / 10 + value % 10
  }

  total % 10 == 0
}
