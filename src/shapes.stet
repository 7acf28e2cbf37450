// Finds the details that can be told by their shape, such as a phone number that isn't in any of
// the request's records.
import json { Json }
import unicode
import ./pieces { Span }
import ./readings { Reading }
import ./words

pub type Kind = phone | card | iban | email
pub Kind is Json

pub data Detail { kind: Kind, span: Span }

// Returns the longest detail of each kind that begins at each place. Any other is inside one of
// those.
pub fn find(text: Str, kinds: [Kind]) -> List<Detail> {
  claim every detail in result { kinds.has(detail.kind) }

  if kinds.is_empty() { return [] }

  outline = outline_of(text)
  symbols = outline.text.bytes
  var details = List<Detail>()
  for kind in Kind.all {
    if not kinds.has(kind) { continue }
    for at in 0..symbols.size {
      found = match kind {
        :phone => phone_at(symbols, at)
        :card => card_at(symbols, at)
        :iban => iban_at(symbols, at)
        :email => email_at(symbols, at)
      }

      if found is some(span) {
        details.push(Detail { kind, span: outline.as_written(span) })
      }
    }
  }

  details
}

// ## Reading characters

// Letters are in lower case. These stand for the characters that have no symbol of their own.
const other_letter: u8 = 'L'
const other_dash: u8 = '~'
const other_symbol: u8 = '?'

const punctuation = ascii_set(".()+-_'@")
const digit_symbols = ascii_set("0123456789")
const letter_symbols = ascii_set_where(symbol => symbol.is_letter())
const word_symbols = ascii_set_where(symbol => is_word_symbol(symbol))

fn is_word_symbol(symbol: u8) -> Bool { symbol.is_letter() or symbol.is_digit() }

// Reads each character as one ASCII symbol, so that a shape is the same in any script.
fn outline_of(text: Str) -> Reading {
  var outline = Reading()
  for (at, char) in unicode.char_indices(text) {
    if char == '\n' and text[..at].ends_with("\r") {
      outline.add("", 1)  // CR LF is one line break.
      continue
    }

    is_accent = words.is_mark(char) and follows(outline.text, outline.text.size, letter_symbols)
    outline.add_ascii(if is_accent { other_letter } else { symbol_of(char) }, char.utf8_size())
  }

  outline
}

fn symbol_of(char: Char) -> u8 {
  if char.is_space() { return ' ' }
  if ascii_of(char) is some(byte) {
    return if is_word_symbol(byte) or punctuation.has(byte) {
      byte.lower_ascii()
    } else {
      other_symbol
    }
  }

  if unicode.digit_value(char) is some(digit) { return '0' + u8(digit) }
  if unicode.is_letter(char) { return other_letter }
  if unicode.category(char) is :dash_punctuation or char == '−' { return other_dash }
  if char == '’' { '\'' } else { other_symbol }
}

// Returns none unless it's an ASCII character, or the full-width form of one.
fn ascii_of(char: Char) -> u8? {
  match char {
    '\0'..='\u{7f}' => u8(Int(char))
    '！'..='～' => u8(Int(char) - 0xfee0)
    else => none
  }
}

fn follows(text: [u8], at: Size, set: AsciiSet) -> Bool { at > 0 and set.has(text[at - 1]) }

// ## Numbers

const separators = ascii_set_where(symbol => " -.()".has(symbol) or symbol == other_dash)
const max_separators = 3

// Returns the end of the longest number at `start` that has the right digits.
fn end_of_number(
  text: [u8],
  start: Size,
  min_digits: Size,
  max_digits: Size,
  passes: fn([u8]) -> Bool,
) -> Size? {
  if follows(text, start, digit_symbols) { return none }

  var digits = List<u8>(), longest: Size? = none, at = start
  loop {
    end = text.skip(at, digit_symbols)
    if end == at or digits.size + end - at > max_digits { return longest }
    digits.extend(text[at..end])
    if digits.size >= min_digits and passes(digits) { longest = end }

    at = text.skip(end, separators)
    if at - end > max_separators { return longest }
  }
}

// The phone number's first digit is at `at`.
fn phone_at(text: [u8], at: Size) -> Span? {
  has_plus = follows(text, at, "+")
  if not has_plus and text[at] != '0' { return none }
  end = try end_of_number(text, at, 10, 15, _ => true)

  var start = if has_plus { at - 1 } else { at }, open_inside = 0
  for symbol in text[at..end] {
    match symbol {
      '(' => open_inside += 1
      ')' if open_inside > 0 => open_inside -= 1
      ')' if follows(text, start, "(") => start -= 1
      else => {}
    }
  }

  Span { start, end }
}

fn card_at(text: [u8], start: Size) -> Span? {
  Span { start, end: try end_of_number(text, start, 13, 19, passes_luhn) }
}

fn passes_luhn(digits: [u8]) -> Bool {
  var total = 0
  for i, digit in digits {
    value = Int(digit - '0') * if (digits.size - i) % 2 == 0 { 2 } else { 1 }
    total += value / 10 + value % 10
  }

  total % 10 == 0
}

// ## IBANs

const min_iban_size = 15
const max_iban_size = 34
const group_size = 4

fn iban_at(text: [u8], start: Size) -> Span? {
  if follows(text, start, word_symbols) { return none }

  var code = List<u8>(), longest: Span? = none, at = start
  loop {
    end = text.skip(at, word_symbols)
    size = end - at
    is_solid_or_grouped = at == start or size <= group_size
    if size == 0 or not is_solid_or_grouped or code.size + size > max_iban_size { return longest }
    code.extend(text[at..end])
    if is_iban(code) { longest = Span { start, end } }

    if size != group_size { return longest }
    at = text.skip(end, " ")
  }
}

fn is_iban(code: [u8]) -> Bool {
  code.size >= min_iban_size
    and code[..2].all(symbol => symbol.is_letter())
    and code[2..4].all(symbol => symbol.is_digit())
    and not code.has(other_letter)
    and remainder_of(concat([code[4..], code[..4]])) == 1
}

// Reads the code as one number, with 10 for A and 35 for Z, and divides it by 97.
fn remainder_of(code: [u8]) -> Int {
  var remainder = 0
  for symbol in code {
    value = Int(symbol.to_digit(36) else panic("a code has only letters and digits"))
    remainder = (remainder * (if value < 10 { 10 } else { 100 }) + value) % 97
  }

  remainder
}

// ## Email addresses

const mailbox_symbols = ascii_set_where(symbol => is_word_symbol(symbol) or "._+-'".has(symbol))
const part_symbols = ascii_set_where(symbol => is_word_symbol(symbol) or symbol == '-')

// The address has its `@` at `at`.
fn email_at(text: [u8], at: Size) -> Span? {
  if text[at] != '@' { return none }

  var first = at
  while follows(text, first, mailbox_symbols) { first -= 1 }
  start = first + try text[first..at].find_in(word_symbols)
  Span { start, end: try end_of_domain(text, at + 1) }
}

// Returns the end of the longest domain at `start`.
fn end_of_domain(text: [u8], start: Size) -> Size? {
  var longest: Size? = none, at = start
  loop {
    end = text.skip(at, part_symbols)
    if end == at { return longest }
    if at != start and text[at].is_letter() { longest = at + text[at..end].trim_chars("-").size }

    if text.get(end) != '.' { return longest }
    at = end + 1
  }
}
