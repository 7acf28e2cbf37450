// Ways to make a value less exact.
import json { Json }
import unicode

pub type Length = Int where 1 <= it
pub type BandWidth = Int where 2 <= it

pub type Coarsening =
  | first(Length)    // Keeps that many characters, such as a postcode's area or a date's year.
  | band(BandWidth)  // Puts a whole number in a band that wide, so 34 may become "30..39".

pub Coarsening is Json

pub spec fn Coarsening.refuses(self, value: Str) -> Bool {
  self is :band(_) and not value.trim().is_empty() and value.trim().to_int() is none
}

// The text of a band, counting from the one that starts at 0. It isn't given the number itself.
spec fn band_text(index: Int, width: Int) -> [u8] {
  signed_decimal(index * width) + "..".bytes + signed_decimal((index + 1) * width - 1)
}

// Returns none if the value isn't of the kind that this coarsening needs. A blank stays blank.
pub fn Coarsening.apply(self, value: Str) -> Text? {
  // Only a band refuses a value, and only one that isn't blank or a whole number.
  claim (result is none) == @refuses(value)

  // It gives just the first characters, or just the band, and nothing more of the value.
  claim if result is some(coarse) {
    match self {
      :first(length) => utf8_chars(coarse) == utf8_chars(value.trim()).first_items(length)
      :band(width) => match value.trim().to_int() {
        some(number) => coarse.bytes == band_text(number.floor_div(width), width)
        none => coarse.is_empty()
      }
    }
  }

  // Those characters are the value's own first bytes, so a place in one is a place in the other.
  claim if self is :first(_) and result is some(coarse) { value.trim().starts_with(coarse) }

  trimmed = value.trim()
  if trimmed.is_empty() { return "" }
  match self {
    :first(length) => first_chars(trimmed, length)
    :band(width) => {
      (low, high) = band_of(try trimmed.to_int(), width)
      "{low}..{high}"
    }
  }
}

fn first_chars(text: Str, length: Length) -> Text {
  claim utf8_chars(result) == utf8_chars(text).first_items(length)
  claim text.starts_with(result)

  var kept = ""
  for done, char in text.char_list().first_items(length) {
    invariant utf8_chars(kept) == utf8_chars(text)[..done]

    spec before = kept
    kept.push_char(char)
    proof utf8_chars_join(before.bytes, kept.bytes[before.size..])
  }

  proof first_chars_are_first_bytes(text, kept, utf8_chars(kept).size)
  kept
}

proof fn first_chars_are_first_bytes(text: Str, start: Str, count: Size) {
  require count <= utf8_chars(text).size, utf8_chars(start) == utf8_chars(text)[..count]
  claim text.starts_with(start)

  rest = utf8_chars(text)[count..]
  unicode.utf8_decodes_to_scalars(text)
  unicode.utf8_round_trips_chars(rest)
  utf8_back(text, start.bytes + unicode.utf8_of_chars(rest))
}

// Both ends are included. They're i128s because a band can reach past the end of an Int.
fn band_of(number: Int, width: BandWidth) -> (i128, i128) {
  // A band is true, and is as wide as the policy says.
  claim result.0 <= number <= result.1 and result.1 - result.0 + 1 == width

  // Bands start at fixed places, so they don't give away where the number is in its band.
  claim result.0 % width == 0

  low = i128(number) - number.floor_mod(width)
  (low, low + width - 1)
}

expect Coarsening.first(4).apply(" 1990-04-12") == "1990"
expect Coarsening.first(2).apply("Åland") == "Ål"
expect Coarsening.first(9).apply("N1") == "N1"
expect Coarsening.band(10).apply("34") == "30..39"
expect Coarsening.band(10).apply("40") == "40..49"
expect Coarsening.band(10).apply("-1") == "-10..-1"

expect Coarsening.band(10).apply("9223372036854775807")
  == "9223372036854775800..9223372036854775809"

expect Coarsening.band(10).apply("") == ""
expect Coarsening.band(10).apply("34.5") is none
