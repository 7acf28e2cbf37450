// Finds where a text mentions one of the retailer's own phrases, such as its helpline's number.
import unicode
import ./occurrences { Occurrences }
import ./words

pub type Phrase = Text where it.chars.any(is_letter_or_digit), "must have a letter or a digit"

fn is_letter_or_digit(char: Char) -> Bool { unicode.is_letter(char) or unicode.is_digit(char) }

// Returns whether each byte of the text is in a mention. That has just a phrase's characters, with
// A to Z in either case, and no letter or digit touching it.
pub fn mentioned_bytes(text: Str, phrases: [Phrase]) -> List<Bool> {
  claim result.size == text.size
  claim if phrases.is_empty() { not result.has(true) }

  var mentioned = List.filled(text.size, false)
  if phrases.is_empty() { return mentioned }

  (lower, in_word) = (text.lower_ascii(), word_bytes(text))
  for phrase in phrases {
    if phrase.size > text.size { continue }  // A request may have thousands of short texts.

    sought = phrase.lower_ascii()
    var marked_to = 0
    for start in Occurrences(lower, sought) {
      end = start + phrase.size
      if in_word.get(start - 1) == true or in_word.get(end) == true { continue }
      for index in max(start, marked_to)..end { mentioned[index] = true }
      marked_to = end
    }
  }

  mentioned
}

// Returns whether each byte of the text is in a letter, a letter's accent or a digit.
fn word_bytes(text: Str) -> List<Bool> {
  var in_word = List<Bool>(), is_letter = false
  for char in text.chars {
    is_letter = unicode.is_letter(char) or (is_letter and words.is_mark(char))
    in_word.grow_by(char.utf8_size(), is_letter or unicode.is_digit(char))
  }

  in_word
}
