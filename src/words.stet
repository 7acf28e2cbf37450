// Finds a value in a text however it's written there: in another case, without its accents, or
// with other spaces and punctuation. What it finds is always whole words, because the rest of a
// word would give away the part that was hidden.
import text_search
import unicode
import ./occurrences { Occurrences }
import ./pieces { Span }
import ./readings { is_apostrophe }

// A match of this many bytes of letters is taken to be no accident, wherever it starts and ends.
pub const telling_size = 6

// `source` is the word's place in the text, and `folded` is its place in `Words.letters`.
data Word { source: Span, folded: Span, spaces_before: Size, is_sign: Bool }

// A text's letters and digits, folded to one spelling, and the words that they came from.
pub type Words {
  pub readonly letters: Text = "",
  words: List<Word> = [],
  word_of_byte: List<Size> = [],  // For each byte of `letters`, an index into `words`.
  sketch: Sketch = 0,
}

// A bit for each two neighbouring bytes of some letters. A text has all the bits of a value that's
// in it, so a request with thousands of short texts and of values needn't search each for each.
type Sketch = u64

// Any multiplier gives right answers, but a poor one rules out less. This one is odd, so that it
// loses no bits of the first byte, and over nine, so that pairs of digits spread over the sketch.
const first_byte_multiplier = 11

fn sketch_of(letters: [u8]) -> Sketch {
  var sketch: Sketch = 0
  for i in 1..letters.size {
    sketch |= u64(1) << ((Int(letters[i - 1]) * first_byte_multiplier + letters[i]) % 64)
  }

  sketch
}

// Where a short value counts as found.
pub type Reach = whole_words | inside_words

// A value to look for. `breaks` has each place in its folded letters where a new word begins. It's
// empty if the search doesn't use it, so that values with the same letters are sought just once.
pub data Sought { letters: Text, breaks: List<Size>, reach: Reach, sketch: Sketch }

pub fn Sought.new(value: Str, reach: Reach) -> Sought {
  found = Words(value)
  if reach is :whole_words or found.letters.size >= telling_size {
    return Sought { letters: found.letters, breaks: [], reach: :whole_words, sketch: found.sketch }
  }

  var breaks = found.words.map(word => word.folded.start)
  breaks.dedup()
  Sought { letters: found.letters, breaks, reach, sketch: found.sketch }
}

// A word is a run of letters or a run of digits. A `single` is a word by itself, and so is a
// `sign` that stands for letters or digits, as Ⓐ and ™ do.
type CharKind = letter | digit | single | sign | mark | gap

fn kind_of(char: Char) -> CharKind {
  if unicode.is_default_ignorable(char) or is_apostrophe(char) { return :gap }
  if unicode.is_digit(char) { return :digit }
  if unicode.is_letter(char) {
    return if runs_words_together(char) { :single } else { :letter }
  }

  if is_mark(char) { return :mark }
  if fold(char).is_empty() { :gap } else { :sign }
}

pub fn is_gap(char: Char) -> Bool { kind_of(char) is :gap }

pub fn is_mark(char: Char) -> Bool {
  unicode.category(char) is :nonspacing_mark | :spacing_mark | :enclosing_mark
}

fn runs_words_together(char: Char) -> Bool {
  is_unspaced_letter(char) or unicode.script(char) is :han | :hangul
}

// Whether this is from a script without spaces, in which one character is a sound and not a word.
pub fn is_unspaced_letter(char: Char) -> Bool {
  unicode.script(char) is :hiragana | :katakana | :thai | :lao | :khmer | :myanmar
    or char == 'ー'  // Both kinds of kana use this for a long vowel.
}

// Returns the plain lower-case letters and digits that a character stands for, if any.
pub fn fold(char: Char) -> Text {
  if char is 'a'..='z' | 'A'..='Z' | '0'..='9' { return "{char.lower_ascii()}" }
  var folded = ""
  if Int(char) < 128 { return folded }

  // The marks go first, as they do when they're written apart, or `text_search` would keep й's.
  bare = unicode.fold_full(unicode.nfkd("{char}")).chars.filter(part => not is_mark(part))
  for part in text_search.fold(bare.map(part => "{part}").join("")).chars {
    if unicode.digit_value(part) is some(digit) {
      folded.add_int(digit)
    } else if unicode.is_letter(part) and not is_apostrophe(part) {
      folded.push_char(part)
    }
  }

  folded
}

pub fn Words.new(text: Str) -> Words {
  var found = Words {}, previous = CharKind.gap, spaces = 0, last_composed = ' '
  for (at, char) in unicode.char_indices(text) {
    if char.is_space() { spaces += 1 }
    kind = kind_of(char)

    // A decomposed Korean syllable is several characters, but it's one word in either form.
    syllable = if kind is :single { unicode.compose_chars(last_composed, char) } else { none }
    last_composed = syllable else char
    match kind {
      :letter | :digit | :single | :sign => {
        if syllable is none and (kind != previous or kind is :single | :sign) {
          found.begin_word(at, kind, spaces)
        }

        found.extend_word(at + char.utf8_size(), fold(char))
        previous = kind
      }
      // A mark folds to nothing, apart from the Greek one that's a letter in capitals.
      :mark => if previous is not :gap { found.extend_word(at + char.utf8_size(), fold(char)) }
      :gap => previous = :gap
    }
  }

  found.sketch = sketch_of(found.letters)
  found
}

fn Words.begin_word(edit self, at: Size, kind: CharKind, spaces_before: Size) {
  @words.push(Word {
    source: Span { start: at, end: at },
    folded: Span { start: @letters.size, end: @letters.size },
    spaces_before,
    is_sign: kind is :sign,
  })
}

fn Words.extend_word(edit self, source_end: Size, letters: Str) {
  last = @words.size - 1
  @letters.add(letters)
  @word_of_byte.grow_to(@letters.size, last)
  @words[last].source.end = source_end
  @words[last].folded.end = @letters.size
}

fn Words.letters_of(self, word: Word) -> Str { @letters[word.folded.start..word.folded.end] }

pub fn has_word_at_each_end(text: Str) -> Bool {
  words = Words(text).words
  words.first()?.source.start == 0 and words.last()?.source.end == text.size
}

// Returns the folded letters of each word.
pub fn Words.each_word(self) -> List<Text> { @words.map(word => copy @letters_of(word)) }

// Returns where each word is in the text.
pub fn Words.sources(self) -> List<Span> { @words.map(word => word.source) }

// Returns where the text has a word whose folded letters pass the test.
pub fn Words.find_words(self, test: fn(Str) -> Bool) -> List<Span> {
  @words.filter(word => test(@letters_of(word))).map(word => word.source)
}

// Returns both words of each pair that passes the test, and has no letter or digit between them.
pub fn Words.find_pairs(self, test: fn(Str, Str) -> Bool) -> List<Span> {
  words = @words.filter(word => not word.is_sign)
  var spans = List<Span>()
  for i in 1..words.size {
    (first, second) = (words[i - 1], words[i])
    if test(@letters_of(first), @letters_of(second)) { spans.extend([first.source, second.source]) }
  }

  spans
}

// Where some letters were found in `Words.letters`, and the words that they begin and end in.
pub type Match { start: Size, end: Size, first: Word, last: Word }

pub inline fn Words.match_at(self, start: Size, end: Size) -> Match {
  Match { start, end, first: @words[@word_of_byte[start]], last: @words[@word_of_byte[end - 1]] }
}

// Whether the text has something between byte `at` of its letters and the one before.
pub inline fn Words.has_gap_before(self, at: Size) -> Bool {
  around = @match_at(at - 1, at + 1)
  around.first.source.end < around.last.source.start
}

// Returns the letters of a match's words that come before it, and those that come after it.
pub inline fn Words.letters_around(self, found: Match) -> (Str, Str) {
  (@letters[found.first.folded.start..found.start], @letters[found.end..found.last.folded.end])
}

fn Match.fills_words(self) -> Bool { @first.folded.start == @start and @last.folded.end == @end }

// Whether the match is long enough to be no accident, or else is whole words.
pub fn Match.is_telling(self) -> Bool { @end - @start >= telling_size or @fills_words() }

pub fn Match.crosses_space(self) -> Bool { @first.spaces_before != @last.spaces_before }

// Adds the words of a match, which doesn't end before the last span starts. If they overlap or
// touch that span they join it, so that a long word with many matches is only hidden once.
pub inline fn add_match(edit spans: List<Span>, found: Match) {
  (start, end) = (found.first.source.start, found.last.source.end)
  if edit spans.last() is some(previous) and previous.end >= start {
    previous = Span { start: min(previous.start, start), end: max(previous.end, end) }
  } else {
    spans.push(Span { start, end })
  }
}

// Returns the words of each match that passes the test.
pub fn Words.find_matches(self, letters: Str, test: fn(Match) -> Bool) -> List<Span> {
  var spans = List<Span>()
  if letters.is_empty() { return spans }
  for start in Occurrences(@letters, letters) {
    found = @match_at(start, start + letters.size)
    if test(found) { add_match(edit spans, found) }
  }

  spans
}

// Returns false only if `find` would find nothing.
pub fn Words.may_have(self, sought: Sought) -> Bool { (sought.sketch & ~@sketch) == 0 }

// Returns where the text has a value, unless it looks like an accident, as "ed" does in "the door".
pub fn Words.find(self, sought: Sought) -> List<Span> {
  @find_matches(sought.letters, found => {
    found.is_telling() or (sought.reach is :inside_words and @breaks_like(found.start, sought))
  })
}

// Whether a match only goes on to another word where the value does, as "c-1" does in "acc-12".
fn Words.breaks_like(self, start: Size, sought: Sought) -> Bool {
  for at in 1..sought.letters.size {
    is_break = @word_of_byte[start + at] != @word_of_byte[start + at - 1]
    if is_break and not sought.breaks.has(at) { return false }
  }

  true
}
