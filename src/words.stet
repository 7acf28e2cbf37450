// Finds a value in a text however it's written there: in another case, without its accents, or
// with other spaces and punctuation. What it finds is always whole words, because the rest of a
// word would give away the part that was hidden.
import text_search
import unicode
import ./pieces { Span }

// A match of this many bytes of letters is taken to be no accident, wherever it starts and ends.
const telling_size = 6

// `source` is the word's place in the text, and `folded` is its place in `Words.letters`.
data Word { source: Span, folded: Span }

// A text's letters and digits, folded to one spelling, and the words that they came from.
pub type Words {
  pub readonly letters: Text = "",
  words: List<Word> = [],
  word_of_byte: List<Size> = [],  // For each byte of `letters`, an index into `words`.
}

// Where a short value counts as found.
pub type Reach = whole_words | inside_words

// A value to look for. `breaks` has each place in its folded letters where a new word begins.
pub data Sought { letters: Text, breaks: List<Size>, reach: Reach }

pub fn Sought.new(value: Str, reach: Reach) -> Sought {
  found = Words(value)
  Sought { letters: found.letters, breaks: found.words.map(word => word.folded.start), reach }
}

// A word is a run of letters or a run of digits. A `single` is a word by itself.
type CharKind = letter | digit | single | mark | gap

fn kind_of(char: Char) -> CharKind {
  if unicode.is_default_ignorable(char) { return :gap }
  if unicode.is_digit(char) { return :digit }
  if unicode.is_letter(char) {
    return if runs_words_together(char) { :single } else { :letter }
  }

  if is_mark(char) { return :mark }
  if fold(char).is_empty() { :gap } else { :single }  // A sign may stand for a letter, as Ⓐ does.
}

fn is_mark(char: Char) -> Bool {
  unicode.category(char) is :nonspacing_mark | :spacing_mark | :enclosing_mark
}

fn runs_words_together(char: Char) -> Bool {
  is_unspaced_letter(char) or unicode.script(char) is :han | :hangul
}

// Whether this is from a script without spaces, in which one character is a sound and not a word.
fn is_unspaced_letter(char: Char) -> Bool {
  unicode.script(char) is :hiragana | :katakana | :thai | :lao | :khmer | :myanmar
    or char == 'ー'  // Both kinds of kana use this for a long vowel.
}

// Returns the plain lower-case letters and digits that a character stands for, if any.
fn fold(char: Char) -> Text {
  if char is 'a'..='z' | 'A'..='Z' | '0'..='9' { return "{char.lower_ascii()}" }
  var folded = ""
  if Int(char) < 128 { return folded }

  // The marks go first, as they do when they're written apart, or `text_search` would keep й's.
  bare = unicode.fold_full(unicode.nfkd("{char}")).chars.filter(part => not is_mark(part))
  for part in text_search.fold(bare.map(part => "{part}").join("")).chars {
    if unicode.digit_value(part) is some(digit) {
      folded.add_int(digit)
    } else if unicode.is_letter(part) {
      folded.push_char(part)
    }
  }

  folded
}

pub fn Words.new(text: Str) -> Words {
  var found = Words {}, previous = CharKind.gap
  for (at, char) in unicode.char_indices(text) {
    kind = kind_of(char)
    match kind {
      :letter | :digit | :single => {
        if kind != previous or kind is :single { found.begin_word(at) }
        found.extend_word(at + char.utf8_size(), fold(char))
        previous = kind
      }
      // A mark folds to nothing, apart from the Greek one that's a letter in capitals.
      :mark => if previous is not :gap { found.extend_word(at + char.utf8_size(), fold(char)) }
      :gap => previous = :gap
    }
  }

  found
}

fn Words.begin_word(edit self, at: Size) {
  @words.push(Word {
    source: Span { start: at, end: at },
    folded: Span { start: @letters.size, end: @letters.size },
  })
}

fn Words.extend_word(edit self, source_end: Size, letters: Str) {
  last = @words.size - 1
  @letters.add(letters)
  @word_of_byte.grow_to(@letters.size, last)
  @words[last].source.end = source_end
  @words[last].folded.end = @letters.size
}

// Returns the folded letters of each word.
fn Words.each_word(self) -> List<Text> {
  @words.map(word => copy @letters[word.folded.start..word.folded.end])
}

// Returns where the text has a word whose folded letters pass the test.
pub fn Words.find_words(self, test: fn(Str) -> Bool) -> List<Span> {
  @words.filter(word => test(@letters[word.folded.start..word.folded.end])).map(word => word.source)
}

// Returns where the text has a value. Matches that overlap or touch make one span.
pub fn Words.find(self, sought: Sought) -> List<Span> {
  var spans = List<Span>(), from = 0
  if sought.letters.is_empty() { return spans }
  while @letters.bytes[from..].find_bytes(sought.letters) is some(offset) {
    start = from + offset
    from = start + 1
    span = @span_of_match(start, sought) else continue
    if edit spans.last() is some(last) and last.end >= span.start {
      last.end = span.end
    } else {
      spans.push(span)
    }
  }

  spans
}

// Returns none if the match looks like an accident, as "ed" does in "the door".
fn Words.span_of_match(self, start: Size, sought: Sought) -> Span? {
  end = start + sought.letters.size
  first = @words[@word_of_byte[start]]
  last = @words[@word_of_byte[end - 1]]
  counts = end - start >= telling_size
    or (first.folded.start == start and last.folded.end == end)
    or (sought.reach is :inside_words and @breaks_like(start, sought))
  if counts { Span { start: first.source.start, end: last.source.end } } else { none }
}

// Whether a match only goes on to another word where the value does, as "c-1" does in "acc-12".
fn Words.breaks_like(self, start: Size, sought: Sought) -> Bool {
  for at in 1..sought.letters.size {
    is_break = @word_of_byte[start + at] != @word_of_byte[start + at - 1]
    if is_break and not sought.breaks.has(at) { return false }
  }

  true
}

// ## Names

// Where there are no spaces to divide a name, any this many letters of it may be a first name.
const stretch_size = 3

// Returns the folded letters of each part of a name that's hidden by itself. A word such as
// "Anne-Marie" is one part, and so is each half of it.
pub fn parts_of_name(name: Str) -> List<Text> {
  var parts = List<Text>()
  for spaced in unicode.words(name) {
    inner = unicode.split_where(spaced, char => kind_of(char) is :gap).flat_map(parts_of_word)
    if not inner.is_empty() { parts.push(Words(spaced).letters) }
    parts.append(inner)
  }

  parts
}

// `word` has no spaces or punctuation.
fn parts_of_word(word: Str) -> List<Text> {
  found = Words(word)
  found.each_word().filter(letters => not says_little(letters))
    + unicode
      .split_where(found.letters, char => not is_unspaced_letter(char))
      .flat_map(stretches_of)
}

// Hiding an initial or one sound would hide it all through the text, and so show what it is.
fn says_little(letters: Str) -> Bool {
  match letters.char_list() {
    [] => true
    [char] => char.is_digit()
      or unicode.is_lower(char)
      or unicode.is_upper(char)
      or is_unspaced_letter(char)
    else => false
  }
}

// Returns each stretch of a run of unspaced letters, or all of a short run.
fn stretches_of(run: Str) -> List<Text> {
  if says_little(run) { return [] }
  letters = run.char_list().map(char => "{char}")
  size = min(stretch_size, letters.size)
  List.filled_by(letters.size - size + 1, at => letters[at..at + size].join(""))
}
