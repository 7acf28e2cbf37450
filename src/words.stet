// Finds a value in a text however it's written there: in another case, without its accents, or
// with other spaces and punctuation. What it finds is always whole words, because the rest of a
// word would give away the part that was hidden.
import bitset { BitSet }
import text_search
import unicode
import ./occurrences { Occurrences }
import ./pieces { Span }
import ./readings { is_apostrophe }

// A match of this many bytes of letters is taken to be no accident, wherever it starts and ends.
const telling_size = 6

// `source` is the word's place in the text, and `folded` is its place in `Words.letters`.
data Word { source: Span, folded: Span, spaces_before: Size, is_sign: Bool }

// A text's letters and digits, folded to one spelling, and the words that they came from.
pub type Words {
  pub readonly letters: Text = "",
  words: List<Word> = [],
  word_of_byte: List<Size> = [],  // For each byte of `letters`, an index into `words`.
  sketch: Sketch = 0,
}

// A bit for each two neighbouring bytes of some letters. A text has all the bits of a value that's
// in it, so a request with thousands of short texts and of values needn't search each for each.
type Sketch = u64

fn sketch_of(letters: [u8]) -> Sketch {
  var sketch: Sketch = 0
  for i in 1..letters.size {
    sketch |= u64(1) << ((Int(letters[i - 1]) * 11 + letters[i]) % 64)
  }

  sketch
}

// Where a short value counts as found.
pub type Reach = whole_words | inside_words

// A value to look for. `breaks` has each place in its folded letters where a new word begins. It's
// empty if the search doesn't use it, so that values with the same letters are sought just once.
pub data Sought { letters: Text, breaks: List<Size>, reach: Reach, sketch: Sketch }

pub fn Sought.new(value: Str, reach: Reach) -> Sought {
  found = Words(value)
  if reach is :whole_words or found.letters.size >= telling_size {
    return Sought { letters: found.letters, breaks: [], reach: :whole_words, sketch: found.sketch }
  }

  var breaks = found.words.map(word => word.folded.start)
  breaks.dedup()
  Sought { letters: found.letters, breaks, reach, sketch: found.sketch }
}

// A word is a run of letters or a run of digits. A `single` is a word by itself, and so is a
// `sign` that stands for letters or digits, as Ⓐ and ™ do.
type CharKind = letter | digit | single | sign | mark | gap

fn kind_of(char: Char) -> CharKind {
  if unicode.is_default_ignorable(char) or is_apostrophe(char) { return :gap }
  if unicode.is_digit(char) { return :digit }
  if unicode.is_letter(char) {
    return if runs_words_together(char) { :single } else { :letter }
  }

  if is_mark(char) { return :mark }
  if fold(char).is_empty() { :gap } else { :sign }
}

pub fn is_mark(char: Char) -> Bool {
  unicode.category(char) is :nonspacing_mark | :spacing_mark | :enclosing_mark
}

fn runs_words_together(char: Char) -> Bool {
  is_unspaced_letter(char) or unicode.script(char) is :han | :hangul
}

// Whether this is from a script without spaces, in which one character is a sound and not a word.
fn is_unspaced_letter(char: Char) -> Bool {
  unicode.script(char) is :hiragana | :katakana | :thai | :lao | :khmer | :myanmar
    or char == 'ー'  // Both kinds of kana use this for a long vowel.
}

// Returns the plain lower-case letters and digits that a character stands for, if any.
fn fold(char: Char) -> Text {
  if char is 'a'..='z' | 'A'..='Z' | '0'..='9' { return "{char.lower_ascii()}" }
  var folded = ""
  if Int(char) < 128 { return folded }

  // The marks go first, as they do when they're written apart, or `text_search` would keep й's.
  bare = unicode.fold_full(unicode.nfkd("{char}")).chars.filter(part => not is_mark(part))
  for part in text_search.fold(bare.map(part => "{part}").join("")).chars {
    if unicode.digit_value(part) is some(digit) {
      folded.add_int(digit)
    } else if unicode.is_letter(part) and not is_apostrophe(part) {
      folded.push_char(part)
    }
  }

  folded
}

pub fn Words.new(text: Str) -> Words {
  var found = Words {}, previous = CharKind.gap, spaces = 0, last_composed = ' '
  for (at, char) in unicode.char_indices(text) {
    if char.is_space() { spaces += 1 }
    kind = kind_of(char)

    // A decomposed Korean syllable is several characters, but it's one word in either form.
    syllable = if kind is :single { unicode.compose_chars(last_composed, char) } else { none }
    last_composed = syllable else char
    match kind {
      :letter | :digit | :single | :sign => {
        if syllable is none and (kind != previous or kind is :single | :sign) {
          found.begin_word(at, kind, spaces)
        }

        found.extend_word(at + char.utf8_size(), fold(char))
        previous = kind
      }
      // A mark folds to nothing, apart from the Greek one that's a letter in capitals.
      :mark => if previous is not :gap { found.extend_word(at + char.utf8_size(), fold(char)) }
      :gap => previous = :gap
    }
  }

  found.sketch = sketch_of(found.letters)
  found
}

fn Words.begin_word(edit self, at: Size, kind: CharKind, spaces_before: Size) {
  @words.push(Word {
    source: Span { start: at, end: at },
    folded: Span { start: @letters.size, end: @letters.size },
    spaces_before,
    is_sign: kind is :sign,
  })
}

fn Words.extend_word(edit self, source_end: Size, letters: Str) {
  last = @words.size - 1
  @letters.add(letters)
  @word_of_byte.grow_to(@letters.size, last)
  @words[last].source.end = source_end
  @words[last].folded.end = @letters.size
}

fn Words.letters_of(self, word: Word) -> Str { @letters[word.folded.start..word.folded.end] }

pub fn has_word_at_each_end(text: Str) -> Bool {
  words = Words(text).words
  words.first()?.source.start == 0 and words.last()?.source.end == text.size
}

// Returns the folded letters of each word.
fn Words.each_word(self) -> List<Text> { @words.map(word => copy @letters_of(word)) }

// Returns where the text has a word whose folded letters pass the test.
pub fn Words.find_words(self, test: fn(Str) -> Bool) -> List<Span> {
  @words.filter(word => test(@letters_of(word))).map(word => word.source)
}

// Returns both words of each pair that passes the test, and has no letter or digit between them.
pub fn Words.find_pairs(self, test: fn(Str, Str) -> Bool) -> List<Span> {
  words = @words.filter(word => not word.is_sign)
  var spans = List<Span>()
  for i in 1..words.size {
    (first, second) = (words[i - 1], words[i])
    if test(@letters_of(first), @letters_of(second)) { spans.extend([first.source, second.source]) }
  }

  spans
}

// Where some letters were found in `Words.letters`, and the words that they begin and end in.
pub data Match { start: Size, end: Size, first: Word, last: Word }

pub inline fn Words.match_at(self, start: Size, end: Size) -> Match {
  Match { start, end, first: @words[@word_of_byte[start]], last: @words[@word_of_byte[end - 1]] }
}

fn Match.fills_words(self) -> Bool { @first.folded.start == @start and @last.folded.end == @end }

fn Match.crosses_space(self) -> Bool { @first.spaces_before != @last.spaces_before }

// Adds the words of a match, which doesn't end before the last span starts. If they overlap or
// touch that span they join it, so that a long word with many matches is only hidden once.
pub inline fn add_match(edit spans: List<Span>, found: Match) {
  (start, end) = (found.first.source.start, found.last.source.end)
  if edit spans.last() is some(previous) and previous.end >= start {
    previous = Span { start: min(previous.start, start), end: max(previous.end, end) }
  } else {
    spans.push(Span { start, end })
  }
}

// Returns the words of each match that passes the test.
fn Words.find_matches(self, letters: Str, test: fn(Match) -> Bool) -> List<Span> {
  var spans = List<Span>()
  if letters.is_empty() { return spans }
  for start in Occurrences(@letters, letters) {
    found = @match_at(start, start + letters.size)
    if test(found) { add_match(edit spans, found) }
  }

  spans
}

// Returns false only if `find` would find nothing.
pub fn Words.may_have(self, sought: Sought) -> Bool { (sought.sketch & ~@sketch) == 0 }

// Returns where the text has a value, unless it looks like an accident, as "ed" does in "the door".
pub fn Words.find(self, sought: Sought) -> List<Span> {
  @find_matches(sought.letters, found => {
    sought.letters.size >= telling_size
      or found.fills_words()
      or (sought.reach is :inside_words and @breaks_like(found.start, sought))
  })
}

// Whether a match only goes on to another word where the value does, as "c-1" does in "acc-12".
fn Words.breaks_like(self, start: Size, sought: Sought) -> Bool {
  for at in 1..sought.letters.size {
    is_break = @word_of_byte[start + at] != @word_of_byte[start + at - 1]
    if is_break and not sought.breaks.has(at) { return false }
  }

  true
}

// ## Names

// Where there are no spaces to divide a name, any this many letters of it may be a first name.
const stretch_size = 3

// Returns the folded letters of each part of a name that's hidden by itself. A word such as
// "Anne-Marie" is one part, and so is each half of it.
pub fn parts_of_name(name: Str) -> List<Text> {
  var parts = List<Text>()
  for spaced in unicode.words(name) {
    inner = unicode.split_where(spaced, char => kind_of(char) is :gap).flat_map(parts_of_word)
    whole = Words(spaced).letters
    if not inner.is_empty() and not inner.has(whole) { parts.push(whole) }
    parts.append(inner)
  }

  parts
}

// `word` has no spaces or punctuation.
fn parts_of_word(word: Str) -> List<Text> {
  found = Words(word)
  found.each_word().filter(letters => not says_little(letters))
    + unicode
      .split_where(found.letters, char => not is_unspaced_letter(char))
      .flat_map(stretches_of)
}

// Hiding an initial or one sound would hide it all through the text, and so show what it is.
fn says_little(letters: Str) -> Bool {
  match letters.char_list() {
    [] => true
    [char] => char.is_digit()
      or unicode.is_lower(char)
      or unicode.is_upper(char)
      or is_unspaced_letter(char)
    else => false
  }
}

// Returns each stretch of a run of unspaced letters, or all of a short run.
fn stretches_of(run: Str) -> List<Text> {
  if says_little(run) { return [] }
  letters = run.char_list().map(char => "{char}")
  size = min(stretch_size, letters.size)
  List.filled_by(letters.size - size + 1, at => letters[at..at + size].join(""))
}

// A shorter word of a name would make too many others with a letter added, as Al does in "pal".
const min_lengthened_letters = 3

// How many of one name's words have each initial.
type Initials = Map<Text, Int>

// The words of some names that are too short to be found inside just any word. Each has the
// initials of every name that it's in, which are shared because a name may have thousands of words.
pub type ShortNames { initials_by_word: Map<Text, List<Frozen<Initials>>> = Map() }

pub fn ShortNames.new() -> ShortNames { ShortNames {} }

pub fn ShortNames.add(edit self, name: Str) {
  initials = Frozen.of(initials_of(name))
  for word in Set.of(parts_of_name(name)) {
    if word.char_count() >= min_lengthened_letters and word.size < telling_size {
      @initials_by_word.get_or_insert(word, []).push(initials)
    }
  }
}

// An initial that folds to several letters, as Æ does, may also be written as the first of them.
fn initials_of(name: Str) -> Initials {
  var initials = Initials()
  for word in Words(name).words {
    var initial = ""
    first = unicode.nfc(name[word.source.start..word.source.end]).char_list()[0]
    for letter in fold(first).chars {
      initial.push_char(letter)
      initials.increment(initial)
    }
  }

  initials
}

// Returns where a word of a name has just an s after it, as in "Smiths", or just the initial of
// another of that name's words before it, as in "jsmith".
pub fn Words.find_lengthened(self, names: ShortNames) -> List<Span> {
  var spans = List<Span>()
  for word, namesakes in names.initials_by_word {
    spans.append(@find_matches(word, found => {
      // Across a space it's an accident, as "had a" is for Ada Hart.
      if found.crosses_space() { return false }

      before = @letters[found.first.folded.start..found.start]
      after = @letters[found.end..found.last.folded.end]
      if before.is_empty() { return after == "s" }

      own_count = if word.starts_with(before) { 1 } else { 0 }
      after.is_empty() and namesakes.any(initials => (initials.get(before) else 0) > own_count)
    }))
  }

  spans
}

// The words of some names that are only found inside a longer word if they're joined to another. A
// name may have thousands of words, so this holds each word once, and not each pair.
pub type JoinedNames {
  name_count: Size = 0,
  names_by_word: Map<Text, BitSet> = Map(),  // Names are numbered as they're added.
  repeated: Set<Text> = Set(),               // The words that one name has twice.
}

pub fn JoinedNames.new() -> JoinedNames { JoinedNames {} }

pub fn JoinedNames.add(edit self, name: Str) {
  for word in parts_of_name(name) {
    if word.size >= telling_size { continue }
    if not @names_by_word.get_or_insert(word, BitSet()).add(@name_count) { @repeated.add(word) }
  }

  @name_count += 1
}

// Returns where one word of a name runs straight into another, as in "johnsmith".
pub fn Words.find_joined(self, names: JoinedNames) -> List<Span> {
  var spans = List<Span>()
  if names.names_by_word.is_empty() { return spans }
  for joint in 1..@letters.size {
    around = @match_at(joint - 1, joint + 1)
    if around.first.source.end < around.last.source.start { continue }  // Something's between them.

    for start in max(joint + 1 - telling_size, 0)..joint {
      first = @letters.slice(start, joint) else continue
      with_first = names.names_by_word.get(first) else continue
      for end in joint + 1..joint + telling_size {
        second = @letters.slice(joint, end) else continue
        with_second = names.names_by_word.get(second) else continue
        is_of_one_name = if first == second {
          names.repeated.has(first)
        } else {
          with_first.has_any(with_second)
        }

        if not is_of_one_name { continue }

        found = @match_at(start, end)
        if found.crosses_space() { continue }
        if end - start >= telling_size or found.fills_words() { add_match(edit spans, found) }
      }
    }
  }

  spans
}
