// Divides a customer's name into the parts that are hidden by themselves, and finds a short one
// inside the longer words that give it away.
import bitset { BitSet }
import unicode
import ./pieces { Span }
import ./words { add_match, is_unspaced_letter, telling_size, Words }

// ## The parts of a name

// Where there are no spaces to divide a name, any this many letters of it may be a first name.
const first_name_size = 3

// Returns the folded letters of each part of a name that's hidden by itself. A word such as
// "Anne-Marie" is one part, and so is each half of it.
pub fn parts_of(name: Str) -> List<Text> {
  var parts = List<Text>()
  for spaced in unicode.words(name) {
    inner = unicode.split_where(spaced, words.is_gap).flat_map(parts_of_word)
    whole = Words(spaced).letters
    if not inner.is_empty() and not inner.has(whole) { parts.push(whole) }
    parts.append(inner)
  }

  parts
}

// `word` has no spaces or punctuation.
fn parts_of_word(word: Str) -> List<Text> {
  found = Words(word)
  found.each_word().filter(letters => not says_little(letters))
    + unicode
      .split_where(found.letters, char => not is_unspaced_letter(char))
      .flat_map(possible_first_names)
}

// Hiding an initial or one sound would hide it all through the text, and so show what it is.
fn says_little(letters: Str) -> Bool {
  match letters.char_list() {
    [] => true
    [char] => char.is_digit()
      or unicode.is_lower(char)
      or unicode.is_upper(char)
      or is_unspaced_letter(char)
    else => false
  }
}

// Returns each `first_name_size` letters in a row of some unspaced ones, or all of a short run.
fn possible_first_names(run: Str) -> List<Text> {
  if says_little(run) { return [] }
  letters = run.char_list().map(char => "{char}")
  size = min(first_name_size, letters.size)
  List.filled_by(letters.size - size + 1, at => letters[at..at + size].join(""))
}

// ## Short words inside longer ones

// The words of some customers' names that are too short to be found inside just any word. A name
// may have thousands of words, so this holds each word once, and not each pair.
pub type Names {
  count: Size = 0,  // Names are numbered as they're added, and so are their fields.
  initials_by_field: List<Initials> = [],
  short_words: Map<Text, ShortWord> = Map(),
  short_sizes: List<Size> = [],  // Each size that one of those has, in bytes.
  // The short words that have `min_lengthened_letters`. Each text is searched for each of these,
  // and shouldn't have to pass over the thousands of single characters that a Chinese name may
  // have.
  lengthenable: Set<Text> = Set(),
}

// How many of one field's words have each initial.
type Initials = Map<Text, Int>

data ShortWord {
  names: BitSet = BitSet(),
  fields: List<Size> = [],
  is_repeated: Bool = false,  // Whether one name has it twice.
}

// A shorter word of a name would make too many others with a letter added, as Al does in "pal".
const min_lengthened_letters = 3

pub fn Names.new() -> Names { Names {} }

// Adds one customer's name, which may have a given name and a surname in different fields. Returns
// all of its parts, since this doesn't find them by themselves.
pub fn Names.add(edit self, fields: [Text]) -> List<Text> {
  var parts = List<Text>()
  for value in fields {
    @initials_by_field.push(initials_of(value))
    for part in parts_of(value) {
      if part.size < telling_size { @add_to_last_field(part) }
      parts.push(part)
    }
  }

  @count += 1
  parts
}

fn Names.add_to_last_field(edit self, letters: Text) {
  field = @initials_by_field.size - 1
  edit word = @short_words.get_or_insert(letters, ShortWord {})
  if not word.names.add(@count) { word.is_repeated = true }
  if word.fields.last() != field { word.fields.push(field) }
  @short_sizes.push_unique(letters.size)
  if letters.char_count() >= min_lengthened_letters { @lengthenable.add(letters) }
}

// An initial that folds to several letters, as Æ does, may also be written as the first of them.
fn initials_of(name: Str) -> Initials {
  var initials = Initials()
  for Span { start, end } in Words(name).sources() {
    var initial = ""
    first = unicode.nfc(name[start..end]).char_list()[0]
    for letter in words.fold(first).chars {
      initial.push_char(letter)
      initials.increment(initial)
    }
  }

  initials
}

// Returns where a word of a name has just an s after it, as in "Smiths", or just the initial of
// another word of its field before it, as in "jsmith".
pub fn Names.find_lengthened(self, text: Words) -> List<Span> {
  var spans = List<Span>()
  for word in @lengthenable {
    spans.append(text.find_matches(word, found => {
      // Across a space it's an accident, as "had a" is for Ada Hart.
      if found.crosses_space() { return false }

      (before, after) = text.letters_around(found)
      if before.is_empty() { after == "s" } else { after.is_empty() and @has_initial(word, before) }
    }))
  }

  spans
}

// Whether a field that has the short word also has another word with this initial.
fn Names.has_initial(self, word: Str, initial: Str) -> Bool {
  known = @short_words.get(word) else panic("a lengthenable word is a short one")
  own_count = if word.starts_with(initial) { 1 } else { 0 }
  known.fields.any(field => (@initials_by_field[field].get(initial) else 0) > own_count)
}

// Returns where one word of a name runs straight into another, as in "johnsmith".
pub fn Names.find_joined(self, text: Words) -> List<Span> {
  var spans = List<Span>()
  if @short_words.is_empty() { return spans }
  for joint in 1..text.letters.size {
    if text.has_gap_before(joint) { continue }
    for pair in @pairs_meeting_at(text.letters, joint) {
      found = text.match_at(pair.start, pair.end)
      if found.is_telling() and not found.crosses_space() { add_match(edit spans, found) }
    }
  }

  spans
}

// Returns each two words of one name, where the first ends at `joint` and the second starts there.
fn Names.pairs_meeting_at(self, letters: Str, joint: Size) -> List<Span> {
  firsts = @short_sizes.filter_map(size => @sighting(letters, joint - size, joint))
  if firsts.is_empty() { return [] }

  seconds = @short_sizes.filter_map(size => @sighting(letters, joint, joint + size))
  var pairs = List<Span>()
  for first in firsts {
    for second in seconds {
      if first.shares_name_with(second) {
        pairs.push(Span { start: joint - first.letters.size, end: joint + second.letters.size })
      }
    }
  }

  pairs
}

// A short word that's among a text's letters.
data Sighting { letters: Str, word: read ShortWord }

fn Names.sighting(self, text: Str, start: Int, end: Int) -> Sighting? {
  letters = try text.slice(start, end)
  Sighting { letters, word: try @short_words.get(letters) }
}

fn Sighting.shares_name_with(self, other: Sighting) -> Bool {
  if @letters == other.letters { @word.is_repeated } else { @word.names.has_any(other.word.names) }
}
