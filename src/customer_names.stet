// Divides a customer's name into the parts that are hidden by themselves, and finds a short one
// inside the longer words that give it away.
import bitset { BitSet }
import unicode
import ./pieces { Span }
import ./words { add_match, is_unspaced_letter, telling_size, Words }

// Where there are no spaces to divide a name, any this many letters of it may be a first name.
const first_name_size = 3

// Returns the folded letters of each part of a name that's hidden by itself. A word such as
// "Anne-Marie" is one part, and so is each half of it.
pub fn parts_of(name: Str) -> List<Text> {
  var parts = List<Text>()
  for spaced in unicode.words(name) {
    inner = unicode.split_where(spaced, words.is_gap).flat_map(parts_of_word)
    whole = Words(spaced).letters
    if not inner.is_empty() and not inner.has(whole) { parts.push(whole) }
    parts.append(inner)
  }

  parts
}

// `word` has no spaces or punctuation.
fn parts_of_word(word: Str) -> List<Text> {
  found = Words(word)
  found.each_word().filter(letters => not says_little(letters))
    + unicode
      .split_where(found.letters, char => not is_unspaced_letter(char))
      .flat_map(possible_first_names)
}

// Hiding an initial or one sound would hide it all through the text, and so show what it is.
fn says_little(letters: Str) -> Bool {
  match letters.char_list() {
    [] => true
    [char] => char.is_digit()
      or unicode.is_lower(char)
      or unicode.is_upper(char)
      or is_unspaced_letter(char)
    else => false
  }
}

// Returns each `first_name_size` letters in a row of some unspaced ones, or all of a short run.
fn possible_first_names(run: Str) -> List<Text> {
  if says_little(run) { return [] }
  letters = run.char_list().map(char => "{char}")
  size = min(first_name_size, letters.size)
  List.filled_by(letters.size - size + 1, at => letters[at..at + size].join(""))
}

// A shorter word of a name would make too many others with a letter added, as Al does in "pal".
const min_lengthened_letters = 3

// How many of one name's words have each initial.
type Initials = Map<Text, Int>

// The words of some names that are too short to be found inside just any word. Each has the
// initials of every name that it's in, which are shared because a name may have thousands of words.
pub type ShortNames { initials_by_word: Map<Text, List<Frozen<Initials>>> = Map() }

pub fn ShortNames.new() -> ShortNames { ShortNames {} }

pub fn ShortNames.add(edit self, name: Str) {
  initials = Frozen.of(initials_of(name))
  for word in Set.of(parts_of(name)) {
    if word.char_count() >= min_lengthened_letters and word.size < telling_size {
      @initials_by_word.get_or_insert(word, []).push(initials)
    }
  }
}

// An initial that folds to several letters, as Æ does, may also be written as the first of them.
fn initials_of(name: Str) -> Initials {
  var initials = Initials()
  for Span { start, end } in Words(name).sources() {
    var initial = ""
    first = unicode.nfc(name[start..end]).char_list()[0]
    for letter in words.fold(first).chars {
      initial.push_char(letter)
      initials.increment(initial)
    }
  }

  initials
}

// Returns where a word of a name has just an s after it, as in "Smiths", or just the initial of
// another of that name's words before it, as in "jsmith".
pub fn find_lengthened(text: Words, names: ShortNames) -> List<Span> {
  var spans = List<Span>()
  for word, namesakes in names.initials_by_word {
    spans.append(text.find_matches(word, found => {
      // Across a space it's an accident, as "had a" is for Ada Hart.
      if found.crosses_space() { return false }

      (before, after) = text.letters_around(found)
      if before.is_empty() { return after == "s" }

      own_count = if word.starts_with(before) { 1 } else { 0 }
      after.is_empty() and namesakes.any(initials => (initials.get(before) else 0) > own_count)
    }))
  }

  spans
}

// The words of some names that are only found inside a longer word if they're joined to another. A
// name may have thousands of words, so this holds each word once, and not each pair.
pub type JoinedNames {
  name_count: Size = 0,
  names_by_word: Map<Text, BitSet> = Map(),  // Names are numbered as they're added.
  repeated: Set<Text> = Set(),               // The words that one name has twice.
}

pub fn JoinedNames.new() -> JoinedNames { JoinedNames {} }

pub fn JoinedNames.add(edit self, name: Str) {
  for word in parts_of(name) {
    if word.size >= telling_size { continue }
    if not @names_by_word.get_or_insert(word, BitSet()).add(@name_count) { @repeated.add(word) }
  }

  @name_count += 1
}

// Returns where one word of a name runs straight into another, as in "johnsmith".
pub fn find_joined(text: Words, names: JoinedNames) -> List<Span> {
  var spans = List<Span>()
  if names.names_by_word.is_empty() { return spans }
  for joint in 1..text.letters.size {
    if text.has_gap_before(joint) { continue }

    for start in max(joint + 1 - telling_size, 0)..joint {
      first = text.letters.slice(start, joint) else continue
      with_first = names.names_by_word.get(first) else continue
      for end in joint + 1..joint + telling_size {
        second = text.letters.slice(joint, end) else continue
        with_second = names.names_by_word.get(second) else continue
        is_of_one_name = if first == second {
          names.repeated.has(first)
        } else {
          with_first.has_any(with_second)
        }

        if not is_of_one_name { continue }

        found = text.match_at(start, end)
        if found.crosses_space() { continue }
        if found.is_telling() { add_match(edit spans, found) }
      }
    }
  }

  spans
}
