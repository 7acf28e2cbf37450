// Divides an address into the parts that are hidden even where the rest of it isn't given.
import unicode
import ./pieces { Span }
import ./words { add_match, Words }

// ## Pairs of words

fn is_space_or_comma(char: Char) -> Bool { char.is_space() or char is ',' | '，' | '、' | '،' }

fn is_divider(char: Char) -> Bool {
  is_space_or_comma(char) or char is ';' | '/' | '|' | '；' | '\u{ff0f}' | '｜'
}

// Returns each word that has a letter or a digit.
fn words_of(address: Str, divides: fn(Char) -> Bool) -> List<Str> {
  unicode.split_where(address, divides).filter(word => not Words(word).letters.is_empty())
}

// Returns each two neighbouring words of an address. One alone, such as "Road", says too little.
// A word such as "2/14" is taken both whole and in its parts.
pub fn pairs_of(address: Str) -> List<Text> {
  whole = words_of(address, is_space_or_comma)
  divided = words_of(address, is_divider)
  if divided == whole { paired(whole) } else { paired(whole) + paired(divided) }
}

fn paired(words: [Str]) -> List<Text> {
  var pairs = List<Text>()
  for i in 1..words.size { pairs.push("{words[i - 1]} {words[i]}") }
  pairs
}

// ## Stretches of letters

// Chinese and Japanese addresses have no spaces. Fewer letters than this may be just a district.
const stretch_size = 5

// Returns the folded letters of each stretch of an address's words that have Chinese characters or
// kana in them.
pub fn stretches_of(address: Str) -> List<Text> {
  words_of(address, is_divider)
    .map(word => Words(word).letters)
    .filter(word => word.chars.any(char => unicode.script(char) is :han | :hiragana | :katakana))
    .flat_map(word => sliding_windows(word).map(span => copy word[span.start..span.end]))
}

// Returns where some folded letters have `stretch_size` in a row. A Korean syllable folds to
// several characters, and counts as one.
fn sliding_windows(letters: Str) -> List<Span> {
  var bounds: List<Size> = [0], windows = List<Span>()
  for letter in unicode.graphemes(letters) { bounds.push(bounds[bounds.size - 1] + letter.size) }
  for i in stretch_size..bounds.size {
    windows.push(Span { start: bounds[i - stretch_size], end: bounds[i] })
  }

  windows
}

// Returns where the text has any of an address's stretches. A word may have thousands of them, so
// this looks up the text's own.
pub fn find_stretches(text: Words, stretches: Set<Text>) -> List<Span> {
  var spans = List<Span>()
  if stretches.is_empty() { return spans }
  for Span { start, end } in sliding_windows(text.letters) {
    if stretches.has(text.letters[start..end]) { add_match(edit spans, text.match_at(start, end)) }
  }

  spans
}
