fn found(text: Str, value: Str, reach: Reach = :whole_words) -> List<Text> {
  Words(text).find(Sought(value, reach)).map(span => copy text[span.start..span.end])
}

test "case, accents and the form of a character don't matter" {
  expect found("ANN LEE, or ann lee?", "Ann Lee") == ["ANN LEE", "ann lee"]
  expect found("Zoe and Zoe\u{308}.", "Zoë") == ["Zoe", "Zoe\u{308}"]
  expect found("Андреи\u{306}", "Андрей") == ["Андреи\u{306}"]
  expect found("STRASSE 5", "Straße 5") == ["STRASSE 5"]
  expect found("Soren, Lukasz", "Søren Łukasz") == ["Soren, Lukasz"]
  expect found("IŞIK", "Işık") == ["IŞIK"]
  expect found("Ａｎｎ or ⒶⓃⓃ", "Ann") == ["Ａｎｎ", "ⒶⓃⓃ"]
  expect found("٠٧٧", "077") == ["٠٧٧"]
}

test "every letter is the same in each of its forms and cases" {
  for code in 0..0x2_0000 {
    char = Char.of(u32(code)) else continue
    if not unicode.is_letter(char) { continue }
    word = "a{char}a"
    for other in [unicode.nfd(word), unicode.nfc(word), unicode.upper(word), unicode.lower(word)] {
      expect (word, Words(other).letters) == (word, Words(word).letters)
    }
  }
}

test "every character makes the same words, whether it's composed or decomposed" {
  for code in 0..0x3_0000 {
    char = Char.of(u32(code)) else continue
    if unicode.nfd("{char}") == "{char}" { continue }
    text = "{char}{char}a{char}1 {char}"
    for other in [unicode.nfd(text), unicode.nfc(text)] {
      expect (text, Words(other).each_word()) == (text, Words(text).each_word())
    }
  }
}

test "spaces, punctuation and invisible characters don't matter" {
  expect found("tel07700-900-123.", "07700 900123") == ["07700-900-123"]
  expect found("ann\n  lee, annlee99", "Ann Lee") == ["ann\n  lee", "annlee"]
  expect found("A\u{ad}nn met\u{200b}Ann's", "Ann") == ["A\u{ad}nn", "Ann"]
}

test "a match inside a word takes the whole word" {
  expect found("as planned", "Ann", :inside_words) == ["planned"]
  expect found("the Robinsons", "Robinson") == ["Robinsons"]
}

type Part = Int where 0 <= it < 5
const value_parts = ["a", "bc", "é", "7", "42"]

// Returns something that carries on the same word.
fn more_of(part: Str) -> Text {
  if part[0].is_digit() { "9" } else { "x" }
}

test "any value is found inside a longer word, however its parts are joined, and the word goes" (
  first: Part,
  others: List<Part>,
) {
  parts = ([first] + others).map(pick => copy value_parts[pick])
  written = parts.join(each("-", "", " ", "_")).upper_ascii()
  longer = more_of(parts[0]) + written + more_of(parts[parts.size - 1])
  expect found("go {longer} now", parts.join("-"), :inside_words) == [longer]
}

test "a short match isn't taken where it's an accident" {
  expect found("as planned", "Ann") == []
  expect found("the door", "Ed", :inside_words) == []
  expect found("a major lie, or Raj Oliver", "Jo Li", :inside_words) == []
  expect found("a - b", "-", :inside_words) == []
}

test "every match is tried, however the text and the value repeat themselves" (
  unit: List<Bool>,
  size: u8,
  slip: u8,
) {
  repeated = "a{unit.first_items(4).map(is_a => if is_a { "a" } else { "b" }).join("")}".repeat(20)
  letters = repeated[..1 + size % 12]
  text = repeated[..slip % 20] + repeated + "b" + repeated
  var tried = List<Size>(), expected = List<Size>()
  _ = Words(text).find_matches(letters, found => {
    tried.push(found.start)
    true
  })

  for at in 0..text.size {
    if text[at..].starts_with(letters) { expected.push(at) }
  }

  expect tried == expected
}

test "a script without spaces loses only the value" {
  expect found("私は山田太郎です", "山田 太郎") == ["山田太郎"]
}

test "any value that has a letter is found between two spaces" (
  before: Text,
  value: Text,
  after: Text,
) {
  text = "{before} {value} {after}"
  letters = Words(value).letters
  if letters.is_empty() { return }

  spans = Words(text).find(Sought(value, :whole_words))
  expect spans.any(span => Words(text[span.start..span.end]).letters.contains(letters))
}

test "the quick test never rules out a value that's in a text" (
  before: Text,
  value: Text,
  after: Text,
) {
  expect Words(before + value + after).may_have(Sought(value, each(Reach.all)))
}

test "the quick test rules out most values that aren't in a short text" {
  subject = Words("My kettle came without a lid")
  expect List
      .filled_by(1000, n => Sought("SW{n} 1AA", :whole_words))
      .count(it => subject.may_have(it))
    < 100
}
