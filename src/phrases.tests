// Returns the text with its mentions in angle brackets.
fn marked(text: Str, phrases: List<Phrase>) -> Text {
  mentioned = mentioned_bytes(text, phrases)
  unicode.char_indices(text)
    .map(((at, char)) => if mentioned[at] { "<{char}>" } else { "{char}" })
    .join("")
    .replace("><", "")
}

test "a mention has just the phrase's characters, with A to Z in either case" {
  expect marked("HELP@Shop.Example.", ["help@shop.EXAMPLE"]) == "<HELP@Shop.Example>."
  expect marked("CAFé, CAFÉ, cafe", ["Café"]) == "<CAFé>, CAFÉ, cafe"
  for other in ["0345600", "0345-600", "0345  600", "0345\u{a0}600", "0345%20600", "０345 600"] {
    expect marked(other, ["0345 600"]) == other
  }
}

test "a letter, its accent or a digit of any script spoils a mention that it touches" {
  touching = each("x", "7", "é", "e\u{301}", "ж", "田", "٣", "कि")
  phrase = Phrase(each("a", "(a)"))
  for text in ["{touching}{phrase}", "{phrase}{touching}", "a\u{301}"] {
    expect marked(text, [phrase]) == text
  }
}

test "nothing else spoils a mention" {
  beside = each("", " ", "_", "@", "%", "☎\u{fe0f}", "\u{200b}")
  expect marked("{beside}0345{beside}", ["0345"]) == "{beside}<0345>{beside}"
}

test "mentions may overlap, even each other's or one that's spoiled" {
  expect marked("a b c d", each(["a b", "b c"], ["b c", "a b"])) == "<a b c> d"
  expect marked("a b c", each(["a", "a b"], ["a b", "a"])) == "<a b> c"
  expect marked("1 1 1", ["1 1"]) == "<1 1 1>"
  expect marked("21 1 1", ["1 1"]) == "21 <1 1>"
}

test "a phrase needs a letter or a digit" {
  expect Phrase.of(each("", " ", "--", "🏠", "\u{301}")) is none
  expect Phrase.of(each("-a-", "7", "田", "٣")) is not none
}

// Few scraps, so that phrases often recur and overlap. Each is one character.
table Scrap | text: Str | small: Str | is_in_word: Bool {
  a         | "a"       | "a"        | true
  big_a     | "A"       | "a"        | true
  one       | "1"       | "1"        | true
  ya        | "я"       | "я"        | true
  big_ya    | "Я"       | "Я"        | true
  space     | " "       | " "        | false
  dash      | "—"       | "—"        | false
}

fn text_of(scraps: [Scrap]) -> Text { scraps.map(scrap => copy scrap.text).join("") }

// A slow model of a mention, from README.md's section on the shop's own phrases.
fn is_mention(text: [Scrap], start: Size, phrase: [Scrap]) -> Bool {
  start + phrase.size <= text.size
    and (every i, scrap in phrase { text[start + i].small == scrap.small })
    and not (start > 0 and text[start - 1].is_in_word)
    and not (start + phrase.size < text.size and text[start + phrase.size].is_in_word)
}

test "the search finds every mention, and nothing else" (
  unit: List<Scrap>,
  slip: List<Scrap>,
  places: List<(u8, u8)>,
) {
  repeated = List.filled(6, unit.first_items(3) + [Scrap.space]).flat_map(it => it)
  text = repeated + slip.first_items(20) + repeated
  phrases = places
    .map(((at, size)) => copy text[Int(at) % text.size..].first_items(1 + size % 12))
    .filter(phrase => phrase.any(scrap => scrap.is_in_word))

  var expected = List<Bool>()
  for index, scrap in text {
    expected.grow_by(scrap.text.size, phrases.any(phrase => {
      any start in 0..index + 1 {
        index < start + phrase.size and is_mention(text, start, phrase)
      }
    }))
  }

  listed = phrases.map(phrase => Phrase(text_of(phrase)))
  expect mentioned_bytes(text_of(text), listed) == expected
}
