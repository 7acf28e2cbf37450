// Returns the text with its hidden pieces in angle brackets.
fn marked(
  text: Str,
  values: List<Text>,
  also_hidden: List<Span> = [],
  spared: List<Bool> = [],
) -> Text {
  split(text, text.size, values, also_hidden, spared)
    .map(piece => {
      part = text[piece.start..piece.end]
      if piece.is_hidden { "<{part}>" } else { "{part}" }
    })
    .join("")
}

expect marked("Ann met Ann", ["Ann"]) == "<Ann> met <Ann>"
expect marked("Zoë!", ["Zoë"]) == "<Zoë>!"
expect marked("", ["Ann"]) == ""
expect marked("nothing", ["", "nothing at all"]) == "nothing"

test "values that overlap are hidden together" {
  expect marked("to Ann Lee Road", ["Ann Lee", "Lee Road"]) == "to <Ann Lee Road>"
  expect marked("1212121", ["1212"]) == "<121212>1"
  expect marked("+44 77 x", ["+44 77"], [Span { start: 4, end: 8 }]) == "<+44 77 x>"
}

test "a byte that's spared is left, unless it's in a value" {
  spared: List<Bool> = [false, true, true, true]
  expect marked("abcde", [], [Span { start: 0, end: 5 }], spared) == "<a>bcd<e>"
  expect marked("abcde", ["d"], [Span { start: 0, end: 5 }], spared) == "<a>bc<de>"
}
