const ann = "[name:bbbbbbbbbbbbbbbb]"
const bo = "[name:cccccccccccccccc]"

fn restored(text: Str) -> Text { restore(text, Map.of_pairs([(ann, "Ann Lee")]), 100) }

test "each of the request's stand-ins is restored, wherever it is" {
  expect restored("Dear {ann}, é{ann}{ann}") == "Dear Ann Lee, éAnn LeeAnn Lee"
  expect restored("[[{ann}]] [") == "[[Ann Lee]] ["
  expect restored("") == ""
}

test "any other stand-in is left as it is" {
  for other in [bo, "[email:bbbbbbbbbbbbbbbb]", ann.upper_ascii(), ann.trim_suffix("]")] {
    expect restored("{other} and {ann}") == "{other} and Ann Lee"
  }
}

test "an original isn't restored again" {
  expect restore(ann, Map.of_pairs([(ann, bo), (bo, "Bo")]), 100) == bo
}

test "an answer's names and values share one limit on their restored size" {
  originals: Originals = Map.of_pairs([(ann, "x".repeat(max_restored_size / 2))])
  var answer: Fields = Map.of_pairs([("", ann), (ann, "")])
  expect restore_fields(answer, originals).size == 2

  if each(true, false) { answer["!"] = "" } else { answer[ann] = "!" }
  expect restore_fields(answer, originals) fails TooLarge {}
}

test "two names can't come out the same, and an answer that's also too large is refused for that" {
  originals: Originals = Map.of_pairs([(ann, "Ann"), (bo, "x".repeat(max_restored_size / 2))])
  var answer: Fields = Map.of_pairs([("Ann", bo), (ann, "")])
  expect restore_fields(answer, originals) fails RepeatedField {}

  answer[each(ann, "later")] = bo
  expect restore_fields(answer, originals) fails TooLarge {}
}

test "a tag is recognized, even with letters around it" {
  tag = random_tag()
  expect may_hold_tag(tag) and may_hold_tag("é{tag}a")
  expect not may_hold_tag("é{tag[1..]}a") and not may_hold_tag("strengths")
}

test "a stand-in for another tag is found, and a label or a request's tag isn't taken for one" {
  (own, other) = ("b".repeat(16), "c".repeat(16))
  for text in [bo, "é{ann}{bo}.", "[[name-3-{own}:{other}]]"] { expect has_other_tag(text, own) }

  for text in [
    "",
    "]:]",
    ann,
    "[{other}:{own}]",
    "[name-3-{other}:{own}]",
    "[a:responsibilities]",
  ] {
    expect not has_other_tag(text, own)
  }
}
