const tag = "bbbbbbbbbbbbbbbb"
const request_tag = "rrrrrrrrrrrrrrrr"

// Scrubs Ann Lee's name from a text, checks that it can be restored, and leaves out the tags.
fn scrubbed(text: Str) -> Text {
  naming = Naming {
    tag,
    request_tag,
    purpose: proof_only(Map.of_pairs([("name", :replace_words)])),
  }

  var spellings = Spellings {}, namer = Namer(naming)
  spellings.add("Ann J Lee", :inside_words)
  spellings.add_words_of("Ann J Lee")
  namer.add_field("name", "Ann J Lee")
  namer.add_words_of("name", "Ann J Lee")

  seen = scrub(text, text.size, ["Ann J Lee"], spellings, edit namer)
  expect stand_ins.restore(seen, namer.originals, 1_000) == text
  seen.replace("-{request_tag}:", ":").replace(":{tag}", "")
}

test "the value gets its field's stand-in, and each other spelling gets its own" {
  expect scrubbed("I'm Ann J Lee.") == "I'm [name]."
  expect scrubbed("ANN J. LEE, or Ann, or Ann") == "[name-1], or [name-2], or [name-2]"
  expect scrubbed("see @annjleefan") == "see @[hidden-1]"
}

test "an initial is left, and so is a longer word that has a short word of the name in it" {
  expect scrubbed("J planned it") == "J planned it"
}

test "a stand-in that's already in the text is hidden, whoever it was made for" {
  expect scrubbed("re [name:cccccccccccccccc]") == "re [name:[hidden-1]]"
  expect scrubbed("re CCCCCCCCCCCCCCCC") == "re [hidden-1]"
  expect scrubbed("re [name:{tag}]") == "re [name:[hidden-1]]"
}
