test "a name's parts are its words and their halves, but not its initials" {
  expect Set.of(parts_of("A.N. Li-Mei O'Neil")) == Set.of(["limei", "li", "mei", "oneil", "neil"])
}

test "a first name or a surname is found where the name has no spaces" {
  expect has_part_of("タナカタロウ", "タナカです") and has_part_of("ﾀﾅｶﾀﾛｳ", "タロウです")
  expect has_part_of("田中さくら", "田中です") and has_part_of("田中さくら", "さくらです")
  expect has_part_of("リー・アン", "アンです") and has_part_of("สมชายใจดี", "ผมสมชายครับ")
  expect has_part_of("王小明", "王先生") and has_part_of("이수진", "수진입니다")
}

fn has_part_of(name: Str, text: Str) -> Bool {
  parts_of(name).any(part => not Words(text).find(words.Sought(part, :whole_words)).is_empty())
}

// A Chinese character or a Korean syllable may be a whole surname, so those are left out.
test "in any alphabet, a name's word is found, and one of its letters or an initial isn't" {
  size = each(2, 3, 5)
  var tried = 0
  for code in 0..0x2_0000 {
    char = Char.of(u32(code)) else continue
    if not unicode.is_letter(char) or unicode.script(char) is :han | :hangul { continue }
    if Words("{char}").letters.char_count() != 1 { continue }

    word = "{char}".repeat(size)
    expect has_part_of("Lee {word}", "({word})")
    expect not has_part_of("Lee {word}", "({char})")
    if unicode.is_upper(char) { expect not has_part_of("Lee {char}.", "({char})") }
    tried += 1
  }

  expect tried > 10_000
}

test "every character makes the same initials, whether it's composed or decomposed" {
  for code in 0..0x3_0000 {
    char = Char.of(u32(code)) else continue
    if unicode.nfd("{char}") == "{char}" { continue }
    text = "{char}{char}a{char}1 {char}"
    for other in [unicode.nfd(text), unicode.nfc(text)] {
      expect (text, initials_of(other)) == (text, initials_of(text))
    }
  }
}
