test "white space and commas divide an address, and a word with no letter or digit is skipped" {
  expect pairs_of(" 2-4 St-Anne's Rd,Ely -\r\n, CB7\u{a0}4AA")
    == ["2-4 St-Anne's", "St-Anne's Rd", "Rd Ely", "Ely CB7", "CB7 4AA"]
  expect pairs_of("北京市，朝阳区、建国路") == ["北京市 朝阳区", "朝阳区 建国路"]
  expect pairs_of(each("", " , -", "Mews", "- Mews,")) == []
}

test "a word with a slash in it is paired both whole and in its parts" {
  expect pairs_of("Flat 2/4 Rd") == ["Flat 2/4", "2/4 Rd", "Flat 2", "2 4", "4 Rd"]
}

test "only a word with Chinese characters or kana has stretches, and none crosses into another" {
  expect stretches_of("Avenue 한강로일이삼 สุขุมวิทซอย 北京市/朝阳区 建国路88号")
    == ["建国路88", "国路88号"]
}
