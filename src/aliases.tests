test "a name is found whatever its case, periods and spaces" {
  known = read("alias,collector\nBates,H. W. Bates\nHWB,h.w. bates\nH. W. Bates,H. W. Bates\n")
  expect known.collector(each("BATES", "H.W.  Bates")) == "H. W. Bates"
  expect known.collector("hwb").map(name => key(name)) == key("H. W. Bates")
  expect known.collector("F. Bates") == "F. Bates"
}

test "a placeholder is nobody, and an alias can make one" {
  known = read("alias,collector\nnative collector,unknown\n")
  expect known.collector(each("", "Anon.", "UNKNOWN", "?", "Native collector")) is none
}

test "a name can't stand for two collectors" {
  row = each("Bates,F. Bates", "H. W. Bates,Henry", "Henry,Bates", "Henry,", ",Henry")
  expect read("alias,collector\nBates,H. W. Bates\n{row}\n") fails Mistake { line: 3, .. }
}

test "nor can one with the same words" {
  expect read("alias,collector\nO. Berg,Otto Berg\no.berg,Ola Berg\n") fails Mistake { line: 3, .. }
}

test "two spellings in the collector column are one person" {
  known = read("alias,collector\nOtto,O. Berg\nNils,Oberg\n")
  expect known.collector(each("Otto", "Nils", "Oberg", "Ob Erg")).map(name => key(name)) == "oberg"
}

test "a name is the same wherever periods and spaces are put in it" (pieces: List<Text>) {
  gap = each(".", " ", ". ", "\t", "\u{a0}", "\u{202f}")
  expect key(pieces.join(gap)) == key(pieces.join(""))
}

test "but not if a letter is added" (before: Text, after: Text) {
  expect key("{before}x{after}") != key("{before}{after}")
}
