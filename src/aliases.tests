test "a name is found whatever its case, periods and spaces" {
  known = read("alias,collector\nBates,H. W. Bates\nHWB,h.w. bates\nH. W. Bates,H. W. Bates\n")
  expect known.collector(each("BATES", "H.W.  Bates")) == "H. W. Bates"
  expect known.collector("hwb").map(name => key(name)) == key("H. W. Bates")
  expect known.collector("F. Bates") == "F. Bates"
}

test "a placeholder is nobody, and an alias can make one" {
  known = read("alias,collector\nnative collector,unknown\n")
  expect known.collector(each("", "Anon.", "UNKNOWN", "?", "Native collector")) is none
}

const nobody = [
  "", "?", "-", "unknown", "anon", "anonymous", "illegible", "n/a", "NA", "NULL", "no data",
  "s. coll.",
]

test "each name for nobody is nobody however it's typed, until an alias says whose it is" {
  (plain, form) = (each(nobody), each("_.", "[_]", "(_)", "[ _ ]", "(_.)."))
  typed = form.replace("_", each(Text(plain), plain.upper_ascii(), plain.replace(" ", "")))
  expect Aliases.empty().collector(typed) is none
  expect read("alias,collector\nnative,{typed}\n").collector("native") is none
  expect read("alias,collector\n{typed},Marlow\n").collector(typed) == "Marlow"
}

test "anything else in or around it makes it somebody" {
  form = each("[[_]]", "([_])", "[_)", "(_]", "[_", "_)", "[_x]", "x[_]", "[_]x", "[]_[]", "é_é")
  typed = form.replace("_", each(nobody))
  expect Aliases.empty().collector(typed) == typed
}

test "a name can't stand for two collectors" {
  row = each("Bates,F. Bates", "H. W. Bates,Henry", "Henry,Bates", "Henry,", ",Henry")
  expect read("alias,collector\nBates,H. W. Bates\n{row}\n") fails Mistake { line: 3, .. }
}

test "nor can one with the same words" {
  expect read("alias,collector\nO. Berg,Otto Berg\no.berg,Ola Berg\n") fails Mistake { line: 3, .. }
}

test "two spellings in the collector column are one person" {
  known = read("alias,collector\nOtto,O. Berg\nNils,Oberg\n")
  expect known.collector(each("Otto", "Nils", "Oberg", "Ob Erg")).map(name => key(name)) == "oberg"
}

test "a name is the same wherever periods and spaces are put in it" (pieces: List<Text>) {
  gap = each(".", " ", ". ", "\t", "\u{a0}", "\u{202f}")
  expect key(pieces.join(gap)) == key(pieces.join(""))
}

test "but not if a letter is added" (before: Text, after: Text) {
  expect key("{before}x{after}") != key("{before}{after}")
}
