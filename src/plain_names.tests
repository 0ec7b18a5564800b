test "an invisible character doesn't part a letter from its accent" {
  expect name_of("Zoe\u{200d}\u{308}") == "zo\u{eb}"
}

// An older history has each name as `name_key` left it.
fn cases_of(name: Str) -> List<Text> {
  turkish_upper = unicode.upper(name.replace("i", "İ"))
  turkish_lower = unicode.lower(name.replace("İ", "i").replace("I", "ı"))
  [unicode.upper(name), unicode.lower(name), turkish_upper, turkish_lower, unicode.name_key(name)]
}

test "every letter has one plain form in any case, with or without accents" {
  accents = each("", "\u{301}", "\u{307}", "\u{323}", "\u{328}\u{301}")
  for code in Set.of(unicode.case_pairs() + [0x130, 0x131]) {
    letter = Char.of(u32(code)) else panic("it has a case")
    name = unicode.nfd("a{letter}{accents}z")
    plain = name_of(name)

    // The capital of a composed iota subscript is a letter of its own, which takes the accent.
    composed = if name.contains("\u{345}") { [] } else { cases_of(unicode.nfc(name)) }
    for written in cases_of(name) + composed + [unicode.nfc(name), plain] {
      expect name_of(written) == plain
    }
  }
}

test "the four kinds of i are shown as i, and other dots are kept" {
  expect name_of("I i İ ı") == "i i i i"
  expect name_of("İŻ Iq\u{307} Í") == "iż iq\u{307} í"
}
