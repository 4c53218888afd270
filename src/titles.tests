import unicode

// These come from Unicode's own tables, so they don't depend on what the code knows of.
fn chars_with(property: Str) -> List<Char> {
  ranges = unicode.property_ranges(property) else panic("Unicode has that property")
  var found = List<Char>()
  for i in 0..ranges.size by 2 {
    for code in ranges[i]..=ranges[i + 1] {
      found.push(Char.of(code) else panic("it's a character"))
    }
  }

  found
}

test "any kind of space reads as a space in a title" {
  for space in chars_with("White_Space") {
    expect title_key("{space}Night{space}{space}Café{space}") == title_key("night café")
  }
}

test "a character that can't be seen makes no difference, wherever it is in a title" {
  (start, rest) = each(
    ("", "Night Café"),
    ("Ni", "ght Café"),
    ("Night ", " Cafe\u{301}"),
    ("Night Cafe", "\u{301}"),
    ("Night Café ", ""),
  )
  for unseen in chars_with("Default_Ignorable_Code_Point") {
    expect title_key("{start}{unseen}{rest}") == title_key("night café")
  }
}

test "a title is the same in capitals and in small letters, in every alphabet" {
  for letter in chars_with("Cased") {
    title = "{letter}a{letter}"
    expect title_key(unicode.upper(title)) == title_key(title)
    expect title_key(unicode.lower(title)) == title_key(title)
  }
}

// Grave, acute, circumflex, tilde, dot, diaeresis, caron, Greek's rough breathing, cedilla, and two
// at once.
const accents: List<Text> = [
  "\u{300}", "\u{301}", "\u{302}", "\u{303}", "\u{307}", "\u{308}", "\u{30c}", "\u{314}",
  "\u{327}", "\u{323}\u{302}",
]

test "an accent makes no difference on any Latin or Greek letter, and does on any other letter" {
  (accent, latin_or_greek) = (each(accents), Set.of(chars_with("Latin") + chars_with("Greek")))
  for letter in chars_with("Letter") {
    // Ignoring capitals turns the micro sign into a Greek letter, and ẚ into an a and a half ring.
    if letter is 'µ' | 'ẚ' or unicode.is_default_ignorable(letter) { continue }
    is_same = title_key(unicode.nfc("a{letter}{accent}")) == title_key("a{letter}")
    expect (letter, is_same) == (letter, latin_or_greek.has(letter))
  }
}

test "every accented Latin or Greek letter reads as its plain one" {
  for letter in chars_with("Latin") + chars_with("Greek") {
    if not unicode.is_letter(letter) { continue }

    // This goes by the capital, in which the small iota under a Greek vowel is a letter of its own.
    parts = unicode.nfd(unicode.upper("{letter}")).chars.list()
    plain = parts.filter(it => unicode.is_letter(it)).map(it => "{it}").join("")
    expect title_key("{letter}") == title_key(plain)
  }

  expect title_key("ıİ øØ łŁ đĐ ħĦ ŧŦ") == title_key("ii oo ll dd hh tt")
}

test "signs only read alike if they're straight and curly, or dashes of different lengths" {
  var alike = Map<Text, Text>()
  for sign in chars_with("Punctuation") + chars_with("Symbol") + ['ʼ'] {
    // Some signs have capitals, such as Ⓐ, and some are just another's spelling.
    if unicode.name_key("{sign}") != "{sign}" { continue }
    alike.get_or_insert(title_key("a{sign}b"), "").push_char(sign)
  }

  expect alike.values().filter(it => it.char_count() > 1)
    == ["\"“”„\u{201f}", "'‘’‚‛ʼ", "-‐‑‒–—―⸺⸻﹘﹣－−"]
}

test "titles that read differently are kept apart" {
  titles = [
    "Atlas", "Atlas 2", "Atlas 1 2", "Atlas 12", "Atlas²", "Atlas!", "地図", "地球", "мой", "мои",
    "Anns site", "Ann's site", "A-B", "A B", "A--B", "Cæsar", "Caesar",
  ]
  expect Set.of(titles.map(title => title_key(title))).size == titles.size
}
