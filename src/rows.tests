import unicode

// These come from Unicode's own tables, so they don't depend on what the code knows of.
fn chars_with(property: Str) -> List<Char> {
  ranges = unicode.property_ranges(property) else panic("Unicode has that property")
  var found = List<Char>()
  for i in 0..ranges.size by 2 {
    for code in ranges[i]..=ranges[i + 1] {
      found.push(Char.of(code) else panic("it's a character"))
    }
  }

  found
}

test "any kind of space reads as a space in a title" {
  for space in chars_with("White_Space") {
    expect title_key("{space}Night{space}{space}Café{space}") == title_key("night café")
  }
}

test "a character that can't be seen makes no difference, wherever it is in a title" {
  (start, rest) = each(
    ("", "Night Café"),
    ("Ni", "ght Café"),
    ("Night ", " Cafe\u{301}"),
    ("Night Cafe", "\u{301}"),
    ("Night Café ", ""),
  )
  for unseen in chars_with("Default_Ignorable_Code_Point") {
    expect title_key("{start}{unseen}{rest}") == title_key("night café")
  }
}

test "titles that read differently are kept apart" {
  titles = [
    "Atlas", "Atlas 2", "Atlas 1 2", "Atlas 12", "Atlas²", "Atlás", "Atlas!", "地図", "地球",
  ]
  expect Set.of(titles.map(title => title_key(title))).size == titles.size
}
