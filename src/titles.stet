// Which titles count as the same, so that a project isn't recorded twice by mistake.
import unicode

// Two titles are the same if their keys are. README.md lists what makes no difference.
pub fn title_key(title: Str) -> Text {
  var visible = ""
  for char in title.chars {
    if not unicode.is_default_ignorable(char) { visible.push_char(char) }
  }

  // In other scripts, a mark can be a vowel or make another letter, so it stays.
  var plain = "", follows_latin_or_greek = false
  for char in unicode.nfd(unicode.name_key(visible)).chars {
    if follows_latin_or_greek and is_accent(char) { continue }
    follows_latin_or_greek = unicode.is_letter(char) and unicode.script(char) is :latin | :greek
    plain.push_char(plain_form(char))
  }

  unicode.words(plain).join(" ")
}

// This is Unicode's block of combining diacritical marks, which includes the dot of İ.
fn is_accent(char: Char) -> Bool { char is '\u{300}'..='\u{36f}' }

// Unicode doesn't split these into a plain character and a mark.
fn plain_form(char: Char) -> Char {
  match char {
    'ı' => 'i'
    'đ' => 'd'
    'ħ' => 'h'
    'ł' => 'l'
    'ø' => 'o'
    'ŧ' => 't'
    '\u{2018}'..='\u{201b}' | '\u{2bc}' => '\''
    '\u{201c}'..='\u{201f}' => '"'
    '\u{2010}'..='\u{2015}' | '\u{2212}' => '-'  // from the hyphen to the bar, and minus
    '\u{2e3a}' | '\u{2e3b}' | '\u{fe58}' | '\u{fe63}' | '\u{ff0d}' => '-'  // longer, small and wide
    else => char
  }
}
