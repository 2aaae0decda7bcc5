// Folds away the differences between two ways of typing a word. The table, texts and learners'
// lists are all folded before they're compared.
import unicode
import ./language { Language }

// Returns a spelling that ignores case, invisible characters, the amount of whitespace, and the
// different ways to type an accent, an apostrophe or a hyphen. Accents themselves still count.
pub fn fold(language: Language, text: Str) -> Text {
  plain = simplify(language, text, keeps_joiners: false)
  unicode.words(unicode.nfc(unicode.fold_simple(plain))).join(" ")
}

// The first step of folding, which leaves whitespace and most capitals as they are.
pub fn simplify(language: Language, text: Str, keeps_joiners: Bool) -> Text {
  has_dotless_i = language.cut('-').0 is "tr" | "az"
  var plain = ""
  for char in unicode.nfc(text).chars {
    match char {
      '\u{2019}' | '\u{2bc}' => plain.push('\'')
      '\u{2010}' | '\u{2011}' => plain.push('-')
      '\u{200b}' => plain.push(' ')  // A zero-width space separates words.
      // A skin tone would cling to a letter before it.
      '\u{1f3fb}'..='\u{1f3ff}' => plain.push(' ')
      'I' if has_dotless_i => plain.push_char('ı')
      'İ' => plain.push('i')
      _ if keeps_joiners and is_zero_width_joiner(char) => plain.push_char(char)
      else => if not unicode.is_default_ignorable(char) { plain.push_char(char) }
    }
  }

  plain
}

// One of these keeps two letters apart, and the other joins them.
pub fn is_zero_width_joiner(char: Char) -> Bool { char is '\u{200c}' | '\u{200d}' }
