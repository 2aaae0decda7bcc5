// Languages, and levels of difficulty.

// A tag such as "de" or "pt-br". Tags are compared exactly, so only one spelling is allowed.
pub type Language = Text where is_tag(it), "must be a lower-case language tag, such as de or pt-br"

// The levels of the Common European Framework, from the easiest to the hardest.
pub type Level = a1 | a2 | b1 | b2 | c1 | c2

// Returns whether two tags are for the same language, even if in different regions or scripts.
pub fn are_related(a: Language, b: Language) -> Bool {
  // They agree up to where both first have a hyphen or end, however long the rest is.
  claim result == any size in 0..=min(a.size, b.size) {
    a.bytes[..size] == b.bytes[..size]
      and not a.bytes[..size].has('-')
      and (size == a.size or a[size] == '-')
      and (size == b.size or b[size] == '-')
  }

  a.cut('-').0 == b.cut('-').0
}

expect are_related("en", each("en", "en-gb")) and are_related("pt-br", each("pt", "pt-pt"))
expect are_related(each("zh", "zh-hans"), "zh-hant-tw") and are_related("es-419", "es")
expect not are_related("fi", each("fil", "sv-fi"))

fn is_tag(text: Str) -> Bool {
  2 <= text.size <= 35
    and text[0] is 'a'..='z'
    and text.bytes.all(byte => byte is 'a'..='z' | '0'..='9' | '-')
}

expect is_tag("de") and is_tag("pt-br") and is_tag("es-419")
expect not is_tag(each("", "d", "DE", "pt_br", "-de", "dé"))
