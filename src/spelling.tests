import ./folding

expect spell("el", "ΟΔΟΣ.ΚΑΙ Σ 2Σ ΑΣ2 ΚΑΦΕΣ-ΜΠΑΡ 中Σ ς") == "οδος.και σ 2σ ασ2 καφες-μπαρ 中σ ς"
expect spell("tr", " IŞIK\u{ad} \u{200c} L\u{2019}") == "ışık l'"

fn spelled_forms(text: Str, listed: [Str] = []) -> List<Text> {
  folded = folding.fold("en", text)
  forms = splitting.split(folded, 9, form => listed.has(form))
  spell_forms(forms, folded, fold_lightly("en", text))
}

expect spelled_forms("\u{200d}അവന്\u{200d} \u{200c}ΩΣ") == ["അവന്\u{200d}", "ως"]
expect spelled_forms("E\u{200d}\u{301} ÉΣ") == ["e\u{200d}\u{301}", "éς"]
expect spelled_forms("Σ'ΟΔΟΣ", ["σ'"]) == ["σ'", "οδος"]

// Returns a spelling as it would be folded.
fn plain(spelled: Str) -> Text {
  unicode.nfc(spelled.replace("ς", "σ").replace("\u{200c}", "").replace("\u{200d}", ""))
}

test "a spelling differs from its form only in sigmas and joiners" (parts: List<(Text, u8)>) {
  inserts = ["Σ", "ς", "\u{200c}", "\u{200d}", "\u{200d}\u{301}", "\u{200c}\u{345}", " "]
  text = parts.map(((part, which)) => part + inserts[Int(which) % inserts.size]).join("")
  folded = folding.fold("en", text)
  expect plain(spell("en", text)) == folded
  expect spelled_forms(text).map(it => plain(it))
    == splitting.split_at_word_breaks(folded).map(form => form.text)
}

test "a text with no sigma or joiner is spelled as it's folded" (text: Text) {
  language = each<Language>("en", "tr")
  if not may_differ(text) { expect spell(language, text) == folding.fold(language, text) }
}
