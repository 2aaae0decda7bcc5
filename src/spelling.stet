// Spells words for a reader. That's as they're folded, except that folding loses a Greek word's
// final "ς", and the joiners that scripts such as Persian are spelled with.
import unicode
import ./folding { is_zero_width_joiner }
import ./language { Language }
import ./passage { Passage }
import ./splitting { Form }
import ./word_table { WordTable }

// How to show a word that folding would misspell.
pub data Spelling { word: Text, shown: Text }

// `spellings` is sorted by word. It isn't a Map, since a saved notice that has one takes several
// times the memory.
pub fn show(word: Text, spellings: [Spelling]) -> Text {
  found = spellings.get(spellings.partition_point(it => it.word < word)) else return word
  if found.word == word { found.shown } else { word }
}

// Returns how to show a passage's words without the table, for those that aren't shown as they're
// folded. That's as each first appears, or else as its headword is written, since a later table
// may lack it.
pub fn of_words(words: [Text], passage: Passage, table: WordTable) -> List<Spelling> {
  var firsts = Map<Text, Text>()
  if passage.parts.any(may_differ) {
    light = passage.folded_by(fold_lightly)
    for at, spelled in spell_forms(passage.forms, passage.folded, light) {
      _ = firsts.get_or_insert(passage.forms[at].text, spelled)
    }
  }

  words
    .filter_map(word => {
      shown = firsts.get(word) else try spell_headword(passage.language, word, table)
      if shown == word { none } else { Spelling { word, shown } }
    })
    .sorted_by(it => it.word[..])
}

// Returns none if the table lacks the word, or it's sure to be shown as it's folded.
fn spell_headword(language: Language, word: Text, table: WordTable) -> Text? {
  entry = try table.entry(language, word)
  if may_differ(entry.headword) { spell(language, entry.headword) } else { none }
}

// Returns false if all of a text's words are shown just as they're folded.
fn may_differ(text: Str) -> Bool {
  text.chars.any(char => char is 'Σ' | 'ς' or is_zero_width_joiner(char))
}

pub fn spell(language: Language, text: Str) -> Text { finish(fold_lightly(language, text)) }

// Returns what `folding.fold` would, but with "Σ", "ς" and the joiners left in, and with each
// accent apart from its letter. A joiner between two spaces is in no word, and is dropped.
fn fold_lightly(language: Language, text: Str) -> Text {
  var folded = ""
  for char in folding.simplify(language, text, keeps_joiners: true).chars {
    folded.push_char(if char is 'Σ' | 'ς' { char } else { unicode.fold_char(char) })
  }

  unicode.words(unicode.nfd(folded)).filter(it => not it.chars.all(is_zero_width_joiner)).join(" ")
}

// Spells each of the forms that `folded` was split into. `light` is the same text, folded lightly.
// A joiner belongs to the letter before it.
fn spell_forms(forms: [Form], folded: Str, light: Str) -> List<Text> {
  var spelled = List<Text>(), folded_end = 0, end = 0
  for form in forms {
    start = skip_over(light, end, folded[folded_end..form.start])
    end = skip_over(light, start, form.text)
    folded_end = form.start + form.text.size
    spelled.push(finish(light[start..end]))
  }

  spelled
}

// Returns where a part of the folded text ends in `light`, if it begins there at `from`. With
// accents apart and without joiners, the two have the same number of characters.
fn skip_over(light: Str, from: Size, part: Str) -> Size {
  var at = from, left = unicode.nfd(part).char_count()
  while light.decode_char(at) is some((char, size)) and (left > 0 or is_zero_width_joiner(char)) {
    if not is_zero_width_joiner(char) { left -= 1 }
    at += size
  }

  at
}

// Puts accents back on their letters, and lowers each "Σ". One that ends a word becomes "ς", even
// inside a phrase that the table lists, so the table has no say in where these words end.
fn finish(light: Str) -> Text {
  text = unicode.nfc(light)
  if not text.contains("Σ") { return text }

  var lowered = "", done = 0
  for word in splitting.split_at_word_breaks(text) {
    last = unicode.graphemes(word.text).last() else panic("a form isn't empty")
    stem = word.text[..word.text.size - last.size]
    if last.starts_with("Σ") and stem.chars.any(splitting.is_letter) {
      lowered.add("{text[done..word.start + stem.size]}ς")
      done = word.start + stem.size + "Σ".size
    }
  }

  (lowered + text[done..]).replace("Σ", "σ")
}
