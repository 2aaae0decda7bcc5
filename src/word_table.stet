// The operator's table of words, with their forms and meanings. table_csv.stet reads it.
import ./address
import ./dictionary { Dictionary, Named }
import ./folding
import ./language { Language }
import ./runs
import ./spelling { Spelling }
import ./splitting { Form }

// A word as the table spells it, and its meaning in each language that the table has one for.
pub data Entry { headword: Text, meanings: Map<Text, Text> = Map() }

pub type WordTable {
  dictionaries: Map<Text, Dictionary>,
  entries: Map<(Text, Text), Entry>,               // by language and word
  pub readonly meaning_languages: List<Language>,  // from left to right
  empty_dictionary: Dictionary = Dictionary(),
}

pub fn WordTable.new(
  take dictionaries: Map<Text, Dictionary>,
  take entries: Map<(Text, Text), Entry>,
  take meaning_languages: List<Language>,
) -> WordTable {
  WordTable { dictionaries, entries, meaning_languages }
}

pub fn WordTable.covers(self, language: Language) -> Bool { @dictionaries.has(language) }

// A language that the table doesn't cover has an empty dictionary.
pub fn WordTable.dictionary(self, language: Language) -> read Dictionary {
  @dictionaries.get(language) else @empty_dictionary
}

pub fn WordTable.entry(self, language: Language, word: Text) -> read Entry? {
  @entries.get((language, word))
}

// Returns the different words that count in a text, in the order that they first appear.
pub fn WordTable.words_in(self, language: Language, text: Str, names: [Text] = []) -> List<Text> {
  @dictionary(language).words_for(@forms_in(language, text), @named_in(language, text, names))
}

pub fn WordTable.forms_in(self, language: Language, text: Str) -> List<Form> {
  @dictionary(language).forms_in(fold_outside_addresses(language, text))
}

pub fn WordTable.named_in(self, language: Language, text: Str, names: [Text]) -> Named {
  forms = names.flat_map(name => @forms_in(language, name)).map(form => form.text)
  named_runs = Set.of(names.flat_map(name => runs.all_in(fold_outside_addresses(language, name))))
  letters = if named_runs.is_empty() {
    Set<Size>()
  } else {
    runs.letters_covered(fold_outside_addresses(language, text), named_runs)
  }

  Named { forms: forms.filter(form => not splitting.begins_with_lone_letter(form)), letters }
}

// Returns how to show a text's words without the table, for those that aren't shown as they're
// folded. That's as each first appears, or else as its headword is written, since a later table
// may lack it.
pub fn WordTable.spellings_in(
  self,
  language: Language,
  text: Str,
  words: [Text],
) -> List<Spelling> {
  var firsts = Map<Text, Text>()
  if spelling.may_differ(text) {
    folded = fold_outside_addresses(language, text)
    light = fold_outside_addresses(language, text, spelling.fold_lightly)
    forms = @dictionary(language).forms_in(folded)
    for at, spelled in spelling.spell_forms(forms, folded, light) {
      _ = firsts.get_or_insert(forms[at].text, spelled)
    }
  }

  words
    .filter_map(word => {
      shown = firsts.get(word) else try @spell_headword(language, word)
      if shown == word { none } else { Spelling { word, shown } }
    })
    .sorted_by(it => it.word[..])
}

// Returns none if the table lacks the word, or it's sure to be shown as it's folded.
fn WordTable.spell_headword(self, language: Language, word: Text) -> Text? {
  entry = try @entries.get((language, word))
  if spelling.may_differ(entry.headword) { spelling.spell(language, entry.headword) } else { none }
}

// A line break stands for each address. Nothing that's folded has one, so no phrase or name matches
// across it.
fn fold_outside_addresses(
  language: Language,
  text: Str,
  fold: fn(Language, Str) -> Text = folding.fold,
) -> Text {
  address.parts_outside(text).map(part => fold(language, part)).join("\n")
}
