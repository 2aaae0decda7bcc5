// The operator's table of words, with their forms and meanings. table_csv.stet reads it.
import ./dictionary { Dictionary }
import ./language { Language }

// A word as the table spells it, and its meaning in each language that the table has one for.
pub data Entry { headword: Text, meanings: Map<Text, Text> = Map() }

pub type WordTable {
  dictionaries: Map<Text, Dictionary>,
  entries: Map<(Text, Text), Entry>,               // by language and word
  pub readonly meaning_languages: List<Language>,  // from left to right
  empty_dictionary: Dictionary = Dictionary(),
}

pub fn WordTable.new(
  take dictionaries: Map<Text, Dictionary>,
  take entries: Map<(Text, Text), Entry>,
  take meaning_languages: List<Language>,
) -> WordTable {
  WordTable { dictionaries, entries, meaning_languages }
}

pub fn WordTable.covers(self, language: Language) -> Bool { @dictionaries.has(language) }

// A language that the table doesn't cover has an empty dictionary.
pub fn WordTable.dictionary(self, language: Language) -> read Dictionary {
  @dictionaries.get(language) else @empty_dictionary
}

pub fn WordTable.entry(self, language: Language, word: Text) -> read Entry? {
  @entries.get((language, word))
}
