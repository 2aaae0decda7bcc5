// The operator's table of word forms. It's a CSV file with a row for each word:
//
//     language,word,forms
//     de,gehen,geht|ging|gegangen
import csv
import ./dictionary { Dictionary }
import ./language { Language }
import ./spelling

pub type WordTable {
  dictionaries: Map<Text, Dictionary> = Map(),
  no_words: Dictionary = Dictionary(),
}

pub data BadTable { line: Size, reason: Text }

pub fn parse(text: Str) -> WordTable fails BadTable {
  read_rows(text) catch csv.ParseError(fault) {
    fail BadTable { line: fault.line, reason: "{fault.kind.message()}" }
  }
}

fn read_rows(text: Str) -> WordTable {
  var table = WordTable {}, reader = csv.named_reader(text, ',')
  if reader.names != ["language", "word", "forms"] {
    fail BadTable { line: 1, reason: "the columns have to be language, word and forms" }
  }

  while reader.next() {
    [tag, headword, forms, ..] = reader.row else panic("a row has as many cells as the header")
    language = Language.of(tag)
      else fail BadTable { line: reader.line, reason: "the language isn't a lower-case tag" }
    word = spelling.fold(language, headword)
    if word.is_empty() {
      fail BadTable { line: reader.line, reason: "the word is missing" }
    }

    folded_forms = forms.split('|').map(form => spelling.fold(language, form))
    edit dictionary = table.dictionaries.get_or_insert(language, Dictionary())
    dictionary.add(word, folded_forms.filter(form => not form.is_empty()))
  }

  table
}

pub fn WordTable.covers(self, language: Language) -> Bool { @dictionaries.has(language) }

// A language that the table doesn't cover has an empty dictionary.
pub fn WordTable.dictionary(self, language: Language) -> read Dictionary {
  @dictionaries.get(language) else @no_words
}

pub fn WordTable.words_in(self, language: Language, text: Str) -> List<Text> {
  @dictionary(language).words_in(spelling.fold(language, text))
}
