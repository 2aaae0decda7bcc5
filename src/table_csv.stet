// Reads the word table from a CSV file with a row for each word. Any columns after the third are
// named for a language, and give the word's meaning in it:
//
//     language,word,forms,en,fr
//     de,gehen,geht|ging|gegangen,to go,aller
import csv
import unicode
import ./dictionary { Dictionary }
import ./folding
import ./language { Language }
import ./senses { Senses }
import ./word_table { Entry, WordTable }

pub data BadTable { line: Size, reason: Text }

pub fn parse(text: Str) -> WordTable fails BadTable {
  read_rows(text) catch csv.ParseError(fault) {
    fail BadTable { line: fault.line, reason: "{fault.kind.message()}" }
  }
}

fn read_rows(text: Str) -> WordTable {
  var reader = csv.named_reader(text, ',')
  meaning_languages = read_header(reader.names)
  var dictionaries = Map<Text, Dictionary>(), entries = Map<(Text, Text), Entry>()

  // Rows with the same headword are one word, so it may have several meanings. This has just those
  // that do, by their language, word and column.
  var senses_so_far = Map<(Text, Text, Size), Senses>()
  while reader.next() {
    [tag, headword, forms, ..] = reader.row else panic("a row has as many cells as the header")
    language = Language.of(tag)
      else fail BadTable { line: reader.line, reason: "the language isn't a lower-case tag" }
    word = folding.fold(language, headword)
    if word.is_empty() {
      fail BadTable { line: reader.line, reason: "the word is missing" }
    }

    folded_forms = forms.split('|').map(form => folding.fold(language, form))
    edit dictionary = dictionaries.get_or_insert(language, Dictionary())
    dictionary.add(word, folded_forms.filter(form => not form.is_empty()))

    edit entry = entries.get_or_insert((language, word), Entry { headword: unicode.trim(headword) })
    for at, name in meaning_languages {
      meaning = unicode.trim(reader.row[3 + at])
      if meaning.is_empty() { continue }
      edit joined = entry.meanings.get_or_insert(name, meaning)
      if joined == meaning { continue }
      edit known = senses_so_far.get_or_insert_by((language, word, at), () => Senses(joined))
      if known.add(meaning) { joined.add("{senses.separator}{meaning}") }
    }
  }

  WordTable(dictionaries, entries, meaning_languages)
}

// Returns the languages of the columns of meanings.
fn read_header(names: [Text]) -> List<Language> fails BadTable {
  if names.first_items(3) != ["language", "word", "forms"] {
    fail BadTable { line: 1, reason: "the columns have to begin with language, word and forms" }
  }

  names[3..].map(name => Language.of(name) else fail BadTable {
    line: 1,
    reason: "each column of meanings has to be named by a lower-case tag",
  })
}
