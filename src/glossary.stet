// Explains a version's unfamiliar words to a learner.
import ./language { are_related, Language }
import ./notice { IndexedVersion }
import ./word_table { Entry, WordTable }

const max_glossary_size = 10

// One line of a glossary.
pub data Gloss { word: Text, meaning: Text? }

// Keeps the words in order, except that those without a meaning, such as names, go last. So they're
// the first to be left out.
pub fn explain(
  words: [Text],
  indexed: IndexedVersion,
  preferred: [Language],
  table: WordTable,
) -> List<Gloss> {
  if words.is_empty() { return [] }
  readable = readable_languages(preferred, table)
  var glosses = words.map(word => {
    entry = table.entry(indexed.version.language, word)
    Gloss { word: indexed.show(word, entry), meaning: best_meaning(entry, readable) }
  })

  glosses.sort_by(gloss => gloss.meaning is none)
  copy glosses.first_items(max_glossary_size)
}

// Returns the languages to look for a meaning in, best first. After the preferred ones come the
// table's other varieties of each, from left to right.
fn readable_languages(preferred: [Language], table: WordTable) -> List<Language> {
  varieties = preferred.flat_map(tag => table.meaning_languages.filter(it => are_related(tag, it)))
  Set.of(preferred + varieties).keys()
}

fn best_meaning(entry: read Entry?, readable: [Language]) -> Text? {
  listed = try entry
  for tag in readable {
    if listed.meanings.get(tag) is some(meaning) { return meaning }
  }

  none
}
