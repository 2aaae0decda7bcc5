// Finds the words that count in a text, in three steps:
//
// 1. passage.stet cuts out the addresses, folds the rest and splits it into forms.
// 2. names.stet says which of those forms the notice's names leave out.
// 3. Each other form counts as every word that the dictionary says it may stand for.
import ./dictionary { Dictionary }
import ./names { Cover }
import ./passage { Passage }
import ./splitting { Form }
import ./word_table { WordTable }

// Returns the different words that count, in the order that they first appear.
pub fn words_in(passage: Passage, names: [Text], table: WordTable) -> List<Text> {
  words_for(passage.forms, Cover(passage, names, table), table.dictionary(passage.language))
}

fn words_for(forms: [Form], cover: Cover, dictionary: Dictionary) -> List<Text> {
  claim are_words_for(result, forms, cover, dictionary)

  var words = Set<Text>()
  for at, form in forms {
    invariant every word: Text {
      words.has(word) == any done in forms[..at] { counts_as(done, word, cover, dictionary) }
    }

    if not cover.leaves_out(form, dictionary) { words.extend(dictionary.readings(form.text)) }
  }

  words.keys()
}

// ## The claims' terms, which share no code with the functions above

spec fn counts_as(form: Form, word: Text, cover: Cover, dictionary: Dictionary) -> Bool {
  is_covered = cover.forms.has(form.text) or cover.letters.has(form.start)
  dictionary.is_form_of(form.text, word)
    or (dictionary.may_stand_for(form.text, word) and not is_covered)
}

// However an ambiguous form was meant, its word is counted. Nothing else is, and a word is counted
// once, however many of its forms appear.
pub spec fn are_words_for(
  words: [Text],
  forms: [Form],
  cover: Cover,
  dictionary: Dictionary,
) -> Bool {
  (every form in forms {
    every word: Text {
      if counts_as(form, word, cover, dictionary) { words.has(word) }
    }
  })
    and every word in words {
      words.count_of(word) == 1 and any form in forms { counts_as(form, word, cover, dictionary) }
    }
}
