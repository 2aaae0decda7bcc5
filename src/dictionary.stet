// One language's words and their forms. A word is identified by its folded headword, and every
// form here is folded too.
import ./splitting { Form }

pub type Dictionary {
  // Most forms belong to one word, but "saw" is both a tool and a form of "see".
  words_by_form: Map<Text, List<Text>> = Map(),
  forms_by_word: Map<Text, List<Text>> = Map(),
  longest_form: Size = 0,
}
  // The two maps hold the same pairs, so a text and a word list are read by one table.
  claim every form, words in @words_by_form {
    every word in words { @forms_by_word.get(word) is some(forms) and forms.has(form) }
  }

  claim every word, forms in @forms_by_word {
    every form in forms { @words_by_form.get(form) is some(words) and words.has(word) }
  }

  claim every _, words in @words_by_form {
    words.size >= 1 and every i in 1..words.size { not words[..i].has(words[i]) }
  }

pub fn Dictionary.new() -> Dictionary {
  claim every form: Text {
    every word: Text { not result.is_form_of(form, word) }
  }

  Dictionary {}
}

// Adding a word again gives it more forms.
pub fn Dictionary.add(edit self, word: Text, forms: [Text]) {
  claim every form: Text {
    every other: Text {
      @is_form_of(form, other)
        == ((old self).is_form_of(form, other)
          or (other == word and (form == word or forms.has(form))))
    }
  }

  all_forms = [word] + forms
  for at, form in all_forms {
    invariant every listed: Text {
      every other: Text {
        @is_form_of(listed, other)
          == ((old self).is_form_of(listed, other)
            or (other == word and all_forms[..at].has(listed)))
      }
    }

    if @has_pair(form, word) { continue }
    @words_by_form.get_or_insert(form, []).push(word)
    @forms_by_word.get_or_insert(word, []).push(form)
    @longest_form = max(@longest_form, form.size)
  }
}

// This searches the shorter list, since every word may share a form, or one word have them all.
fn Dictionary.has_pair(self, form: Text, word: Text) -> Bool {
  claim result == @is_form_of(form, word)

  words = @words_by_form.get(form) else return false
  forms = @forms_by_word.get(word) else return false
  if words.size <= forms.size { words.has(word) } else { forms.has(form) }
}

pub fn Dictionary.is_listed(self, form: Text) -> Bool {
  claim result == any word: Text { @is_form_of(form, word) }

  @words_by_form.has(form)
}

pub fn Dictionary.forms_in(self, folded: Str) -> List<Form> {
  splitting.split(folded, @longest_form, form => @words_by_form.has(form))
}

// The words that a form may stand for. A form that isn't listed is a word of its own.
pub fn Dictionary.readings(self, form: Text) -> List<Text> {
  claim every word: Text { result.has(word) == @may_stand_for(form, word) }

  @words_by_form.get(form) else [form]
}

// Returns whether a learner's list shows that they know a word. It has to have the headword, or a
// form that can't be any other word's.
pub fn Dictionary.is_known(self, word: Text, list: Set<Text>) -> Bool {
  claim result == @is_shown_by(word, list)

  // **The harm:** nobody is taken to know a word that they've listed in no form at all.
  claim if result {
    any entry in list { entry == word or @is_form_of(entry, word) }
  }

  if list.has(word) { return true }
  forms = @forms_by_word.get(word) else return false
  forms.any(form => list.has(form) and @words_by_form[form].size == 1)
}

// Returns whether an entry in a learner's list could make any word known.
pub fn Dictionary.can_credit(self, entry: Text) -> Bool {
  // A learner is never told that an entry is ignored, if it makes a word of the table known.
  claim every word: Text {
    if @is_form_of(entry, entry) or @belongs_only_to(entry, word) { result }
  }

  if @forms_by_word.has(entry) { return true }
  words = @words_by_form.get(entry)
    else return splitting.is_one_form(entry, @longest_form, form => @words_by_form.has(form))
  words.size == 1
}

// ## The claims' terms, which share no code with the functions above

// Whether the table lists `form` for `word`. A headword is one of its own forms.
pub spec fn Dictionary.is_form_of(self, form: Text, word: Text) -> Bool {
  @words_by_form.get(form) is some(words) and words.has(word)
}

pub spec fn Dictionary.may_stand_for(self, form: Text, word: Text) -> Bool {
  @is_form_of(form, word) or (form == word and not @words_by_form.has(form))
}

spec fn Dictionary.belongs_only_to(self, form: Text, word: Text) -> Bool {
  @is_form_of(form, word) and every other: Text {
    if @is_form_of(form, other) { other == word }
  }
}

// Whether a list has the word itself, or a form that belongs to it and to no other word.
pub spec fn Dictionary.is_shown_by(self, word: Text, list: Set<Text>) -> Bool {
  list.has(word) or any entry in list { @belongs_only_to(entry, word) }
}
