// One language's words and their forms. A word is identified by its folded headword, and every
// form here is folded too.
import ./spelling

pub type Dictionary {
  // Most forms belong to one word, but "saw" is both a tool and a form of "see".
  words_by_form: Map<Text, List<Text>> = Map(),
  forms_by_word: Map<Text, List<Text>> = Map(),
  longest_form: Size = 0,
}

pub fn Dictionary.new() -> Dictionary { Dictionary {} }

// Adding a word again gives it more forms.
pub fn Dictionary.add(edit self, word: Text, forms: [Text]) {
  for form in [word] + forms {
    edit words = @words_by_form.get_or_insert(form, [])
    if words.has(word) { continue }
    words.push(word)
    @forms_by_word.get_or_insert(word, []).push(form)
    @longest_form = max(@longest_form, form.size)
  }
}

// Returns the different words of a folded text, in the order that they first appear.
pub fn Dictionary.words_in(self, folded: Str) -> List<Text> { @words_for(@forms_in(folded)) }

fn Dictionary.forms_in(self, folded: Str) -> List<Text> {
  spelling.split(folded, @longest_form, form => @words_by_form.has(form)).map(form => copy form)
}

// The words that a form may stand for. A form that isn't listed is a word of its own.
fn Dictionary.readings(self, form: Text) -> List<Text> { @words_by_form.get(form) else [form] }

fn Dictionary.words_for(self, forms: [Text]) -> List<Text> {
  // However an ambiguous form was meant, its word is counted.
  claim every form in forms {
    every word in @readings(form) { result.has(word) }
  }

  claim every word in result {
    any form in forms { @readings(form).has(word) }
  }

  // A word is counted once, however many of its forms appear.
  claim every word in result { result.count_of(word) == 1 }

  var words = Set<Text>()
  for form in forms { words.extend(@readings(form)) }
  words.keys()
}

// Returns whether a learner's list shows that they know a word. It has to have the headword, or a
// form that can't be any other word's.
pub fn Dictionary.is_known(self, word: Text, list: Set<Text>) -> Bool {
  if list.has(word) { return true }
  forms = @forms_by_word.get(word) else return false
  forms.any(form => list.has(form) and @readings(form).size == 1)
}

// Returns whether an entry in a learner's list could make any word known.
pub fn Dictionary.can_credit(self, entry: Text) -> Bool {
  @forms_by_word.has(entry) or (@forms_in(entry) == [entry] and @readings(entry).size == 1)
}
