// What a learner subscribes with.
import ./folding
import ./language { Language }
import ./refusal { Refusal }
import ./spelling
import ./word_table { WordTable }

const max_languages = 32

// The most entries that a reply lists as ignored.
const max_ignored_shown = 100

pub type Languages = List<Language> where it.size <= max_languages

// A profile as the learner wrote it.
pub data Preferences {
  practice: Languages,
  preferred: Languages,  // The languages that they can read, with the best first.
  max_unfamiliar: Size,
  words: Map<Language, List<Text>> = Map(),
}

pub data Profile {
  practice: Languages,
  preferred: Languages,
  max_unfamiliar: Size,
  // These are folded but otherwise as listed, so they keep their meaning if the table changes.
  word_lists: Map<Language, Set<Text>>,
}

pub fn Profile.new(wanted: Preferences, table: WordTable) -> Profile fails Refusal {
  claim succeeds
    == (wanted.preferred.size >= 1
      and (every tag in wanted.practice { wanted.words.has(tag) and not wanted.preferred.has(tag) })
      and every tag, _ in wanted.words { table.covers(tag) })

  claim if succeeds {
    result.practice == wanted.practice
      and result.preferred == wanted.preferred
      and result.max_unfamiliar == wanted.max_unfamiliar
  }

  // A word list has each entry that the learner gave for its language, and no other.
  claim if succeeds {
    every tag: Language { result.word_lists.has(tag) == wanted.words.has(tag) }
  }

  claim if succeeds {
    every tag, entries in wanted.words {
      result.word_lists[tag] == Set.of(entries.map(entry => folding.fold(tag, entry)))
    }
  }

  if wanted.preferred.is_empty() { fail Refusal.no_preferred_language }

  // Otherwise a fallback or an urgent notice could come in the language that they're learning,
  // although it was available in one that they read well.
  if wanted.practice.any(tag => wanted.preferred.has(tag)) { fail Refusal.practice_is_preferred }
  if not wanted.practice.all(tag => wanted.words.has(tag)) { fail Refusal.no_word_list }

  var word_lists = Map<Language, Set<Text>>()
  for tag, entries in wanted.words {
    if not table.covers(tag) { fail Refusal.unknown_language }
    word_lists[tag] = Set.of(entries.map(entry => folding.fold(tag, entry)))
  }

  Profile {
    practice: wanted.practice,
    preferred: wanted.preferred,
    max_unfamiliar: wanted.max_unfamiliar,
    word_lists,
  }
}

// Returns the first few entries that make no word known, so that the learner can mend them. Each is
// spelled as it first appears in `wanted`, which this profile was made from.
pub fn Profile.ignored_entries(self, wanted: Preferences, table: WordTable) -> List<Text> {
  var ignored = List<Text>()
  for tag, list in @word_lists {
    var unshown = list.filter(entry => not table.dictionary(tag).can_credit(entry))
    for entry in wanted.words[tag] {
      if unshown.is_empty() { break }
      if unshown.swap_remove(folding.fold(tag, entry)) { ignored.push(spelling.spell(tag, entry)) }
      if ignored.size == max_ignored_shown { return ignored }
    }
  }

  ignored
}
