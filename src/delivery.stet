// Measures a notice against one learner, and records what they get.
import ./choice { Measure, Reason }
import ./glossary { Gloss }
import ./notice { IndexedVersion }
import ./profile { Profile }
import ./word_table { WordTable }

pub data Delivery {
  index: Size,  // The version's position in its notice.
  reason: Reason,
  // This is none if the learner has no word list for the language, as is usual for their own.
  unfamiliar: Size?,
  glossary: List<Gloss>,
  revision: Size = 0,  // How many times the notice had been corrected when this was chosen.
}

// Chooses among the versions that a notice has in one revision.
pub fn prepare(
  versions: [IndexedVersion],
  revision: Size,
  is_urgent: Bool,
  learner: Profile,
  table: WordTable,
) -> Delivery {
  require versions.size >= 1

  claim result.index < versions.size
  claim result.revision == revision
  claim (result.reason is :urgent) == is_urgent
  claim is_right(result, versions, is_urgent, learner, table)
  claim result.fits(versions, is_urgent, learner)

  // **The harm:** someone who can read one of the versions never gets an alarm that they can't.
  claim if is_urgent and any it in versions { learner.preferred.has(it.version.language) } {
    learner.preferred.has(versions[result.index].version.language)
  }

  // **The harm:** someone who has listed no words is never sent more words than their limit.
  claim if result.reason is :practice and every _, list in learner.word_lists { list.is_empty() } {
    versions[result.index].words.size <= learner.max_unfamiliar
  }

  measures = versions.map(version => measure(version, learner, table))
  picked = choice.choose(measures, is_urgent, learner)
  sent = measures[picked.index]
  to_explain = new_words(versions[picked.index], learner, table) else []
  Delivery {
    index: picked.index,
    reason: picked.reason,
    unfamiliar: if learner.word_lists.has(sent.language) { sent.unfamiliar } else { none },
    glossary: glossary.explain(to_explain, versions[picked.index], learner.preferred, table),
    revision,
  }
}

// Tests as much of a choice as can be tested without the word table, so it takes the count of
// unfamiliar words on trust.
pub fn Delivery.fits(self, versions: [IndexedVersion], is_urgent: Bool, learner: Profile) -> Bool {
  picked = versions.get(@index) else return false
  language = picked.version.language
  if (@reason is :urgent) != is_urgent { return false }
  if @reason is :practice {
    count = @unfamiliar else picked.words.size
    return learner.practice.has(language) and count <= learner.max_unfamiliar
  }

  better = learner.preferred[..learner.preferred.find(language) else learner.preferred.size]
  not versions.any(other => better.has(other.version.language))
}

fn measure(indexed: IndexedVersion, learner: Profile, table: WordTable) -> Measure {
  claim result.language == indexed.version.language and result.level == indexed.version.level
  claim result.words == indexed.words.size
  claim result.unfamiliar == unfamiliar_count(indexed, learner, table)

  language = indexed.version.language
  dictionary = table.dictionary(language)
  unfamiliar = match learner.word_lists.get(language) {
    some(list) => indexed.words.count(word => not dictionary.is_known(word, list))
    none => indexed.words.size
  }

  Measure { language, level: indexed.version.level, words: indexed.words.size, unfamiliar }
}

// Returns the unfamiliar words in the order that they appear, or none without a word list.
pub fn new_words(indexed: IndexedVersion, learner: Profile, table: WordTable) -> List<Text>? {
  claim match result {
    some(words) => learner.word_lists.has(indexed.version.language)
      and words.size == unfamiliar_count(indexed, learner, table)
    none => not learner.word_lists.has(indexed.version.language)
  }

  language = indexed.version.language
  list = try learner.word_lists.get(language)
  indexed.words.filter(word => not table.dictionary(language).is_known(word, list))
}

// ## The claims' terms, which are about a notice's own versions and their words

// Whether this is what the learner should get.
pub spec fn is_right(
  sent: Delivery,
  versions: [IndexedVersion],
  is_urgent: Bool,
  learner: Profile,
  table: WordTable,
) -> Bool {
  picked = versions.get(sent.index) else return false
  has_list = learner.word_lists.has(picked.version.language)
  is_counted = match sent.unfamiliar {
    some(count) => has_list and count == unfamiliar_count(picked, learner, table)
    none => not has_list
  }

  is_counted and match sent.reason {
    :practice => not is_urgent and is_hardest_that_suits(picked, versions, learner, table)
    :urgent => is_urgent and is_clearest(picked, versions, learner, table)
    :fallback => not is_urgent
      and is_clearest(picked, versions, learner, table)
      and every other in versions { not suits(other, learner, table) }
  }
}

spec fn suits(indexed: IndexedVersion, learner: Profile, table: WordTable) -> Bool {
  learner.practice.has(indexed.version.language)
    and unfamiliar_count(indexed, learner, table) <= learner.max_unfamiliar
}

spec fn is_hardest_that_suits(
  picked: IndexedVersion,
  versions: [IndexedVersion],
  learner: Profile,
  table: WordTable,
) -> Bool {
  suits(picked, learner, table) and every other in versions {
    if suits(other, learner, table) {
      Int(other.version.level) < Int(picked.version.level)
        or (other.version.level == picked.version.level
          and unfamiliar_count(other, learner, table) <= unfamiliar_count(picked, learner, table))
    }
  }
}

// No version is in a better language, or is an easier one in a language that's as good.
spec fn is_clearest(
  picked: IndexedVersion,
  versions: [IndexedVersion],
  learner: Profile,
  table: WordTable,
) -> Bool {
  share = percent_unfamiliar(picked, learner, table)
  every other in versions {
    not choice.is_better(other.version.language, picked.version.language, learner)
      and if not choice.is_better(picked.version.language, other.version.language, learner) {
        share < percent_unfamiliar(other, learner, table)
          or (share == percent_unfamiliar(other, learner, table)
            and Int(picked.version.level) <= Int(other.version.level))
      }
  }
}

spec fn percent_unfamiliar(indexed: IndexedVersion, learner: Profile, table: WordTable) -> Int {
  (100 * unfamiliar_count(indexed, learner, table)).ceil_div(indexed.words.size)
}

pub spec fn unfamiliar_count(indexed: IndexedVersion, learner: Profile, table: WordTable) -> Int {
  language = indexed.version.language
  list = learner.word_lists.get(language) else return indexed.words.size
  indexed.words.count(word => not table.dictionary(language).is_shown_by(word, list))
}
