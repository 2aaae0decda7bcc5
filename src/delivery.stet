// Measures a notice against one learner, and records what they get.
import ./choice { Measure, Reason }
import ./notice { IndexedVersion, Notice }
import ./profile { Profile }
import ./word_table { Gloss, WordTable }

const max_glossary_size = 10

pub data Delivery {
  index: Size,  // The version's position in its notice.
  reason: Reason,
  // This is none if the learner has no word list for the language, as is usual for their own.
  unfamiliar: Size?,
  glossary: List<Gloss>,
}

pub fn prepare(item: Notice, learner: Profile, table: WordTable) -> Delivery {
  claim result.index < item.versions.size
  claim (result.reason is :urgent) == item.urgent

  // **The limit**, in terms of the version's own words.
  claim if result.reason is :practice {
    unfamiliar_count(item.versions[result.index], learner, table) <= learner.max_unfamiliar
  }

  // No version is passed over because it was measured wrongly.
  claim every other in item.versions {
    if not item.urgent
        and learner.practice.has(other.version.language)
        and unfamiliar_count(other, learner, table) <= learner.max_unfamiliar {
      result.reason is :practice
        and Int(other.version.level) <= Int(item.versions[result.index].version.level)
    }
  }

  measures = item.versions.map(version => measure(version, learner, table))
  picked = choice.choose(measures, item.urgent, learner)
  sent = measures[picked.index]
  Delivery {
    index: picked.index,
    reason: picked.reason,
    unfamiliar: if learner.word_lists.has(sent.language) { sent.unfamiliar } else { none },
    glossary: glossary(item.versions[picked.index], learner, table),
  }
}

fn measure(indexed: IndexedVersion, learner: Profile, table: WordTable) -> Measure {
  language = indexed.version.language
  dictionary = table.dictionary(language)
  unfamiliar = match learner.word_lists.get(language) {
    some(list) => indexed.words.count(word => not dictionary.is_known(word, list))
    none => indexed.words.size
  }

  Measure { language, level: indexed.version.level, words: indexed.words.size, unfamiliar }
}

// Lists the unfamiliar words in the order that they appear. Those without a meaning, such as names,
// go last, so that they're the first to be left out.
fn glossary(indexed: IndexedVersion, learner: Profile, table: WordTable) -> List<Gloss> {
  language = indexed.version.language
  list = learner.word_lists.get(language) else return []
  var glosses = indexed.words
    .filter(word => not table.dictionary(language).is_known(word, list))
    .map(word => table.gloss(language, word, learner.preferred))
  glosses.sort_by(gloss => gloss.meaning is none)
  copy glosses.first_items(max_glossary_size)
}

spec fn unfamiliar_count(indexed: IndexedVersion, learner: Profile, table: WordTable) -> Int {
  language = indexed.version.language
  list = learner.word_lists.get(language) else return indexed.words.size
  indexed.words.count(word => not table.dictionary(language).is_known(word, list))
}
