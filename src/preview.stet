// Shows an author what an imagined learner would get of a draft. Nothing here can reach the saved
// state, or any other port.
import ./choice { Reason }
import ./delivery
import ./language { Language }
import ./notice { IndexedVersion, Names, Versions }
import ./people { Author }
import ./profile { Preferences, Profile }
import ./refusal { Refusal }
import ./word_table { Gloss, WordTable }

// The most words in each of a version's lists.
const max_words_shown = 100

// A draft without a key, and the learner to try it on.
pub data Trial { urgent: Bool, versions: Versions, names: Names = [], learner: Preferences }

pub data VersionReport {
  unfamiliar: Size?,
  new_words: List<Text>,
  unlisted: List<Text>,  // These count and aren't in the table, so they may be missed names.
}

pub data Preview {
  chosen: Int,  // The version's position, from 1.
  reason: Reason,
  glossary: List<Gloss>,
  versions: List<VersionReport>,
}

pub fn Preview.new(_author: Author, trial: Trial, table: WordTable) -> Preview fails Refusal
    uses nothing {
  versions = notice.index(trial.versions, trial.names, table)
  learner = Profile(trial.learner, table)
  sent = delivery.prepare(versions, trial.urgent, learner, table)
  Preview {
    chosen: sent.index + 1,
    reason: sent.reason,
    glossary: sent.glossary,
    versions: versions.map(indexed => report(indexed, learner, table)),
  }
}

fn report(indexed: IndexedVersion, learner: Profile, table: WordTable) -> VersionReport {
  language = indexed.version.language
  new_words = delivery.new_words(indexed, learner, table)
  unlisted = indexed.words.filter(word => not table.dictionary(language).is_listed(word))
  VersionReport {
    unfamiliar: new_words?.size,
    new_words: shown(new_words else [], language, table),
    unlisted: shown(unlisted, language, table),
  }
}

// Returns the first few words, as a glossary spells them.
fn shown(words: [Text], language: Language, table: WordTable) -> List<Text> {
  words.first_items(max_words_shown).map(word => table.gloss(language, word, []).word)
}
