// Shows an author what an imagined learner would get of a draft. Nothing here can reach the saved
// state, or any other port.
import ./choice { Reason }
import ./delivery
import ./glossary { Gloss }
import ./notice { as_published, Draft, IndexedVersion, Names, Notice, NoticeKey, Versions }
import ./people { Author }
import ./profile { Preferences, Profile }
import ./refusal { Refusal }
import ./word_table { WordTable }

// The most words in each of a version's lists.
const max_words_shown = 100

// A draft without a key, and the learner to try it on.
pub data Trial { urgent: Bool, versions: Versions, names: Names = [], learner: Preferences }

pub data VersionReport {
  unfamiliar: Size?,
  new_words: List<Text>,
  unlisted: List<Text>,  // These count and aren't in the table, so they may be missed names.
}

pub data Preview {
  chosen: Int,  // The version's position, from 1.
  reason: Reason,
  glossary: List<Gloss>,
  versions: List<VersionReport>,
}

pub fn Preview.new(_author: Author, trial: Trial, table: WordTable) -> Preview fails Refusal
    uses nothing {
  versions = notice.index(trial.versions, trial.names, table)
  learner = Profile(trial.learner, table)
  sent = delivery.prepare(versions, as_published, trial.urgent, learner, table)
  Preview {
    chosen: sent.index + 1,
    reason: sent.reason,
    glossary: sent.glossary,
    versions: versions.map(indexed => report(indexed, learner, table)),
  }
}

fn report(indexed: IndexedVersion, learner: Profile, table: WordTable) -> VersionReport {
  language = indexed.version.language
  new_words = delivery.new_words(indexed, learner, table)
  unlisted = indexed.words.filter(word => not table.dictionary(language).is_listed(word))
  VersionReport {
    unfamiliar: new_words?.size,
    new_words: shown(new_words else [], indexed, table),
    unlisted: shown(unlisted, indexed, table),
  }
}

// Returns the first few words, as a glossary spells them.
fn shown(words: [Text], indexed: IndexedVersion, table: WordTable) -> List<Text> {
  language = indexed.version.language
  words.first_items(max_words_shown).map(word => indexed.show(word, table.entry(language, word)))
}

// A preview shows what the broker would save for that learner, if the draft were published under
// any key. It's refused just when the draft would be, or else the learner, and for the same reason.
// Nothing calls this.
pub fn agrees_with_publishing(
  author: Author,
  key: NoticeKey,
  trial: Trial,
  table: WordTable,
) -> ProofOnly<Bool> fails nothing {
  claim result

  draft = Draft { key, urgent: trial.urgent, versions: trial.versions, names: trial.names }
  item = Notice(author, draft, table) catch refusal {
    return proof_only(refusal_of(author, trial, table) == refusal)
  }

  learner = Profile(trial.learner, table) catch refusal {
    return proof_only(refusal_of(author, trial, table) == refusal)
  }

  shown = Preview(author, trial, table) catch _ { return proof_only(false) }
  sent = delivery.prepare(item.versions, as_published, item.urgent, learner, table)
  proof_only(
    (shown.chosen - 1, shown.reason, shown.glossary) == (sent.index, sent.reason, sent.glossary)
      and shown.versions.size == item.versions.size
      and every at in 0..item.versions.size {
        has_right_count(shown.versions[at], item.versions[at], learner, table)
      }
  )
}

spec fn has_right_count(
  shown: VersionReport,
  indexed: IndexedVersion,
  learner: Profile,
  table: WordTable,
) -> Bool {
  has_list = learner.word_lists.has(indexed.version.language)
  match shown.unfamiliar {
    some(count) => has_list and count == delivery.unfamiliar_count(indexed, learner, table)
    none => not has_list
  }
}

fn refusal_of(author: Author, trial: Trial, table: WordTable) -> Refusal? {
  _ = Preview(author, trial, table) catch refusal { return refusal }
  none
}
