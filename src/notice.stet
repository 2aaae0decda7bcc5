// Notices, as authors write them and as the broker keeps them.
import ./counting
import ./language { Language, Level }
import ./names { Cover }
import ./passage { Passage }
import ./people { Author }
import ./refusal { Refusal }
import ./spelling { Spelling }
import ./word_table { Entry, WordTable }

const max_versions = 32
const max_text_size = 16 << 10
const max_key_size = 128
const max_names = 100
const max_name_size = 128

pub type NoticeText = Text where 1 <= it.size <= max_text_size

// An author's own name for a notice, which makes it safe to publish again after a lost reply.
pub type NoticeKey = Text where 1 <= it.size <= max_key_size

pub data Version { language: Language, level: Level, text: NoticeText }

pub type Versions = List<Version> where 1 <= it.size <= max_versions

// People, rooms and the like, which the author says aren't vocabulary.
pub type Name = Text where 1 <= it.size <= max_name_size
pub type Names = List<Name> where it.size <= max_names

// `urgent` has no default, so that an alarm can't go out as practice by omission.
pub data Draft { key: NoticeKey, urgent: Bool, versions: Versions, names: Names = [] }

// New versions and names for the notice that its author published under this key.
pub data Correction { key: NoticeKey, versions: Versions, names: Names = [] }

// A version, with the different words that count in it. They're found once, as it's saved.
pub data IndexedVersion { version: Version, words: List<Text>, spellings: List<Spelling> = [] }
  where words.size >= 1

// A notice as it was first published.
pub data Notice {
  author: Text,
  key: NoticeKey,
  urgent: Bool,
  versions: List<IndexedVersion>,
  names: Names = [],
} where versions.size >= 1

// Each notice's revisions are numbered from 1, and this stands for the notice as it was published.
pub const as_published = 0

// A notice's versions and names after one of its corrections.
pub data Revision { versions: List<IndexedVersion>, names: Names } where versions.size >= 1

pub fn Notice.new(author: Author, draft: Draft, table: WordTable) -> Notice fails Refusal {
  claim fails == any it in draft.versions { it.has_no_words(draft.names, table) }
  claim if succeeds {
    result.author == author.name
      and result.key == draft.key
      and result.urgent == draft.urgent
      and result.names == draft.names
      and result.versions.map(it => it.version) == draft.versions
  }

  claim if succeeds {
    identical(result.versions, index(draft.versions, draft.names, table))
  }

  versions = index(draft.versions, draft.names, table)
  Notice { author: author.name, key: draft.key, urgent: draft.urgent, versions, names: draft.names }
}

pub fn index(versions: Versions, names: Names, table: WordTable) -> List<IndexedVersion>
    fails Refusal {
  claim fails == any it in versions { it.has_no_words(names, table) }
  claim if succeeds { result.map(it => it.version) == versions }

  // Each version has the words of its own text, by its own language's table.
  claim if succeeds {
    every it in result {
      passage = Passage(it.version.language, it.version.text, table)
      cover = Cover(passage, names, table)
      counting.are_words_for(it.words, passage.forms, cover, table.dictionary(it.version.language))
    }
  }

  // **The harm:** whatever the author calls a name, no word of the table goes missing.
  claim if succeeds {
    every it in result {
      every form in Passage(it.version.language, it.version.text, table).forms {
        every word: Text {
          if table.dictionary(it.version.language).is_form_of(form.text, word) {
            it.words.has(word)
          }
        }
      }
    }
  }

  versions.map(version => {
    passage = Passage(version.language, version.text, table)
    words = counting.words_in(passage, names, table)

    // A version with no words would suit every learner, and tell them nothing.
    if words.is_empty() { fail Refusal.no_words }
    IndexedVersion { version, words, spellings: spelling.of_words(words, passage, table) }
  })
}

pub spec fn Version.has_no_words(self, names: [Text], table: WordTable) -> Bool {
  counting.words_in(Passage(@language, @text, table), names, table).is_empty()
}

// Spells one of its words for a reader, as the word's entry in the table does if it has one.
pub fn IndexedVersion.show(self, word: Text, entry: read Entry?) -> Text {
  entry?.headword else spelling.show(word, @spellings)
}

// A request is a retry if it equals the one that was saved, as these two give it back. Neither has
// the words that were found, which depend on the table that was in use.
pub fn Notice.as_request(self) -> Draft {
  Draft { key: @key, urgent: @urgent, versions: as_written(@versions), names: @names }
}

pub fn Revision.as_request(self, key: NoticeKey) -> Correction {
  Correction { key, versions: as_written(@versions), names: @names }
}

fn as_written(versions: [IndexedVersion]) -> Versions { versions.map(it => it.version) }
