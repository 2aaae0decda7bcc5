// Notices, as authors write them and as the broker keeps them.
import ./language { Language, Level }
import ./people { Author }

const max_versions = 32
const max_text_size = 16 << 10
const max_key_size = 128

pub type NoticeText = Text where 1 <= it.size <= max_text_size

// An author's own name for a notice, which makes it safe to publish again after a lost reply.
pub type NoticeKey = Text where 1 <= it.size <= max_key_size

pub data Version { language: Language, level: Level, text: NoticeText }

pub type Versions = List<Version> where 1 <= it.size <= max_versions

// `urgent` has no default, so that an alarm can't go out as practice by omission.
pub data Draft { key: NoticeKey, urgent: Bool, versions: Versions }

pub data Notice { author: Text, key: NoticeKey, urgent: Bool, versions: Versions }

pub fn Notice.new(author: Author, draft: Draft) -> Notice {
  Notice { author: author.name, key: draft.key, urgent: draft.urgent, versions: draft.versions }
}

pub fn Notice.says_the_same_as(self, other: Notice) -> Bool {
  @urgent == other.urgent and @versions == other.versions
}
