import ./language { Language, Level }
import ./notice { Version }
import ./profile { Preferences }

fn notice_of(table: WordTable, urgent: Bool, versions: [Version]) -> Notice {
  require versions.size >= 1

  indexed =
    versions.map(it => IndexedVersion { version: it, words: table.words_in(it.language, it.text) })
  Notice { author: "ada", key: "key", urgent, versions: indexed }
}

fn learner_of(table: WordTable, limit: Size, german: List<Text>) -> Profile {
  words = Map.of_pairs<Language, List<Text>>([("de", german)])
  Profile(
    Preferences { practice: ["de"], preferred: ["fr", "en"], max_unfamiliar: limit, words },
    table,
  )
}

test "a glossary has ten words at most, and prefers those with a meaning" {
  table = word_table.parse("language,word,forms,en\nde,Haus,Häuser,house\nde,rot,rote,red\n")
  version = Version { language: "de", level: :a1, text: "a b c d e f g h i j k rote Häuser, Haus" }
  delivery = prepare(notice_of(table, false, [version]), learner_of(table, 99, ["b"]), table)
  expect delivery.unfamiliar == 12
  expect delivery.glossary.map(gloss => gloss.word).join(" ") == "rot Haus a c d e f g h i"
}

// ## A model, written from the spec

table Form | word: Str {
  gehen    | "gehen"
  ging     | "gehen"
  geht     | "gehen"
  haus     | "haus"
  hauses   | "haus"
  rot      | "rot"
  berlin   | "berlin"
}

const small_table = "language,word,forms\nde,gehen,ging|geht\nde,Haus,Hauses\nde,rot,\n"

type Tag = de | en | fr
data Sample { tag: Tag, level: Level, first: Form, rest: List<Form> }

fn Sample.forms(self) -> List<Form> { [@first] + @rest.first_items(4) }

fn Sample.new_words(self, known: [Form]) -> Int {
  Set.of(@forms().map(form => copy form.word))
    .count(word => not known.any(form => form.word == word))
}

fn expected(samples: [Sample], urgent: Bool, known: [Form], limit: Int) -> (Reason, Int) {
  if not urgent {
    for level in reverse Level.all {
      for count in reverse 0..=limit {
        for at, it in samples {
          if it.tag is :de and it.level == level and it.new_words(known) == count {
            return (:practice, at)
          }
        }
      }
    }
  }

  reason: Reason = if urgent { :urgent } else { :fallback }
  for tag in [Tag.fr, Tag.en] {
    for level in Level.all {
      if samples.find_where(it => it.tag == tag and it.level == level) is some(at) {
        return (reason, at)
      }
    }
  }

  // Only German is left. With five words at most, different shares are different percentages.
  best = samples.find_min_by(it => (60 * it.new_words(known) / it.new_words([]), Int(it.level)))
  (reason, best else panic("there's a sample"))
}

test "a delivery agrees with the model, from the text onward" (
  first: Sample,
  rest: List<Sample>,
  urgent: Bool,
  listed: List<Form>,
  limit: u8,
) {
  table = word_table.parse(small_table)
  samples = [first] + rest.first_items(5)
  known = listed.first_items(3)
  versions = samples.map(it => Version {
    language: it.tag.name,
    level: it.level,
    text: it.forms().map(form => form.name).join(", ").upper_ascii(),
  })

  learner = learner_of(table, limit % 4, known.map(form => copy form.name))
  delivery = prepare(notice_of(table, urgent, versions), learner, table)
  expect (delivery.reason, Int(delivery.index)) == expected(samples, urgent, known, limit % 4)

  sent = samples[delivery.index]
  expect delivery.unfamiliar == if sent.tag is :de { sent.new_words(known) } else { none }

  glossed = Set.of(delivery.glossary.map(gloss => gloss.word.lower_ascii()))
  expect delivery.glossary.size == (delivery.unfamiliar else 0)
  for form in Form.all {
    is_new =
      sent.forms().any(it => it.word == form.word) and not known.any(it => it.word == form.word)
    expect glossed.has(form.word) == (sent.tag is :de and is_new)
  }
}
