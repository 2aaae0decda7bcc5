import ./counting
import ./language { Language, Level }
import ./notice { as_published, Version }
import ./passage { Passage }
import ./profile { Preferences }
import ./table_csv

fn indexed_by(table: WordTable, versions: [Version], names: [Text] = []) -> List<IndexedVersion> {
  versions.map(it => IndexedVersion {
    version: it,
    words: counting.words_in(Passage(it.language, it.text, table), names, table),
  })
}

fn learner_of(table: WordTable, limit: Size, german: List<Text>) -> Profile {
  words = Map.of_pairs<Language, List<Text>>([("de", german)])
  Profile(
    Preferences { practice: ["de"], preferred: ["fr", "en"], max_unfamiliar: limit, words },
    table,
  )
}

test "a glossary has ten words at most, and prefers those with a meaning" {
  table = table_csv.parse("language,word,forms,en\nde,Haus,Häuser,house\nde,rot,rote,red\n")
  version = Version { language: "de", level: :a1, text: "a b c d e f g h i j k rote Häuser, Haus" }
  delivery =
    prepare(indexed_by(table, [version]), as_published, false, learner_of(table, 99, ["b"]), table)
  expect delivery.unfamiliar == 12
  expect delivery.glossary.map(gloss => gloss.word).join(" ") == "rot Haus a c d e f g h i"
}

test "between varieties, the leftmost column with a meaning wins, whichever row it's in" {
  table = table_csv.parse("""
    language,word,forms,en-us,en,en-gb
    de,Lift,,,lift or elevator,
    de,Lift,Lifte,elevator,,
    de,Keks,,cookie,,biscuit
    de,Tag,,,day,
    """)
  version = Version { language: "de", level: :a1, text: "Bo: Lift, Keks, Tag" }
  learner = Profile { ..learner_of(table, 9, []), preferred: ["en-gb"] }
  glossary = prepare(indexed_by(table, [version]), as_published, false, learner, table).glossary
  expect glossary.map(gloss => gloss.meaning else gloss.word)
    == ["elevator", "biscuit", "day", "bo"]
}

// ## A model, written from SPEC.md and NOTES.md
//
// The table is generated too. With so few forms, one often belongs to two words, or to different
// words in two languages.

table Form | text: Str {
  red      | "red"
  tape     | "tape"
  saw      | "saw"
  see      | "see"
  red_tape | "red tape"
}

table Tag | text: Str | family: Str {
  de      | "de"      | "German"
  de_at   | "de-at"   | "German"
  es      | "es"      | "Spanish"
  en      | "en"      | "English"
  en_gb   | "en-gb"   | "English"
  fr      | "fr"      | "French"
}

// The columns of meanings. A preferred language may have several other varieties among them.
table Column | text: Str | family: Str {
  en         | "en"      | "English"
  en_gb      | "en-gb"   | "English"
  en_us      | "en-us"   | "English"
  fr         | "fr"      | "French"
  fr_ca      | "fr-ca"   | "French"
  fr_ch      | "fr-ch"   | "French"
}

// What a language is to the learner. One that's `listed` has a word list and no other use.
type Use = practice | preferred | preferred_and_listed | listed | unknown

type Forms = List<Form> where it.size <= 3

// `has_meaning` is in the order of `Column.all`.
data Row { word: Form, forms: Forms, has_meaning: [Bool; 6] }
type Rows = List<Row> where it.size <= 4

// One language's rows of the table, and the learner's list if `use` gives them one.
data Tongue { rows: Rows, use: Use, list: Forms }

data Sample { tag: Tag, level: Level, text: Forms } where text.size >= 1
type Samples = List<Sample> where 1 <= it.size <= 6

type Limit = Int where 0 <= it <= 3
type Columns = List<Column> where it.size <= 6

data World {
  tongues: [Tongue; 6],
  first_columns: Columns,
  prefers_last: Bool,
  limit: Limit,
  names: Forms,
}

fn Tongue.has_list(self) -> Bool { @use is :practice | :preferred_and_listed | :listed }

fn Tongue.owners(self, form: Form) -> List<Form> {
  Set.of(@rows.filter(row => row.word == form or row.forms.has(form)).map(row => row.word)).keys()
}

// "red tape" is one form wherever those two are side by side, but only if the table lists it.
fn Tongue.words(self, text: [Form]) -> List<Form> {
  var forms = List<Form>()
  for part in text.flat_map(it => if it is :red_tape { [Form.red] + [Form.tape] } else { [it] }) {
    if part is :tape and forms.last() == Form.red and not @owners(:red_tape).is_empty() {
      forms[forms.size - 1] = :red_tape
    } else {
      forms.push(part)
    }
  }

  Set.of(forms.flat_map(it => if @owners(it).is_empty() { [it] } else { @owners(it) })).keys()
}

fn Tongue.has_word(self, word: Form) -> Bool { @rows.any(row => row.word == word) }

fn Tongue.knows(self, word: Form) -> Bool {
  @has_list() and @list.any(entry => entry == word or @owners(entry) == [word])
}

fn World.tongue(self, tag: Tag) -> read Tongue { @tongues[Int(tag)] }

fn World.preferred(self) -> List<Tag> {
  tags = Tag.all.filter(tag => @tongue(tag).use is :preferred | :preferred_and_listed)
  if @prefers_last { tags.reversed() } else { tags }
}

// The table's columns of meanings, from left to right.
fn World.columns(self) -> List<Column> { Set.of(@first_columns + copy Column.all[..]).keys() }

// A name's words are left out, unless the table has them.
fn World.words(self, sample: Sample) -> List<Form> {
  tongue = @tongue(sample.tag)
  tongue.words(sample.text).filter(word => {
    tongue.has_word(word) or not @names.any(name => tongue.words([name]).has(word))
  })
}

fn World.new_words(self, sample: Sample) -> List<Form> {
  @words(sample).filter(word => not @tongue(sample.tag).knows(word))
}

fn World.count(self, sample: Sample) -> Int { @new_words(sample).size }

fn World.expected(self, samples: [Sample], urgent: Bool) -> (Reason, Int) {
  if not urgent {
    for level in reverse Level.all {
      for count in reverse 0..=@limit {
        for at, it in samples {
          if @tongue(it.tag).use is :practice and it.level == level and @count(it) == count {
            return (:practice, at)
          }
        }
      }
    }
  }

  with_lists = Tag.all.filter(tag => @tongue(tag).has_list())
  best_first = @preferred().map(tag => copy [tag][..])
    + @preferred().map(tag => varieties_of([tag]))
    + [with_lists, varieties_of(with_lists), copy Tag.all[..]]
  for tags in best_first {
    // With five words at most, different shares are different percentages.
    best = range_of(samples.size).filter(at => tags.has(samples[at].tag)).min_by(at => {
      it = samples[at]
      (60 * @count(it) / @words(it).size, Int(it.level), at)
    })

    if best is some(at) {
      return (if urgent { :urgent } else { :fallback }, at)
    }
  }

  panic("there's a sample")
}

fn varieties_of(tags: [Tag]) -> List<Tag> {
  Tag.all.filter(tag => tags.any(other => other.family == tag.family))
}

fn range_of(size: Size) -> List<Int> { List.filled_by(size, at => at) }

fn World.glossary(self, sample: Sample) -> List<Gloss> {
  tongue = @tongue(sample.tag)
  if not tongue.has_list() { return [] }

  glosses = @new_words(sample).map(word => {
    rows = tongue.rows.filter(row => row.word == word)
    filled = @columns().filter(it => rows.any(row => row.has_meaning[Int(it)]))
    exact = @preferred().flat_map(tag => filled.filter(it => it.text == tag.text))
    varieties = @preferred().flat_map(tag => filled.filter(it => it.family == tag.family))
    readable = (exact + varieties).first()

    Gloss { word: word.text, meaning: readable.map(it => meaning(word, sample.tag, it)) }
  })

  glosses.filter(it => it.meaning is not none) + glosses.filter(it => it.meaning is none)
}

fn meaning(word: Form, from: Tag, to: Column) -> Text { "{from.text} {word.text} in {to.text}" }

// ## The same world, as the broker is given it

fn World.table(self) -> WordTable {
  var csv = "language,word,forms{@columns().map(it => ",{it.text}").join("")}\n"
  for tag in Tag.all {
    // A word list has to be for a language in the table.
    csv.add("{tag.text},filler,{",".repeat(@columns().size)}\n")
    for row in @tongue(tag).rows {
      forms = row.forms.map(form => form.text).join("|")
      cells = @columns().map(it => {
        if row.has_meaning[Int(it)] { ",{meaning(row.word, tag, it)}" } else { "," }
      })

      csv.add("{tag.text},{row.word.text},{forms}{cells.join("")}\n")
    }
  }

  table_csv.parse(csv)
}

fn World.preferences(self) -> Preferences {
  var words = Map<Language, List<Text>>()
  for tag in Tag.all.filter(tag => @tongue(tag).has_list()) {
    words[tag.text] = @tongue(tag).list.map(form => form.text.upper_ascii())
  }

  Preferences {
    practice: Tag.all.filter(tag => @tongue(tag).use is :practice).map(tag => tag.language()),
    // No version is in Swedish, and with it there's always a preferred language.
    preferred: ["sv"] + @preferred().map(tag => tag.language()),
    max_unfamiliar: @limit,
    words,
  }
}

fn Tag.language(self) -> Language { @text }

test "a delivery agrees with the model, from the text onward" (
  drawn: World,
  samples: Samples,
  urgent: Bool,
) {
  table = drawn.table()
  versions = samples.map(it => Version {
    language: it.tag.text,
    level: it.level,
    text: it.text.map(form => form.text).join(" ").upper_ascii() + "!",
  })

  world = World { ..drawn, names: each<Forms>([], drawn.names) }
  names = world.names.map(form => copy form.text)
  for at, it in versions {
    expect counting.words_in(Passage(it.language, it.text, table), names, table)
      == world.words(samples[at]).map(word => copy word.text)
  }

  // Such a notice is refused.
  if samples.any(it => world.words(it).is_empty()) { return }

  delivery = prepare(
    indexed_by(table, versions, names),
    as_published,
    urgent,
    Profile(world.preferences(), table),
    table,
  )
  expect (delivery.reason, Int(delivery.index)) == world.expected(samples, urgent)

  sent = samples[delivery.index]
  expect delivery.unfamiliar
    == if world.tongue(sent.tag).has_list() { world.count(sent) } else { none }
  expect delivery.glossary == world.glossary(sent)
}

// Few whole worlds have a new word with several meanings to choose from, so here there always is
// one.
test "a word's meaning agrees with the model, for any columns and preferred languages" (
  world: World,
  first: [Bool; 6],
  second: [Bool; 6],
) {
  rows = [first, second].map(has_meaning => Row { word: :red, forms: [], has_meaning })
  var german = copy world
  german.tongues[Int(Tag.de)] = Tongue { rows, use: :practice, list: [] }

  table = german.table()
  version = Version { language: "de", level: :a1, text: "red" }
  delivery = prepare(
    indexed_by(table, [version]),
    as_published,
    false,
    Profile(german.preferences(), table),
    table,
  )
  expect delivery.glossary == german.glossary(Sample { tag: :de, level: :a1, text: [:red] })
}
