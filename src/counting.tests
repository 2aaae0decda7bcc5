import ./dictionary { english }
import ./language { Language }
import ./table_csv { parse }

const header = "language,word,forms\n"

// ## From forms to words

fn Dictionary.words_in(self, folded: Str, named: [Text] = []) -> List<Text> {
  words_for(@forms_in(folded), Cover { forms: Set.of(named), letters: Set() }, self)
}

test "the forms of a word count once" {
  expect english().words_in("seeing, sees, see and seen and") == ["see", "and"]
  expect english().words_in("fire drill, fire") == ["fire drill", "fire"]
}

test "an ambiguous form counts as each word that it may be" {
  expect english().words_in("saw") == ["see", "saw"]
  expect english().words_in("left leaves") == ["leave", "leaf"]
}

test "a form in a name is left out only if it isn't listed" {
  expect english().words_in("anna saw annas leaf, anna", ["anna", "saw", "leaf", "bo"])
    == ["see", "saw", "annas", "leaf"]
}

// ## From the text as it's written

fn WordTable.words_in(self, language: Language, text: Str, names: [Text] = []) -> List<Text> {
  words_in(Passage(language, text, self), names, self)
}

test "a table groups forms within each language, whatever their case" {
  table = parse("\u{feff}{header}de,Gehen,geht | GING|\r\n\nen,gift,gifts\n")
  expect table.words_in("de", "Ging, geht! Gifts") == ["gehen", "gifts"]
  expect table.words_in("en", "Ging, geht! Gifts") == ["ging", "geht", "gift"]
  expect table.covers("de") and not table.covers("fr")
  expect table.words_in("fr", "Va, va!") == ["va"]
}

test "a name is split as the text is, in the text's own language" {
  table = parse("{header}de,Koch,Köche\nde,rotes Kreuz,\nfr,le,l'\nzh,小,\n")
  expect table.words_in("de", "Herr KOCH, Köche, herr", ["Herr Koch"]) == ["koch"]
  expect table.words_in("en", "Ask Herr Koch", ["Herr Koch"]) == ["ask"]
  expect table.words_in("de", "Rotes Kreuz, Kreuz", ["Rotes Kreuz"]) == ["rotes kreuz", "kreuz"]
  expect table.words_in("de", "Rotes Kreuz, Kreuz", ["Rotes", "Kreuz"]) == ["rotes kreuz"]
  expect table.words_in("fr", "Oréal, l'Oréal", ["L’Oréal"]) == ["le"]
  expect table.words_in("tr", "Işık geldi", ["IŞIK", "42", " "]) == ["geldi"]
  expect table.words_in("zh", "王小明来", ["王小明"]) == ["小", "来"]
}

test "a run of a name's letters may overlap itself, and anything else breaks it" {
  table = parse(header)
  expect table.words_in("ja", "もももも", ["もも"]) == []
  expect table.words_in("zh", "王 高明", ["王高明"]) == ["王", "高", "明"]
  expect table.words_in("zh", "王www.a.de高", ["王高"]) == ["王", "高"]
  expect table.words_in("th", "สม\u{200b}ชาย", ["สมชาย"]).size == 5
  expect table.words_in("ja", "田中 ケン 田 Bo", ["Bo田中ケン"]) == ["田"]
}

test "an address has no words, in a text or a name, and no phrase matches across one" {
  table = parse("{header}en,fire drill,\nzh,会议,\n")
  expect table.words_in("en", "Fire www.drill.com drill") == ["fire", "drill"]
  expect table.words_in("zh", "会it@firma.de议") == ["会", "议"]
  expect table.words_in("en", "Ask Anna", ["anna@firma.de"]) == ["ask", "anna"]
}

test "addresses are found before the text is folded" {
  table = parse(header)
  expect table.words_in("tr", "WWW.FIRMA.DE BILGI@FIRMA.DE IŞIK") == ["ışık"]
  expect table.words_in("tr", "www.firma.de/İyi") == ["iyi"]
  expect table.words_in("de", "www.firma.de\u{ad}zu") == ["zu"]
}

// ## Names in scripts where each unlisted letter is a word

// A `mark` joins the letter before it to make a different one.
table Script | first: Str | second: Str | mark: Str {
  han        | "王"       | "高"        | "\u{302a}"
  hiragana   | "あ"       | "ら"        | "\u{3099}"
  thai       | "ส"        | "ม"         | "\u{e34}"
  lao        | "ກ"        | "ມ"         | "\u{eb4}"
  khmer      | "ក"        | "ម"         | "\u{17b7}"
  myanmar    | "က"        | "မ"         | "\u{102d}"
}

type Letter = first | second | marked_first
type Gap = space | comma | link | latin | katakana
type Run = List<Letter> where it.size <= 5

// A text or a name is some runs of letters, each with something else after it.
data Stretch { run: Run, gap: Gap }
type Writing = List<Stretch> where it.size <= 3
type Writings = List<Writing> where it.size <= 3

fn Script.write(self, run: [Letter]) -> Text {
  run
    .map(letter => match letter {
      :first => copy @first
      :second => copy @second
      :marked_first => @first + @mark
    })
    .join("")
}

table Gap.text(self) -> Str {
  :space    => " "
  :comma    => ","
  :link     => "www.firma.de "
  :latin    => "bo,"
  :katakana => "ケン,"
}

fn Script.text(self, writing: Writing) -> Text {
  writing.map(it => @write(it.run) + it.gap.text()).join("")
}

// Returns whether a letter is inside a place where one of the names' runs is written.
fn is_in_name(run: Run, at: Int, names: Writings) -> Bool {
  parts = names.flat_map(name => name.map(it => it.run))
  any from in 0..=at {
    any end in at + 1..=run.size { parts.any(it => it == run[from..end]) }
  }
}

test "a word counts unless the table lacks it, and it's where a part of a name is written" (
  script: Script,
  text: Writing,
  names: Writings,
  listed: List<Run>,
) {
  forms = copy listed.filter(run => 1 <= run.size <= 2).first_items(2)
  var expected = Set<Text>()
  for stretch in text {
    var at = 0
    while at < stretch.run.size {
      rest = stretch.run[at..]
      longest = forms.filter(it => rest.first_items(it.size) == it).map(it => it.size).max()
      size = longest else 1
      if longest is not none or not is_in_name(stretch.run, at, names) {
        expected.add(script.write(rest[..size]))
      }

      at += size
    }

    is_named = names.any(name => name.any(it => it.gap == stretch.gap))
    if stretch.gap is :latin | :katakana and not is_named {
      expected.add(stretch.gap.text().trim_suffix(","))
    }
  }

  table = parse(header + forms.map(it => "zh,{script.write(it)},\n").join(""))
  expect table.words_in("zh", script.text(text), names.map(it => script.text(it)))
    == expected.keys()
}
