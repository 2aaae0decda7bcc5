const header = "language,word,forms\n"

test "a meaning with two senses is given once, though each form has its own row" {
  table = parse("language,word,forms,en\nde,zu,zum,shut; to\nde,zu,zur,shut; to\n")
  expect table.entry("de", "zu")
    == Entry { headword: "zu", meanings: Map.of_pairs<Text, Text>([("en", "shut; to")]) }
}

// "to" is a part of two of the others.
table Sense | text: Str {
  to        | "to"
  too       | "too"
  into      | "into"
  shut      | "shut"
}

type Meaning = List<Sense> where it.size <= 3
type Meanings = List<Meaning> where 1 <= it.size <= 4

fn gloss_from(rows: [Meaning]) -> Text {
  lines = rows.map(senses => "de,zu,,{senses.map(sense => sense.text).join("; ")}\n")
  table = parse("language,word,forms,en\n" + lines.join(""))
  table.entry("de", "zu")?.meanings.get("en") else ""
}

test "a gloss has the senses of all its rows, and repeating a row adds nothing" (rows: Meanings) {
  gloss = gloss_from(rows)
  for sense in Sense.all {
    expect gloss.split_text("; ").has(sense.text) == rows.any(row => row.has(sense))
  }

  for row in rows { expect gloss_from(rows + [row]) == gloss }
}

test "a row's meaning is added unless its senses are already there, side by side" (rows: Meanings) {
  var senses = List<Sense>()
  for row in rows {
    if not any at in 0..=senses.size { senses[at..].first_items(row.size) == row } {
      senses.extend(row)
    }
  }

  expect gloss_from(rows) == senses.map(sense => sense.text).join("; ")
}

expect parse("language,word,forms,English\n") fails BadTable { line: 1, .. }
expect parse(each("", "word,language,forms\n", "de,gehen,geht\n")) fails BadTable { line: 1, .. }

expect parse(
  header + "de,ja,\n" + each("German,gehen,", "de, ,geht", "de,gehen", "de,a,b,c")
) fails BadTable { line: 3, .. }
