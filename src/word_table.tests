const header = "language,word,forms\n"

test "a table groups forms within each language, whatever their case" {
  table = parse("\u{feff}{header}de,Gehen,geht | GING|\r\n\nen,gift,gifts\n")
  expect table.words_in("de", "Ging, geht! Gifts") == ["gehen", "gifts"]
  expect table.words_in("en", "Ging, geht! Gifts") == ["ging", "geht", "gift"]
  expect table.covers("de") and not table.covers("fr")
  expect table.words_in("fr", "Va, va!") == ["va"]
}

test "a name is split as the text is, in the text's own language" {
  table = parse("{header}de,Koch,Köche\nde,rotes Kreuz,\nfr,le,l'\nzh,小,\n")
  expect table.words_in("de", "Herr KOCH, Köche, herr", ["Herr Koch"]) == ["koch"]
  expect table.words_in("en", "Ask Herr Koch", ["Herr Koch"]) == ["ask"]
  expect table.words_in("de", "Rotes Kreuz, Kreuz", ["Rotes Kreuz"]) == ["rotes kreuz", "kreuz"]
  expect table.words_in("de", "Rotes Kreuz, Kreuz", ["Rotes", "Kreuz"]) == ["rotes kreuz"]
  expect table.words_in("fr", "Oréal, l'Oréal", ["L’Oréal"]) == ["le"]
  expect table.words_in("tr", "Işık geldi", ["IŞIK", "42", " "]) == ["geldi"]
  expect table.words_in("zh", "王小明来", ["王小明"]) == ["小", "来"]
}

test "an address has no words, in a text or a name, and no phrase matches across one" {
  table = parse("{header}en,fire drill,\nzh,会议,\n")
  expect table.words_in("en", "Fire www.drill.com drill") == ["fire", "drill"]
  expect table.words_in("zh", "会it@firma.de议") == ["会", "议"]
  expect table.words_in("en", "Ask Anna", ["anna@firma.de"]) == ["ask", "anna"]
}

test "addresses are found before the text is folded" {
  table = parse(header)
  expect table.words_in("tr", "WWW.FIRMA.DE BILGI@FIRMA.DE IŞIK") == ["ışık"]
  expect table.words_in("tr", "www.firma.de/İyi") == ["iyi"]
  expect table.words_in("de", "www.firma.de\u{ad}zu") == ["zu"]
}

test "a word is explained in the best language that has its meaning" {
  table = parse("""
    language,word,forms,en,fr
    de,Bank,Bänke,bench,
    de,Bank,Banken,bank,
    de,Bank,,bank,
    de,Tag,Tage,day,jour
    """)
  expect table.words_in("de", "Bänke, Banken") == ["bank"]
  expect table.gloss("de", "tag", ["es", "fr", "en"]) == Gloss { word: "Tag", meaning: "jour" }
  expect table.gloss("de", "bank", ["fr", "en"]) == Gloss { word: "Bank", meaning: "bench; bank" }
  expect table.gloss("de", "tag", ["es"]) == Gloss { word: "Tag", meaning: none }
  expect table.gloss("fr", "tag", ["en"]) == Gloss { word: "tag", meaning: none }
}

test "a meaning with two senses is given once, though each form has its own row" {
  table = parse("language,word,forms,en\nde,zu,zum,shut; to\nde,zu,zur,shut; to\n")
  expect table.gloss("de", "zu", ["en"]) == Gloss { word: "zu", meaning: "shut; to" }
}

// "to" is a part of two of the others.
table Sense | text: Str {
  to        | "to"
  too       | "too"
  into      | "into"
  shut      | "shut"
}

type Meaning = List<Sense> where it.size <= 3
type Meanings = List<Meaning> where 1 <= it.size <= 4

fn gloss_from(rows: [Meaning]) -> Text {
  lines = rows.map(senses => "de,zu,,{senses.map(sense => sense.text).join("; ")}\n")
  parse("language,word,forms,en\n" + lines.join("")).gloss("de", "zu", ["en"]).meaning else ""
}

test "a gloss has the senses of all its rows, and repeating a row adds nothing" (rows: Meanings) {
  gloss = gloss_from(rows)
  for sense in Sense.all {
    expect gloss.split_text("; ").has(sense.text) == rows.any(row => row.has(sense))
  }

  for row in rows { expect gloss_from(rows + [row]) == gloss }
}

expect parse("language,word,forms,English\n") fails BadTable { line: 1, .. }
expect parse(each("", "word,language,forms\n", "de,gehen,geht\n")) fails BadTable { line: 1, .. }

expect parse(
  header + "de,ja,\n" + each("German,gehen,", "de, ,geht", "de,gehen", "de,a,b,c")
) fails BadTable { line: 3, .. }
