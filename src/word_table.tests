const header = "language,word,forms\n"

test "a table groups forms within each language, whatever their case" {
  table = parse("\u{feff}{header}de,Gehen,geht | GING|\r\n\nen,gift,gifts\n")
  expect table.words_in("de", "Ging, geht! Gifts") == ["gehen", "gifts"]
  expect table.words_in("en", "Ging, geht! Gifts") == ["ging", "geht", "gift"]
  expect table.covers("de") and not table.covers("fr")
  expect table.words_in("fr", "Va, va!") == ["va"]
}

test "a word is explained in the best language that has its meaning" {
  table = parse("""
    language,word,forms,en,fr
    de,Bank,Bänke,bench,
    de,Bank,Banken,bank,
    de,Bank,,bank,
    de,Tag,Tage,day,jour
    """)
  expect table.words_in("de", "Bänke, Banken") == ["bank"]
  expect table.gloss("de", "tag", ["es", "fr", "en"]) == Gloss { word: "Tag", meaning: "jour" }
  expect table.gloss("de", "bank", ["fr", "en"]) == Gloss { word: "Bank", meaning: "bench; bank" }
  expect table.gloss("de", "tag", ["es"]) == Gloss { word: "Tag", meaning: none }
  expect table.gloss("fr", "tag", ["en"]) == Gloss { word: "tag", meaning: none }
}

test "a meaning with two senses is given once, though each form has its own row" {
  table = parse("language,word,forms,en\nde,zu,zum,shut; to\nde,zu,zur,shut; to\n")
  expect table.gloss("de", "zu", ["en"]) == Gloss { word: "zu", meaning: "shut; to" }
}

expect parse("language,word,forms,English\n") fails BadTable { line: 1, .. }
expect parse(each("", "word,language,forms\n", "de,gehen,geht\n")) fails BadTable { line: 1, .. }

expect parse(
  header + "de,ja,\n" + each("German,gehen,", "de, ,geht", "de,gehen", "de,a,b,c")
) fails BadTable { line: 3, .. }
