const header = "language,word,forms\n"

test "a table groups forms within each language, whatever their case" {
  table = parse("\u{feff}{header}de,Gehen,geht | GING|\r\n\nen,gift,gifts\n")
  expect table.words_in("de", "Ging, geht! Gifts") == ["gehen", "gifts"]
  expect table.words_in("en", "Ging, geht! Gifts") == ["ging", "geht", "gift"]
  expect table.covers("de") and not table.covers("fr")
  expect table.words_in("fr", "Va, va!") == ["va"]
}

expect parse(each("", "word,language,forms\n", "de,gehen,geht\n")) fails BadTable { line: 1, .. }

expect parse(
  header + "de,ja,\n" + each("German,gehen,", "de, ,geht", "de,gehen", "de,a,b,c")
) fails BadTable { line: 3, .. }
