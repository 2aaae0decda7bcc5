import ./counting
import ./notice { Version }
import ./passage { Passage }
import ./table_csv

fn gloss(language: Language, word: Text, preferred: [Language], table: WordTable) -> Gloss {
  indexed = IndexedVersion { version: Version { language, level: :a1, text: word }, words: [word] }
  explain([word], indexed, preferred, table)[0]
}

test "a word is explained in the best language that has its meaning" {
  table = table_csv.parse("""
    language,word,forms,en,fr
    de,Bank,Bänke,bench,
    de,Bank,Banken,bank,
    de,Bank,,bank,
    de,Tag,Tage,day,jour
    """)
  expect counting.words_in(Passage("de", "Bänke, Banken", table), [], table) == ["bank"]
  expect gloss("de", "tag", ["es", "fr", "en"], table) == Gloss { word: "Tag", meaning: "jour" }
  expect gloss("de", "bank", ["fr", "en"], table) == Gloss { word: "Bank", meaning: "bench; bank" }
  expect gloss("de", "tag", ["es"], table) == Gloss { word: "Tag", meaning: none }
  expect gloss("fr", "tag", ["en"], table) == Gloss { word: "tag", meaning: none }
}
