// Which words count in compounds and in other scripts, and how they're spelled.
import codec
import json
import sha256
import server/scenarios
import ../protocol { Reply }
import ./helpers/clients { come_back, reading_of, send, with_subscriber }
import ./helpers/replies { corrected, previewed, published, readings }
import ./helpers/requests {
  correct_line, preview_line, publish_line, Student, subscribe_line, with_names,
}

with scenarios

const the_english = "fallback - [] In English."

// Ada publishes a text, and this returns the reading that Bo, who is this student, gets.
fn Student.gets(self, text: Str, names: [Text] = []) -> Text {
  key = codec.hex(sha256.sha256(text))
  reading_of(with_names(publish_line(key, versions: @versions(text)), json.encode(names)))
}

// Shortens the preview of a text to the form "2 [new words] [unlisted words]".
fn Student.preview(self, text: Str, names: [Text] = []) -> Text {
  line = preview_line(@versions(text), learner: self)
  report = previewed(send("ada", with_names(line, json.encode(names)))).versions[0]
  count = report.unfamiliar else panic("a student has a word list")
  "{count} [{report.new_words.join(" ")}] [{report.unlisted.join(" ")}]"
}

// ## Compounds

const password_parts: List<Text> = ["heute", "WLAN", "Passwort"]
const password_whole: List<Text> = ["heute", "WLAN-Passwort"]

test "a word with a hyphen counts as its parts, if the table lacks it" {
  (parts, whole) = (Student { known: password_parts }, Student { known: password_whole })
  with_subscriber(() => {
    expect send("bo", subscribe_line(whole)) == `{"type":"subscribed","ignored":["wlan-passwort"]}`
    expect whole.preview("Heute WLAN-Passwort") == "2 [wlan passwort] [wlan passwort]"
    expect parts.preview("Heute WLAN-Passwort") == "0 [] [wlan passwort]"
  })
}

test "a word with a hyphen counts as one, if the table has it" {
  (parts, whole) = (Student { known: password_parts }, Student { known: password_whole })
  with_subscriber(whole, ["de,WLAN-Passwort,,wifi password,"], () => {
    expect whole.preview("Heute WLAN-Passwort") == "0 [] []"
    expect parts.preview("Heute WLAN-Passwort") == "1 [WLAN-Passwort] []"
  })
}

test "a run of katakana is one word, even if the table has its parts" {
  bo = Student { language: "ja", known: ["コピー", "ルーム"] }
  with_subscriber(bo, ["ja,コピー,,copy,", "ja,ルーム,,room,"], () => {
    expect bo.preview("コピールーム") == "1 [コピールーム] [コピールーム]"
    expect bo.preview("コピー・ルーム") == "0 [] []"
  })
}

// ## Names in scripts without spaces

test "a Chinese name hides its letters only where they're written together" {
  bo = Student { language: "zh", known: ["今天", "很"] }
  with_subscriber(bo, ["zh,今天,,today,", "zh,很,,very,"], () => {
    expect bo.gets("王高明今天很高", ["王高明"]) == "1 {the_english}"
    expect bo.preview("王高明今天很高", ["王高明"]) == "1 [高] [高]"
    expect bo.gets("今天王高明", ["王高明"]) == "2 practice 0 [] 今天王高明"
    expect bo.preview("高明今天", ["王高明"]) == "2 [高 明] [高 明]"
    expect bo.preview("高明今天", ["王 高明"]) == "0 [] []"
  })
}

test "a word of the table counts inside a Chinese name, or across its end" {
  bo = Student { language: "zh", known: ["今天", "明天"] }
  with_subscriber(
    bo,
    ["zh,今天,,today,", "zh,很,,very,", "zh,高,,tall,", "zh,明天,,tomorrow,"],
    () => {
      for text in ["王高明今天", "王高明天"] { expect bo.preview(text, ["王高明"]) == "1 [高] []" }
    },
  )
}

const thai_and_japanese: List<Text> = ["th,วันนี้,,today,", "ja,です,,to be,"]

test "a Thai name doesn't hide other words that have its letters" {
  bo = Student { language: "th", known: ["วันนี้"] }
  with_subscriber(bo, thai_and_japanese, () => {
    expect bo.gets("วันนี้ยามสมชายมาสาย", ["สมชาย"]) == "1 {the_english}"
    expect bo.preview("วันนี้ยามสมชายมาสาย", ["สมชาย"]) == "4 [ย า ม ส] [ย า ม ส]"
    expect bo.gets("วันนี้สมชาย", ["สมชาย"]) == "2 practice 0 [] วันนี้สมชาย"
  })
}

test "a hiragana name doesn't hide another word, in a preview or a correction" {
  bo = Student { language: "ja", known: ["です"] }
  with_subscriber(bo, thai_and_japanese, () => {
    expect bo.preview("さくら さら です", ["さくら"]) == "2 [さ ら] [さ ら]"

    scenarios.close("bo")
    expect send("ada", publish_line("k", versions: bo.versions("です"))) == published(1)
    line = with_names(correct_line("k", bo.versions("さくら さら です")), `["さくら"]`)
    expect send("ada", line) == corrected(1)
    expect readings(come_back("bo")) == ["1 {the_english}"]
  })
}

test "names and spellings keep their places after an address, and letters that change their size" {
  text = "İSA ẞ www.firma.de/x 王高明高 Νίκος ΧΥΜΌΣ"
  names: List<Text> = ["王高明", "ΝΊΚΟΣ"]
  bo = Student {}
  with_subscriber(bo, () => {
    expect bo.preview(text, names) == "4 [isa ß 高 χυμός] [isa ß 高 χυμός]"
    expect bo.preview(text.replace("明高", "明"), names) == "3 [isa ß χυμός] [isa ß χυμός]"
  })
}

// ## Spelling

test "a Greek word that the table lacks keeps its final sigma" {
  bo = Student { language: "el", known: ["και"], limit: 2 }
  with_subscriber(bo, ["el,και,,and,"], () => {
    expect bo.gets("Καφές και χυμός") == "1 practice 2 [καφές χυμός] Καφές και χυμός"
    expect bo.preview("Καφές και χυμός") == "2 [καφές χυμός] [καφές χυμός]"
    expect bo.preview("ΚΑΦΈΣ και καφές") == "1 [καφές] [καφές]"
    expect Student { ..bo, known: ["και", "καφέσ"] }.preview("ΚΑΦΈΣ και καφές") == "0 [] [καφές]"
  })
}

test "an ignored entry is spelled as it was first listed, in lower case" {
  (known, ignored) = each<(List<Text>, Str)>(
    (["και", "καλός φίλος"], "καλός φίλος"),
    (["ΚΑΛΌΣ  ΦΊΛΟΣ", "καλόσ φίλοσ"], "καλός φίλος"),
    (["καλόσ φίλοσ", "καλός φίλος"], "καλόσ φίλοσ"),
    (["خانه\u{200c}ها و"], "خانه\u{200c}ها و"),
  )
  with_subscriber(rows: ["el,και,,and,"], () => {
    expect send("bo", subscribe_line(Student { language: "el", known }))
      == "\{\"type\":\"subscribed\",\"ignored\":[{json.quote(ignored)}]}"
  })
}

test "a Persian word that the table lacks keeps its letters apart" {
  houses = "خانه\u{200c}ها"
  bo = Student { language: "fa", known: ["و"], limit: 1 }
  with_subscriber(bo, ["fa,و,,and,"], () => {
    expect bo.gets(houses) == "1 practice 1 [{houses}] {houses}"
    for entry in [houses, "خانهها"] {
      expect Student { ..bo, known: ["و", entry] }.preview(houses) == "0 [] [{houses}]"
    }

    expect Student {}.preview("B204 Straße") == "2 [b204 straße] [b204 straße]"
  })
}

// A part of a word: how it's typed, how it's shown, and what makes two spellings one word. Several
// change their size between those.
table Glyph     | typed: Str         | shown: Str | key: Str | is_letter: Bool {
  capital_sigma | "Σ"                | "σ"        | "σ"      | true
  sigma         | "σ"                | "σ"        | "σ"      | true
  final_sigma   | "ς"                | "ς"        | "σ"      | true
  accented      | "Α\u{301}"         | "ά"        | "ά"      | true
  dotted        | "İ"                | "i"        | "i"      | true
  sharp_s       | "ẞ"                | "ß"        | "ß"      | true
  hangul        | "\u{1112}\u{1161}" | "하"       | "하"     | true
  persian       | "ه"                | "ه"        | "ه"      | true
  digit         | "2"                | "2"        | "2"      | false
  non_joiner    | "\u{200c}"         | "\u{200c}" | ""       | false
  joiner        | "\u{200d}"         | "\u{200d}" | ""       | false
  soft_hyphen   | "\u{ad}"           | ""         | ""       | false
}

// What comes after a word. None of it is a word, or a part of one.
table Break       | typed: Str {
  spaces          | " \t "
  stop            | "."
  stray_joiner    | " \u{200c} "
  joiner_in_front | "-\u{200d}"
  emoji           | "👩🏽\u{200d}🍳"
  link            | " www.firma.de "
}

type Glyphs = List<Glyph> where it.size <= 3
data Scribble { first: Glyph, rest: Glyphs, after: Break } where first.is_letter
type Scribbles = List<Scribble> where 1 <= it.size <= 5

fn Scribble.glyphs(self) -> List<Glyph> { [@first] + @rest }
fn Scribble.typed(self) -> Text { @glyphs().map(it => it.typed).join("") }
fn Scribble.key(self) -> Text { @glyphs().map(it => it.key).join("") }

fn Scribble.shown(self) -> Text {
  glyphs = @glyphs()
  last = glyphs.find_last_where(it => not it.key.is_empty()) else panic("it begins with a letter")
  var parts = glyphs.map(it => copy it.shown)
  if glyphs[last] is :capital_sigma and glyphs.count(it => it.is_letter) > 1 { parts[last] = "ς" }
  parts.join("")
}

test "every list shows a word in lower case, but otherwise as it's first written" (
  scribbles: Scribbles,
) {
  set_time_limit(120s)
  var firsts = Map<Text, Text>()
  for it in scribbles { _ = firsts.get_or_insert(it.key(), it.shown()) }
  shown = firsts.values().join(" ")
  text = scribbles.map(it => it.typed() + it.after.typed).join("")

  bo = Student { limit: 5 }
  with_subscriber(bo, () => {
    expect bo.preview(text) == "{firsts.size} [{shown}] [{shown}]"
    expect bo.gets(text) == "1 practice {firsts.size} [{shown}] {text}"

    phrases = Student { ..bo, known: scribbles.map(it => "{it.typed()} ZU") }
    :subscribed(reply) =
      json.decode<Reply>(send("bo", subscribe_line(phrases))) else panic("Bo should be subscribed")
    expect reply.ignored == firsts.values().map(word => "{word} zu")
  })
}
