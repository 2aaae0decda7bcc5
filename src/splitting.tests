import ./folding

fn forms(text: Str, listed: [Str] = []) -> Text {
  longest = listed.map(form => form.size).max() else 0
  split(text, longest, form => listed.has(form)).map(form => form.text).join("|")
}

expect forms("") == ""
expect forms("room 12, at 9:30 – 3.5 € 🎉") == "room|at"
expect forms("ort:küche.danke") == "ort|küche|danke"
expect forms("don't use the e-mail") == "don't|use|the|e|mail"
expect forms("don't use the e-mail", ["e-mail", "do", "don"]) == "don't|use|the|e-mail"
expect forms("l'eau d'ici", ["l'"]) == "l'|eau|d'ici"
expect forms("z.b. hier", ["z.b."]) == "z.b.|hier"
expect forms("por favor, por. favor", ["por", "por favor"]) == "por favor|por|favor"
expect forms("por favores", ["por favor"]) == "por|favores"
expect forms("会议室关闭", ["会议", "会议室"]) == "会议室|关|闭"
expect forms("'zu' rock'n'roll col·legi b12") == "zu|rock'n'roll|col·legi|b12"
expect forms("コーヒーはwifiです", ["です"]) == "コーヒー|は|wifi|です"
expect forms("ห้องปิด", ["ห้อง", "ปิด"]) == "ห้อง|ปิด"
expect forms("रसोई बंद है, 주방 닫힘") == "रसोई|बंद|है|주방|닫힘"

test "the information sign and a keycap aren't words, or parts of one" {
  expect forms(folding.fold("de", each("ℹ️ Küche", "ℹ️Küche", "1️⃣Küche"))) == "küche"
}

// Returns each character that Unicode lists as an emoji. "#", "*" and the digits are only emoji
// as keycaps.
fn all_emoji() -> List<Text> {
  ranges = unicode.property_ranges("Emoji") else panic("that's a property")
  var emoji = List<Text>()
  for range in ranges.chunks(2) {
    for code in range[0]..=range[1] {
      char = Char.of(u32(code)) else panic("an emoji is a character")
      emoji.push(if code < 128 { "{char}\u{fe0f}\u{20e3}" } else { "{char}\u{fe0f}" })
    }
  }

  emoji
}

test "no emoji is a word, or changes the words beside it" {
  for it in all_emoji() {
    expect forms(folding.fold("de", "{it} Küche{it}zu {it}{it}コーヒー{it}")) == "küche|zu|コーヒー"
  }
}

test "every letter of a text is in exactly one form" (text: Text, listed: List<Text>) {
  folded = folding.fold("en", text)
  longest = listed.map(form => form.size).max() else 0
  found = split(folded, longest, form => listed.has(form))
  expect letters(found.map(form => form.text).join("")) == letters(folded)
}

table Piece  | text: Str {
  letter     | "l"
  digit      | "2"
  apostrophe | "'"
  space      | " "
  stop       | "."
  han        | "会"
}

type Pieces = List<Piece> where it.size <= 4

fn joined(pieces: Pieces) -> Text { pieces.map(piece => piece.text).join("") }

test "a text is one form just when splitting it gives it back" (
  pieces: Pieces,
  rows: List<Pieces>,
) {
  (text, listed) = (joined(pieces), rows.map(row => joined(row)))
  longest = listed.map(form => form.size).max() else 0
  expect is_one_form(text, longest, form => listed.has(form))
    == (split(text, longest, form => listed.has(form)).map(form => form.text) == [text])
}

// The information sign is an emoji, though Unicode also calls it a letter.
fn letters(text: Str) -> List<Char> {
  text.char_list().filter(char => unicode.is_letter(char) and char != 'ℹ')
}
