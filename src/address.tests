fn outside(text: Str) -> Text { parts_outside(text).join("|") }

test "a link runs up to whitespace or a character that isn't ASCII" {
  link = each("http://", "HTTPS://firma.de/plan?tag=3,zu", "wWw.firma.de).", "www.")
  before = each("", "zu ", "(", "_", "é", "看")
  after = each(" zu", "\nzu", "\u{b}zu", "\u{a0}zu", "üche", "了", "’s", "\u{200c}zu", "\u{212a}")
  expect parts_outside(before + link + after) == [before, after].filter(it => not it.is_empty())
}

test "these aren't addresses" {
  text = each(
    "awww.firma.de",
    "3http://firma.de",
    "http:/firma.de",
    "www firma.de",
    "firma.de",
    "httpſ://firma.de",
    "tod@s zu.",
    "@firma.de",
    "ü@firma.de",
    "it@",
    "it@firma.",
    "2@3.50",
    "it@firma.über",
    "it@firma.u\u{308}ber",
  )
  expect outside(text) == text
}

expect outside("") == ""
expect outside("an <A.b_c+d-1@mail.FIRMA.de>, zu") == "an <|>, zu"
expect outside("it@firma.de. Zu") == " Zu"
expect outside("müller@firma.de/plan") == "mü|/plan"
expect outside("a@b@.c d") == "a@| d"
expect outside("www.firma.de/ku\u{308}che") == "u\u{308}che"

expect outside(each("anna@www.firma.de/plan zu", "it.www.a@b.de/plan zu", "a@b.de@c.de zu"))
  == " zu"

// ## A model, which asks of each character whether the rules put it in an address

fn is_plain(char: Char) -> Bool { char is 'a'..='z' | 'A'..='Z' | '0'..='9' }

fn is_in_link(chars: [Char], at: Size) -> Bool {
  any start in 0..=at {
    rest = chars[start..].map(char => "{char.lower_ascii()}").join("")
    (rest.starts_with("http://") or rest.starts_with("https://") or rest.starts_with("www."))
      and (start == 0 or not is_plain(chars[start - 1]))
      and chars[start..at + 1].all(char => Int(char) < 128 and not char.is_space())
  }
}

fn is_run(chars: [Char]) -> Bool {
  chars.size >= 1 and chars.all(char => is_plain(char) or char is '.' | '_' | '+' | '-')
}

// Runs that aren't the longest are inside those that are, so this can try them all.
fn is_in_mail_address(chars: [Char], at: Size) -> Bool {
  any sign in 0..chars.size {
    chars[sign] == '@'
      and (any start in 0..=min(at, sign) { is_run(chars[start..sign]) })
      and any end in max(at, sign) + 1..=chars.size {
        is_run(chars[sign + 1..end]) and any dot in sign + 1..end - 1 {
          chars[dot] == '.' and chars[dot + 1] is 'a'..='z' | 'A'..='Z'
        }
      }
  }
}

fn expected_parts(text: Str) -> List<Text> {
  chars = text.char_list()
  var marked = ""
  for at, char in chars {
    marked.push_char(
      if is_in_link(chars, at) or is_in_mail_address(chars, at) { '|' } else { char }
    )
  }

  marked.split('|').filter(part => not part.is_empty()).map(part => copy part)
}

table Piece | text: Str {
  http      | "http://"
  https     | "hTTpS://"
  www       | "Www."
  sign      | "@"
  mailbox   | "it@"
  domain    | "a.De"
  dot       | "."
  letter    | "u"
  digit     | "7"
  marks     | "_+-"
  slash     | "/"
  space     | " "
  tab       | "\t"
  umlaut    | "ü"
  han       | "看"
}

type Pieces = List<Piece> where it.size <= 12

test "the parts agree with the model, however accents are typed" (pieces: Pieces) {
  text = pieces.map(piece => piece.text).join("")
  expected = expected_parts(text)
  expect parts_outside(text).map(part => copy part) == expected
  expect parts_outside(unicode.nfd(text)).map(part => unicode.nfc(part)) == expected
}

test "any text keeps what's outside ASCII" (before: Text, piece: Piece, after: Text) {
  text = before + piece.text + after
  expect outside(text).bytes.filter(it => it >= 128) == text.bytes.filter(it => it >= 128)
}
