// Finds the links and mail addresses in a text. It reads the text as it was written, since folding
// changes which characters are ASCII.
import unicode

const link_starts: List<Text> = ["http://", "https://", "www."]
const link_bytes = ascii_set_where(byte => not Char(byte).is_space())
const mail_bytes = ascii_set_where(byte => is_alphanumeric(byte) or byte is '.' | '_' | '+' | '-')

data Span { start: Size, end: Size }

// Returns the parts of a text that are outside every address, in order. Addresses may overlap, as
// they do in "anna@www.firma.de/plan".
pub fn parts_outside(text: Str) -> List<Str> {
  var parts = List<Str>(), from = 0
  for span in (links(text) + mail_addresses(text)).sorted_by(it => it.start) {
    if from < span.start { parts.push(text[from..span.start]) }
    from = max(from, span.end)
  }

  if from < text.size { parts.push(text[from..]) }
  parts
}

fn links(text: Str) -> List<Span> {
  lower = text.bytes.lower_ascii()
  var found = List<Span>(), at = 0
  while at < text.size {
    is_inside_word = at > 0 and is_alphanumeric(text[at - 1])
    if is_inside_word or not link_starts.any(start => lower[at..].starts_with(start)) {
      at += 1
      continue
    }

    end = end_of_run(text, at, link_bytes)
    found.push(Span { start: at, end })
    at = end
  }

  found
}

fn mail_addresses(text: Str) -> List<Span> {
  var found = List<Span>()
  for at, byte in text.bytes {
    if byte != '@' { continue }
    start = (text.bytes[..at].find_last_where(it => not mail_bytes.has(it)) else -1) + 1
    end = end_of_run(text, at + 1, mail_bytes)
    if start < at and has_dot_before_letter(text.bytes[at + 1..end]) {
      found.push(Span { start, end })
    }
  }

  found
}

fn has_dot_before_letter(domain: [u8]) -> Bool {
  any at in 1..domain.size { domain[at - 1] == '.' and domain[at].is_letter() }
}

// Returns where a run of a set's characters ends. It doesn't take the "u" of a "ü" whose accent was
// typed separately, since a reader can't tell that from the single character.
fn end_of_run(text: Str, from: Size, set: AsciiSet) -> Size {
  end = text.skip(from, set)
  (next, _) = text.decode_char(end) else return end
  has_accent = end > from and unicode.compose_chars(Char(text[end - 1]), next) is not none
  if has_accent { end - 1 } else { end }
}

fn is_alphanumeric(byte: u8) -> Bool { byte.is_letter() or byte.is_digit() }
