// Splits folded text into the forms that the word table is looked up by.
import unicode

// A form, and its offset in the folded text that it was found in.
pub data Form { text: Text, start: Size }

// Splits folded text into forms, leaving out numbers and punctuation.
//
// At each point, this takes the longest form that `is_listed` accepts, so a table can list a phrase
// ("por favor"), an elision ("l'") or a word in a script without spaces ("会议室"). None is longer
// than `longest` bytes. If there's no such form, it takes the text up to the next word break.
pub fn split(folded: Str, longest: Size, is_listed: fn(Str) -> Bool) -> List<Form> {
  cuts = find_cuts(folded)
  var forms = List<Form>(), start = 0, next = 0
  while next < cuts.size {
    taken = next + find_end(folded, start, cuts[next..], longest, is_listed)
    form = folded[start..cuts[taken].offset]
    if form.chars.any(char => is_letter(char)) { forms.push(Form { text: form, start }) }
    start = cuts[taken].offset
    next = taken + 1
  }

  forms
}

// Splits a text as if no form were listed.
pub fn split_at_word_breaks(text: Str) -> List<Form> { split(text, 0, _ => false) }

// Returns whether `split` would give the whole text as its only form. It stops after the first,
// since a learner may list a megabyte of text.
pub fn is_one_form(folded: Str, longest: Size, is_listed: fn(Str) -> Bool) -> Bool {
  if not folded.chars.any(char => is_letter(char)) { return false }
  cuts = find_cuts(folded)
  find_end(folded, 0, cuts, longest, is_listed) == cuts.size - 1
}

// Returns which of the cuts after `start` ends the form that begins there.
fn find_end(
  folded: Str,
  start: Size,
  cuts: [Cut],
  longest: Size,
  is_listed: fn(Str) -> Bool,
) -> Size {
  reach = cuts.partition_point(cut => cut.offset - start <= longest)
  cuts[..reach].find_last_where(cut => is_listed(folded[start..cut.offset]))
    else cuts.find_where(cut => cut.is_word_break)
    else panic("a text ends in a word break")
}

// A place where a form may end. Only a listed form may end at one that isn't a word break.
data Cut { offset: Size, is_word_break: Bool }

fn find_cuts(text: Str) -> List<Cut> {
  graphemes = unicode.graphemes(text).list()
  kinds = graphemes.map(grapheme => kind_of(grapheme))
  var cuts = List<Cut>(), offset = 0
  for at, grapheme in graphemes {
    offset += grapheme.size
    match (kinds.get(at - 1), kinds[at], kinds.get(at + 1), kinds.get(at + 2)) {
      (_, :letter, some(:letter), _) | (_, :katakana, some(:katakana), _) => {}
      (_, :letter, some(:joiner), some(:letter)) => {}
      (some(:letter), :joiner, some(:letter), _) => cuts.push(Cut { offset, is_word_break: false })
      else => cuts.push(Cut { offset, is_word_break: true })
    }
  }

  cuts
}

// A `letter`, which may be a digit, forms a word with its neighbors, and so does `katakana`. A
// `joiner` holds two letters together, as in "don't". Anything else stands `alone`, and that
// includes the letters of scripts that don't put spaces between words.
type Kind = letter | katakana | joiner | alone

fn kind_of(grapheme: Str) -> Kind {
  (char, _) = grapheme.decode_char(0) else panic("a grapheme isn't empty")
  if char is '\'' | '·' | '\u{05f4}' { return :joiner }
  if not is_letter(char) and not unicode.is_digit(char) { return :alone }
  if grapheme.ends_with("\u{20e3}") { return :alone }  // This makes a digit into a keycap emoji.
  if char == 'ー' { return :katakana }                 // Unicode gives this long vowel no script.

  match unicode.script(char) {
    :katakana => :katakana
    script if has_no_spaces(script) => :alone
    else => :letter
  }
}

// Returns whether the first letter is of a script in which each unlisted letter is a word.
pub fn begins_with_lone_letter(text: Str) -> Bool {
  (char, _) = text.decode_char(0) else return false
  is_letter(char) and has_no_spaces(unicode.script(char))
}

fn has_no_spaces(script: unicode.Script) -> Bool {
  script is :han | :hiragana | :thai | :lao | :khmer | :myanmar
}

// Unicode counts one emoji, the information sign, as a letter.
pub fn is_letter(char: Char) -> Bool { unicode.is_letter(char) and char != '\u{2139}' }
