// The whole rule for what a notice's names leave out of a version.
import unicode
import ./dictionary { Dictionary }
import ./passage { Passage }
import ./splitting { Form }
import ./word_table { WordTable }

// What the names cover in one passage.
pub data Cover {
  forms: Set<Text>,    // These are covered wherever they appear.
  letters: Set<Size>,  // These offsets in the folded text are of letters covered where they stand.
}

// Each name is read as the passage was, and in its language.
pub fn Cover.new(passage: Passage, names: [Text], table: WordTable) -> Cover {
  var forms = Set<Text>(), runs = Set<Text>()
  for written in names {
    name = Passage(passage.language, written, table)
    runs.extend(runs_in(name.folded))
    for form in name.forms {
      if not splitting.begins_with_lone_letter(form.text) { forms.add(form.text) }
    }
  }

  Cover { forms, letters: letters_covered(passage.folded, runs) }
}

// A form that the table lists is never left out, or an author could hide any word as a name.
pub fn Cover.leaves_out(self, form: Form, dictionary: Dictionary) -> Bool {
  (@forms.has(form.text) or @letters.has(form.start)) and not dictionary.is_listed(form.text)
}

// ## Scripts where each unlisted letter is a word
//
// Other words have the same letters there, so a name is matched by its runs of them, and not letter
// by letter. All the text here is folded.

// Returns each unbroken run of such letters.
fn runs_in(name: Str) -> List<Text> {
  letter_bounds(name).map(bounds => copy name[bounds[0]..bounds[bounds.size - 1]])
}

// Returns the offset of each letter that's in a place where the text has one of these runs, whole.
// Such places may overlap.
fn letters_covered(text: Str, runs: Set<Text>) -> Set<Size> {
  // **The harm:** no letter is covered outside a place where a run is written.
  claim every letter in result {
    any from in 0..=letter {
      any end in letter + 1..=text.size {
        any run in runs { run.bytes == text.bytes[from..end] }
      }
    }
  }

  longest = runs.map(run => run.size).max() else return Set()
  var covered = Set<Size>()
  for bounds in letter_bounds(text) {
    for first, from in bounds {
      reach = bounds.partition_point(end => end - from <= longest)
      end = bounds[first..reach].last_where(it => runs.has(text[from..it])) else continue
      for letter in bounds[first..reach] {
        if from <= letter < end { covered.add(letter) }
      }
    }
  }

  covered
}

// For each run in a text, this returns where each of its letters starts, and where the last ends.
fn letter_bounds(text: Str) -> List<List<Size>> {
  var found = List<List<Size>>(), offset = 0
  for grapheme in unicode.graphemes(text) {
    if splitting.begins_with_lone_letter(grapheme) {
      if found.last()?.last() != offset { found.push([offset]) }
      found[found.size - 1].push(offset + grapheme.size)
    }

    offset += grapheme.size
  }

  found
}
