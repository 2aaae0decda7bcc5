// Finds names in the scripts where each unlisted letter is a word. Other words have the same
// letters there, so a name is matched by its runs of them, and not letter by letter. All the text
// here is folded.
import unicode
import ./splitting

// Returns each unbroken run of such letters.
pub fn all_in(name: Str) -> List<Text> {
  letter_bounds(name).map(bounds => copy name[bounds[0]..bounds[bounds.size - 1]])
}

// Returns the offset of each letter that's in a place where the text has one of these runs, whole.
// Such places may overlap.
pub fn letters_covered(text: Str, runs: Set<Text>) -> Set<Size> {
  // **The harm:** no letter is covered outside a place where a run is written.
  claim every letter in result {
    any from in 0..=letter {
      any end in letter + 1..=text.size {
        any run in runs { run.bytes == text.bytes[from..end] }
      }
    }
  }

  longest = runs.map(run => run.size).max() else return Set()
  var covered = Set<Size>()
  for bounds in letter_bounds(text) {
    for first, from in bounds {
      reach = bounds.partition_point(end => end - from <= longest)
      end = bounds[first..reach].last_where(it => runs.has(text[from..it])) else continue
      for letter in bounds[first..reach] {
        if from <= letter < end { covered.add(letter) }
      }
    }
  }

  covered
}

// For each run in a text, this returns where each of its letters starts, and where the last ends.
fn letter_bounds(text: Str) -> List<List<Size>> {
  var found = List<List<Size>>(), offset = 0
  for grapheme in unicode.graphemes(text) {
    if splitting.begins_with_lone_letter(grapheme) {
      if found.last()?.last() != offset { found.push([offset]) }
      found[found.size - 1].push(offset + grapheme.size)
    }

    offset += grapheme.size
  }

  found
}
