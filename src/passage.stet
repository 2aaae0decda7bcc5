// Takes a text from how it's written to the forms that it has. Its addresses are cut out, what's
// left is folded, and that's split by the table.
import ./address
import ./folding
import ./language { Language }
import ./splitting { Form }
import ./word_table { WordTable }

// Each form's start is an offset in `folded`. Whatever is compared with one, such as the place of a
// name, has to be found in that same text.
pub type Passage {
  pub readonly language: Language,
  pub readonly parts: List<Str>,  // What's outside the addresses, as it's written.
  pub readonly folded: Text,
  pub readonly forms: List<Form>,
}

pub fn Passage.new(language: Language, text: Str, table: WordTable) -> Passage {
  parts = address.parts_outside(text)
  folded = fold_parts(language, parts, folding.fold)
  forms = table.dictionary(language).forms_in(folded)
  Passage { language, parts, folded, forms }
}

// Returns what `folded` would be with another way of folding.
pub fn Passage.folded_by(self, fold: fn(Language, Str) -> Text) -> Text {
  fold_parts(@language, @parts, fold)
}

// A line break stands for each address. Nothing that's folded has one, so no phrase or name matches
// across it.
fn fold_parts(language: Language, parts: [Str], fold: fn(Language, Str) -> Text) -> Text {
  parts.map(part => fold(language, part)).join("\n")
}
