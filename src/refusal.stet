// The reasons that the broker refuses a well-formed request. A refused request changes nothing.

pub table Refusal | message: Str {
  not_an_author   | "only authors may publish"
  no_words        | "each version needs at least one word"
  key_in_use      | "you've published a different notice with this key"
}
