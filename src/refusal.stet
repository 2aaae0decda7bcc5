// The reasons that the broker refuses a well-formed request. A refused request changes nothing.

pub table Refusal       | message: Str {
  not_an_author         | "only authors may publish"
  no_words              | "each version needs at least one word"
  key_in_use            | "you've published a different notice with this key"
  no_such_notice        | "you've published no notice with this key"
  no_preferred_language | "name at least one preferred language"
  practice_is_preferred | "a language can't be both preferred and for practice"
  no_word_list          | "each practice language needs a word list, which may be empty"
  unknown_language      | "a word list is for a language that the word table doesn't have"
  not_subscribed        | "you aren't subscribed"
  not_sent              | "that notice hasn't been sent to you"
}
