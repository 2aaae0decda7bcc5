fn english() -> Dictionary {
  var dictionary = Dictionary()
  dictionary.add("see", ["sees", "saw", "seen"])
  dictionary.add("saw", ["saws"])
  dictionary.add("leaf", ["leaves"])
  dictionary.add("leave", ["leaves", "left"])
  dictionary.add("fire drill", [])
  dictionary.add("see", ["seeing", "seen"])
  dictionary
}

fn Dictionary.words_in(self, folded: Str, named: [Text] = []) -> List<Text> {
  @words_for(@forms_in(folded), Named { forms: named, letters: Set() })
}

fn knows(word: Text, list: [Text]) -> Bool { english().is_known(word, Set.of(list)) }

test "the forms of a word count once" {
  expect english().words_in("seeing, sees, see and seen and") == ["see", "and"]
  expect english().words_in("fire drill, fire") == ["fire drill", "fire"]
}

test "an ambiguous form counts as each word that it may be" {
  expect english().words_in("saw") == ["see", "saw"]
  expect english().words_in("left leaves") == ["leave", "leaf"]
}

test "a form in a name is left out only if it isn't listed" {
  expect english().words_in("anna saw annas leaf, anna", ["anna", "saw", "leaf", "bo"])
    == ["see", "saw", "annas", "leaf"]
}

test "listing any form that's only one word's makes that word known" {
  expect knows("see", [each("see", "seen", "seeing")])
  expect knows("berlin", ["berlin"])
  expect not knows(each("see", "berlin"), ["saws"])
}

test "listing an ambiguous form makes a word known only if it's the headword" {
  expect knows("saw", ["saw"]) and not knows("see", ["saw"])
  expect not knows(each("leaf", "leave"), ["leaves"])
}

expect english().can_credit(each("saw", "left", "fire drill", "berlin"))
expect not english().can_credit(each("leaves", "hot dog", "42", "", "berlin!"))

test "a form with no letters makes its word known, so it isn't reported as ignored" {
  var dictionary = Dictionary()
  dictionary.add("euro", ["€"])
  expect dictionary.is_known("euro", Set.of<Text>(["€"]))
  expect dictionary.can_credit("€")
}
