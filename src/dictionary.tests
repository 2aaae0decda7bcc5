pub fn english() -> Dictionary {
  var dictionary = Dictionary()
  dictionary.add("see", ["sees", "saw", "seen"])
  dictionary.add("saw", ["saws"])
  dictionary.add("leaf", ["leaves"])
  dictionary.add("leave", ["leaves", "left"])
  dictionary.add("fire drill", [])
  dictionary.add("see", ["seeing", "seen"])
  dictionary
}

fn knows(word: Text, list: [Text]) -> Bool { english().is_known(word, Set.of(list)) }

test "listing any form that's only one word's makes that word known" {
  expect knows("see", [each("see", "seen", "seeing")])
  expect knows("berlin", ["berlin"])
  expect not knows(each("see", "berlin"), ["saws"])
}

test "listing an ambiguous form makes a word known only if it's the headword" {
  expect knows("saw", ["saw"]) and not knows("see", ["saw"])
  expect not knows(each("leaf", "leave"), ["leaves"])
}

expect english().can_credit(each("saw", "left", "fire drill", "berlin"))
expect not english().can_credit(each("leaves", "hot dog", "42", "", "berlin!"))

test "a form with no letters makes its word known, so it isn't reported as ignored" {
  var dictionary = Dictionary()
  dictionary.add("euro", ["€"])
  expect dictionary.is_known("euro", Set.of<Text>(["€"]))
  expect dictionary.can_credit("€")
}
