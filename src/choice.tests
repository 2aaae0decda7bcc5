// This learner practices German and Spanish, and reads French better than English.
fn learner(max_unfamiliar: Size = 2) -> Profile {
  Profile {
    practice: ["de", "es"],
    preferred: ["fr", "en"],
    max_unfamiliar,
    word_lists: Map.of_pairs<Language, Set<Text>>([("de", Set()), ("es", Set())]),
  }
}

fn version(tag: Language, level: Level, unfamiliar: Size = 20, words: Size = 20) -> Measure {
  Measure { language: tag, level, words, unfamiliar }
}

fn chosen(measures: [Measure], is_urgent: Bool = false, limit: Size = 2) -> Text {
  choice = choose(measures, is_urgent, learner(limit))
  "{choice.reason.name} {choice.index}"
}

test "practice is the highest level within the limit, which is inclusive" {
  versions = [
    version("de", :a1, 1),
    version("de", :c1, 3),
    version("de", :b1, 2),
    version("en", :a1),
  ]
  expect [0, 1, 2, 3].map(limit => chosen(versions, limit: limit))
    == ["fallback 3", "practice 0", "practice 2", "practice 1"]
}

test "a tie goes to the version with more to learn, and then to the author's first" {
  expect chosen([version("de", :a2, 2), version("es", :b1, 0)]) == "practice 1"
  expect chosen([version("de", :b1, 1), version("es", :b1, 2)]) == "practice 1"
  expect chosen([version("es", :b1, 2), version("de", :b1, 2)]) == "practice 0"
  expect chosen([version("en", :b1), version("en", :b1)]) == "fallback 0"
}

test "a very short version in some other language isn't practice" {
  expect chosen([version("ja", :c2, 1, 1), version("en", :a1, 1, 1)]) == "fallback 1"
}

test "an urgent notice is the easiest version in the best language" {
  versions = [version("de", :a1, 0), version("en", :a1), version("fr", :c1), version("fr", :b2)]
  expect chosen(versions, is_urgent: true) == "urgent 3"
  expect chosen(versions[..2], is_urgent: true) == "urgent 1"
}

test "without a preferred language, it's the version with the greatest share of known words" {
  versions = [version("ja", :a1), version("es", :a1, 4, 5), version("de", :b2, 6, 60)]
  expect chosen(versions) == "fallback 2"
  expect chosen(versions, is_urgent: true) == "urgent 2"
  expect chosen([version("ja", :a1), version("de", :c2)]) == "fallback 1"
  expect chosen([version("ja", :b1), version("ko", :a2)]) == "fallback 1"
}

test "another variety of a language comes after every preferred one, but before the rest" {
  best_last = ["ja", "de-at", "de", "en-gb", "fr-ca", "en"].map(tag => version(tag, :a1))
  for count in 1..=best_last.size {
    expect chosen(best_last[..count], is_urgent: true) == "urgent {count - 1}"
  }
}
