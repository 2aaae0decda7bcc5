// What a restart with a changed word table affects.
import server/scenarios
import ../main { demo_words, restart_with }
import ./helpers/clients { come_back, receive, send, sign_in, subscribe, with_subscriber }
import ./helpers/replies { corrected, gists, is_error, published, readings }
import ./helpers/requests {
  beginner, correct_line, english_reader, german, mended, publish_line, Student, subscribe_line,
  with_names,
}

with scenarios

// Here "dicht" is a form of "zu", which has a new meaning, and "ist heute" is one word.
fn edited_words() -> Text {
  demo_words.replace("de,zu,,shut; to,", "de,zu,dicht,closed,") + "de,ist heute,,is today,\n"
}

test "a new table doesn't change a version that has been chosen, or its glossary" {
  with_subscriber(() => {
    expect send("ada", publish_line("a")) == published(1)
    first = receive("bo")
    expect first.contains("shut; to")

    restart_with(each(edited_words(), "language,word,forms\n"))
    sign_in("ada-later")
    expect send("ada-later", publish_line("a")) == published(1)
    expect come_back("bo-phone") == first
  })
}

test "a new table splits only later notices, but it reads the lists and explains the words" {
  with_subscriber(() => {
    sign_in("cy")
    subscribe("cy", Student { ..beginner, known: beginner.known + ["dicht"], limit: 0 })
    for name in ["bo", "cy"] { scenarios.close(name) }
    expect send("ada", publish_line("a")) == published(1)

    restart_with(edited_words())
    sign_in("ada-later")
    expect send("ada-later", publish_line("b")) == published(2)

    // The two have the same text, but only the second has the word "ist heute".
    lines = come_back("bo-phone")
    expect gists(lines) == ["1 practice de a1", "2 fallback en b1"]
    expect lines.contains(`"unfamiliar":1,"glossary":[{"word":"zu","meaning":"closed"}]`)

    // By the old table, Cy didn't know "zu".
    expect gists(come_back("cy-phone")) == ["1 practice de a1", "2 fallback en b1"]
  })
}

test "a retry gets its id, even if a new table leaves it no word" {
  line = with_names(publish_line("a", versions: german(["Reinigung!"])), `["Anna Reinigung"]`)
  with_subscriber(english_reader, () => {
    scenarios.close("bo")
    expect send("ada", line) == published(1)

    restart_with(demo_words.replace("de,Reinigung,Reinigungen,cleaning,nettoyage\n", ""))
    for name in ["ada-later", "max"] { sign_in(name) }
    expect send("ada-later", line) == published(1)

    // None of these is a retry.
    expect is_error(send("max", line), "no_words")
    for was, now in Map.of_pairs([(`"a"`, `"b"`), ("false", "true"), ("!", "?"), ("Anna", "Bo")]) {
      expect is_error(send("ada-later", line.replace(was, now)), "no_words")
    }

    expect readings(come_back("bo-phone")) == ["1 practice 1 [reinigung] Reinigung!"]
  })
}

test "a repeated correction gets the same reply, even if a new table leaves it no word" {
  names = `["Anna Reinigung"]`
  line = with_names(correct_line("k", german(["Reinigung!"])), names)
  with_subscriber(english_reader, () => {
    scenarios.close("bo")
    expect send("ada", publish_line("k")) == published(1)
    expect send("ada", line) == corrected(1)

    restart_with(demo_words.replace("de,Reinigung,Reinigungen,cleaning,nettoyage\n", ""))
    sign_in("ada-later")
    expect send("ada-later", line) == corrected(1)

    // None of these is a retry.
    for was, now in Map.of_pairs([
      ("!", "?"),
      ("Anna", "Bo"),
      (`"correct"`, `"publish","urgent":false`),
    ]) {
      expect is_error(send("ada-later", line.replace(was, now)), "no_words")
    }

    expect readings(come_back("bo")) == ["1 practice 1 [reinigung] Reinigung!"]
  })
}

test "a new table splits a new correction, even to the same text, but not a repeated one" {
  with_subscriber(english_reader, () => {
    scenarios.close("bo")
    for key in ["k", "m"] { _ = send("ada", publish_line(key, versions: mended)) }
    expect send("ada", correct_line("k", mended)) == corrected(1)

    restart_with(edited_words())
    sign_in("ada-later")
    expect send("ada-later", correct_line("k", mended)) == corrected(1)
    expect send("ada-later", correct_line("m", mended)) == corrected(2)

    // Only the second has the word "ist heute".
    expect gists(come_back("bo")) == ["1 practice de a1", "2 fallback en a1"]
  })
}

test "a corrected notice's words keep their spelling, even those that a new table has lost" {
  bo = Student { language: "el", limit: 3 }
  with_subscriber(bo, ["el,Καφές,καφέδες,coffee,", "el,χυμός,,juice,"], () => {
    scenarios.close("bo")
    expect send("ada", publish_line("k")) == published(1)
    expect send("ada", correct_line("k", bo.versions("Καφέδες, ΧΥΜΌΣ, πάγος"))) == corrected(1)

    restart_with(demo_words)
    expect readings(come_back("bo")) == ["1 practice 3 [καφές χυμός πάγος] Καφέδες, ΧΥΜΌΣ, πάγος"]
  })
}

test "a learner still gets their notices if the table loses their language" {
  with_subscriber(() => {
    scenarios.close("bo")
    expect send("ada", publish_line("a")) == published(1)

    // Without the table, "die" and "ist" aren't forms of the words that Bo listed.
    restart_with("language,word,forms\n")
    sign_in("ada-later")
    expect send("ada-later", publish_line("b")) == published(2)
    expect gists(come_back("bo-phone")) == ["1 practice de a1", "2 fallback en b1"]
    expect is_error(send("bo-phone", subscribe_line(beginner)), "unknown_language")
  })
}
