// Who gets a correction, and which one stands.
import server/scenarios { set_disk_fault, start }
import ./helpers/clients { come_back, receive, send, sign_in, subscribe, with_subscriber }
import ./helpers/replies { corrected, gists, is_error, published, readings }
import ./helpers/requests {
  ack, bilingual, correct_line, english_reader, german, kitchen_shut, mended, misspelled,
  publish_line, resume, shut_today, with_names,
}

with scenarios

test "a learner who was away gets just the corrected notice, with no mark on it" {
  with_subscriber(english_reader, () => {
    scenarios.close("bo")
    expect send("ada", publish_line("k", versions: misspelled)) == published(1)
    expect send("ada", correct_line("k", mended)) == corrected(1)

    expect come_back("bo")
      == `{"type":"notice","id":1,"author":"ada","reason":"practice","language":"de","level":"a1",`
        + `"text":"Die Küche ist heute zu.","unfamiliar":1,`
        + `"glossary":[{"word":"zu","meaning":"shut; to"}]}`
  })
}

test "a corrected notice keeps its place, and uses no new id" {
  harder = bilingual("Die Küche bleibt wegen Reinigung geschlossen.", "The kitchen is closed.")
  with_subscriber(english_reader, () => {
    scenarios.close("bo")
    expect send("ada", publish_line("k", versions: kitchen_shut)) == published(1)
    expect send("ada", publish_line("m", versions: shut_today)) == published(2)
    expect send("ada", correct_line("k", harder)) == corrected(1)
    expect readings(come_back("bo"))
      == ["1 fallback - [] The kitchen is closed.", "2 practice 1 [zu] Heute zu."]
    expect send("ada", publish_line("n")) == published(3)
  })
}

test "a correction replaces the names, and leaving them out means none" {
  with_subscriber(english_reader, () => {
    scenarios.close("bo")
    for at, key in ["k", "m"] {
      line = publish_line(key, versions: german(["Die Küche B204 ist zu."]))
      expect send("ada", with_names(line, `["B204"]`)) == published(at + 1)
    }

    moved = with_names(correct_line("k", german(["Die Küche B205 ist zu."])), `["B205"]`)
    expect send("ada", moved) == corrected(1)
    expect send("ada", correct_line("m", german(["B204 ist zu."]))) == corrected(2)
    expect readings(come_back("bo"))
      == ["1 practice 1 [zu] Die Küche B205 ist zu.", "2 fallback 2 [zu b204] B204 ist zu."]
  })
}

test "a corrected notice keeps its urgency, which a correction can't give" {
  line = correct_line("k", bilingual("Die Küche ist zu.", "The kitchen is closed."))
  with_subscriber(english_reader, () => {
    scenarios.close("bo")
    expect send("ada", publish_line("k", true, kitchen_shut)) == published(1)
    expect send("ada", line) == corrected(1)
    expect readings(come_back("bo")) == ["1 urgent - [] The kitchen is closed."]

    urgency = "\"urgent\":{each(true, false)},\"key\""
    expect is_error(send("ada", line.replace(`"key"`, urgency)), "bad_request")
  })
}

test "a correction is refused for its sender, then its key and then its words, and leaves no trace" {
  link = german(["https://firma.de"])
  with_subscriber(english_reader, () => {
    scenarios.close("bo")
    for name in ["bo", "max"] { sign_in(name) }
    expect send("ada", publish_line("k", versions: kitchen_shut)) == published(1)
    for versions in [shut_today, link] {
      expect is_error(send("bo", correct_line("k", versions)), "not_an_author")
      expect is_error(send("max", correct_line("k", versions)), "no_such_notice")
      expect is_error(send("ada", correct_line("m", versions)), "no_such_notice")
    }

    expect is_error(send("ada", correct_line("k", link)), "no_words")
    expect send("max", publish_line("k", versions: shut_today)) == published(2)
    expect send("max", correct_line("k", german(["Küche zu."]))) == corrected(2)
    expect readings(send("bo", resume))
      == ["resumed", "1 practice 1 [zu] Die Küche ist zu.", "2 practice 1 [zu] Küche zu."]
    expect send("ada", publish_line("m")) == published(3)
  })
}

test "a correction brings nothing to someone who has acknowledged the notice, or subscribed since" {
  with_subscriber(english_reader, () => {
    scenarios.close("bo")
    expect send("ada", publish_line("k", versions: kitchen_shut)) == published(1)
    expect readings(come_back("bo")) == ["1 practice 1 [zu] Die Küche ist zu."]
    expect gists(send("bo", ack(1))) == ["acked"]
    sign_in("cy")
    subscribe("cy", english_reader)

    expect send("ada", correct_line("k", german(["Die Küche ist heute zu."]))) == corrected(1)
    expect send("ada", publish_line("m", versions: shut_today)) == published(2)
    for name in ["bo", "cy"] {
      expect readings(receive(name)) == ["2 practice 1 [zu] Heute zu."]
    }
  })
}

test "a learner who has been sent a notice keeps that version, however it's corrected" {
  with_subscriber(english_reader, () => {
    sign_in("cy")
    subscribe("cy", english_reader)
    scenarios.close("cy")

    // Bo and Cy are each sent the second version of a revision, and the last has no second.
    expect send("ada", publish_line("k", versions: misspelled)) == published(1)
    first = receive("bo")
    expect readings(first) == ["1 fallback - [] The kitchen is closed today."]
    expect send("ada", correct_line("k", bilingual("Reinigung bleibt.", "Shut."))) == corrected(1)
    expect readings(come_back("cy")) == ["1 fallback - [] Shut."]
    expect send("ada", correct_line("k", shut_today)) == corrected(1)
    for name in ["bo", "cy"] { expect receive(name) == "" }

    start([])
    expect come_back("bo-phone") == first
    expect readings(come_back("cy-phone")) == ["1 fallback - [] Shut."]
  })
}

test "the latest correction stands, and only the first publish can be repeated" {
  reworded = german(["Heute ist die Küche zu."])
  with_subscriber(english_reader, () => {
    scenarios.close("bo")
    expect send("ada", publish_line("k", versions: misspelled)) == published(1)
    for versions in [mended, reworded, reworded] {
      expect send("ada", correct_line("k", versions)) == corrected(1)
    }

    start([])
    sign_in("ada-later")
    expect send("ada-later", publish_line("k", versions: misspelled)) == published(1)
    for versions in [mended, reworded] {
      expect is_error(send("ada-later", publish_line("k", versions: versions)), "key_in_use")
    }

    expect readings(come_back("bo")) == ["1 practice 1 [zu] Heute ist die Küche zu."]
  })
}

test "a correction may go back to an earlier text, or change only the names" {
  (text, expected) = each(
    ("Heute zu.", "practice 1 [zu]"),
    ("Küche zu.", "practice 1 [zu]"),
    ("B204 zu.", "fallback 2 [zu b204]"),
  )
  with_subscriber(english_reader, () => {
    scenarios.close("bo")
    expect send("ada", publish_line("k", versions: shut_today)) == published(1)
    expect send("ada", correct_line("k", german(["Küche zu."]))) == corrected(1)
    expect send("ada", with_names(correct_line("k", german(["B204 zu."])), `["B204"]`))
      == corrected(1)
    expect send("ada", correct_line("k", german([text]))) == corrected(1)
    expect readings(come_back("bo")) == ["1 {expected} {text}"]
  })
}

test "a repeated correction needs no disk, and one that can't be saved changes nothing" {
  with_subscriber(english_reader, () => {
    scenarios.close("bo")
    expect send("ada", publish_line("k", versions: misspelled)) == published(1)
    expect send("ada", correct_line("k", mended)) == corrected(1)

    set_disk_fault(:full)
    expect send("ada", correct_line("k", mended)) == corrected(1)
    expect is_error(send("ada", correct_line("k", shut_today)), "unavailable")

    set_disk_fault(:ok)
    expect readings(come_back("bo")) == ["1 practice 1 [zu] Die Küche ist heute zu."]
  })
}
