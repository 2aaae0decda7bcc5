// The parts of a text that aren't vocabulary.
import json
import server/scenarios { start }
import ./helpers/clients { come_back, reading_of, receive, send, sign_in, with_subscriber }
import ./helpers/replies { is_error, published, readings }
import ./helpers/requests { english_reader, german, publish_line, version, with_names }

with scenarios

const anna_and_room = `["Anna Özdemir","B204"]`
const signed_text = "Die Küche B204 ist heute zu. Anna ÖZDEMIR"

fn signed_versions() -> Text {
  "[{version(signed_text)},{version("Kitchen B204 is closed today.", "en")}]"
}

test "a name doesn't count against the limit, if the author lists it" {
  with_subscriber(english_reader, () => {
    expect reading_of(with_names(publish_line("a", versions: signed_versions()), anna_and_room))
      == "1 practice 1 [zu] {signed_text}"
    expect reading_of(publish_line("b", versions: signed_versions()))
      == "2 fallback - [] Kitchen B204 is closed today."
  })
}

test "links and mail addresses don't count, without being listed" {
  (text, expected) = each(
    (
      "Die Küche ist zu: https://firma.de/plan?tag=3, WWW.firma.de, it-hilfe@firma.de.",
      "practice 1 [zu]",
    ),
    ("Heute https://firma.de/küche", "practice 1 [üche]"),
    ("Heute 看https://firma.de了", "fallback 2 [看 了]"),
    ("Die Küche ist tod@s zu.", "fallback 3 [zu tod s]"),
  )
  with_subscriber(english_reader, () => {
    expect reading_of(publish_line("a", versions: german([text]))) == "1 {expected} {text}"
  })
}

test "a word of the table counts even in a name, and so does another form of the name" {
  text = "Annas Küche ist zu. Anna Reinigung"
  with_subscriber(english_reader, () => {
    expect reading_of(with_names(publish_line("a", versions: german([text])), `["Anna Reinigung"]`))
      == "1 fallback 3 [zu Reinigung annas] {text}"
  })
}

test "a name makes a version neither harder nor easier" {
  with_subscriber(english_reader, () => {
    ordinary = publish_line("a", false, german(["Anna ist heute.", "Die Küche ist zu."]))
    expect reading_of(with_names(ordinary, anna_and_room)) == "1 practice 1 [zu] Die Küche ist zu."

    alarm = publish_line("b", true, german(["Anna Özdemir: B204 zu!", "Die Küche ist zu!"]))
    expect reading_of(with_names(alarm, anna_and_room)) == "2 urgent 1 [zu] Die Küche ist zu!"
  })
}

test "a draft with no word left, or with bad names, is sent to nobody and uses no id" {
  (text, names, code) = each(
    ("https://firma.de", "[]", "no_words"),
    ("Anna!", `["Anna"]`, "no_words"),
    ("Heute zu.", json.encode(List.filled(101, "Anna")), "bad_request"),
    ("Heute zu.", `[""]`, "bad_request"),
  )
  with_subscriber(english_reader, () => {
    expect is_error(
      send("ada", with_names(publish_line("a", versions: german([text])), names)),
      code,
    )
    expect receive("bo") == ""

    sign_in("ada-later")
    most = json.encode(List.filled(100, "ö".repeat(64)))
    expect send("ada-later", with_names(publish_line("a"), most)) == published(1)
  })
}

test "the names are part of a notice, even after a restart" {
  first = publish_line("a", versions: signed_versions())
  second = publish_line("b", versions: german(["Heute zu."]))
  with_subscriber(english_reader, () => {
    scenarios.close("bo")
    expect send("ada", with_names(first, anna_and_room)) == published(1)
    expect send("ada", second) == published(2)

    start([])
    sign_in("ada-later")
    expect send("ada-later", with_names(first, anna_and_room)) == published(1)
    for line in [
      with_names(first, `["B204","Anna Özdemir"]`),
      first,
      with_names(second, `["Bo"]`),
    ] {
      expect is_error(send("ada-later", line), "key_in_use")
    }

    expect send("ada-later", with_names(second, "[]")) == published(2)
    expect readings(come_back("bo-phone"))[0] == "1 practice 1 [zu] {signed_text}"
  })
}
