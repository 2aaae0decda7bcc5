// These tests run the real main on a simulated network, disk and clock.
import codec
import json
import sha256
import tasks
import server/scenarios {
  checkpoint, power_loss, send_sigterm, set_disk_fault, start, wait, write_bytes,
}
import ./protocol { Reply }
import ./scenes/helpers/clients {
  come_back, publish_range, reading_of, receive, reconnect, send, sign_in, subscribe,
  with_subscriber,
}
import ./scenes/helpers/replies {
  corrected, gists, is_error, previewed, published, readings, subscribed, unsubscribed, versions_of,
}
import ./scenes/helpers/requests {
  ack, advanced, beginner, bilingual, correct_line, english_reader, german, kitchen, preview_line,
  publish_line, resume, Student, subscribe_line, unsubscribe, version, with_names,
}

with scenarios

pub fn token_of(name: Str) -> Text { "{name}-0123456789abcdef" }

// Ada and Max are authors.
pub fn people_file() -> Text {
  [("ada", 2), ("max", 2), ("bo", 1), ("cy", 1)]
    .map(((name, role)) => "{name} {role} {token_of(name)}\n")
    .join("")
}

pub const demo_words: Str = embed "../demo/words.csv"
pub const arguments = "--listen 127.0.0.1:8090 --words words.csv --people people.txt --data data"

pub fn with_server(staff: Str = people_file(), words: Str = demo_words, scenario: fn()) {
  scenarios.run(
    main,
    settings: arguments.words().list(),
    files: [("people.txt", staff.bytes), ("words.csv", words.bytes)],
    scenario,
  )
}

// Unlike a disk fault, this leaves the store the space that it has set aside.
pub fn set_free_space(bytes: Int) {
  scenarios.main_host().edit_disk(disk => disk.free_bytes = bytes)
}

pub fn restart_with(words: Str) {
  send_sigterm()
  scenarios.write_file("words.csv", words)
  start([])
}

// ## Starting

test "the broker doesn't start with a bad table, or with a role that's unclear" {
  (words, staff, complaint) = each(
    ("language,word,forms\nde,,x\n", people_file(), "line 2 of the word table"),
    (demo_words, people_file() + "ada 1 {token_of("spare")}\n", "one role"),
    (demo_words, people_file() + "di 3 {token_of("di")}\n", "one role"),
  )
  files = [("words.csv", words.bytes), ("people.txt", staff.bytes)]
  scenarios.run(main, autostart: false, files: files, () => {
    result = scenarios.run_command(arguments)
    expect result.exit_code == 2 and result.stderr.contains(complaint)
  })
}

// ## Names and addresses

const anna_and_room = `["Anna Özdemir","B204"]`
const signed_text = "Die Küche B204 ist heute zu. Anna ÖZDEMIR"

fn signed_versions() -> Text {
  "[{version(signed_text)},{version("Kitchen B204 is closed today.", "en")}]"
}

test "a name doesn't count against the limit, if the author lists it" {
  with_subscriber(english_reader, () => {
    expect reading_of(with_names(publish_line("a", versions: signed_versions()), anna_and_room))
      == "1 practice 1 [zu] {signed_text}"
    expect reading_of(publish_line("b", versions: signed_versions()))
      == "2 fallback - [] Kitchen B204 is closed today."
  })
}

test "links and mail addresses don't count, without being listed" {
  (text, expected) = each(
    (
      "Die Küche ist zu: https://firma.de/plan?tag=3, WWW.firma.de, it-hilfe@firma.de.",
      "practice 1 [zu]",
    ),
    ("Heute https://firma.de/küche", "practice 1 [üche]"),
    ("Heute 看https://firma.de了", "fallback 2 [看 了]"),
    ("Die Küche ist tod@s zu.", "fallback 3 [zu tod s]"),
  )
  with_subscriber(english_reader, () => {
    expect reading_of(publish_line("a", versions: german([text]))) == "1 {expected} {text}"
  })
}

test "a word of the table counts even in a name, and so does another form of the name" {
  text = "Annas Küche ist zu. Anna Reinigung"
  with_subscriber(english_reader, () => {
    expect reading_of(with_names(publish_line("a", versions: german([text])), `["Anna Reinigung"]`))
      == "1 fallback 3 [zu Reinigung annas] {text}"
  })
}

test "a name makes a version neither harder nor easier" {
  with_subscriber(english_reader, () => {
    ordinary = publish_line("a", false, german(["Anna ist heute.", "Die Küche ist zu."]))
    expect reading_of(with_names(ordinary, anna_and_room)) == "1 practice 1 [zu] Die Küche ist zu."

    alarm = publish_line("b", true, german(["Anna Özdemir: B204 zu!", "Die Küche ist zu!"]))
    expect reading_of(with_names(alarm, anna_and_room)) == "2 urgent 1 [zu] Die Küche ist zu!"
  })
}

test "a draft with no word left, or with bad names, is sent to nobody and uses no id" {
  (text, names, code) = each(
    ("https://firma.de", "[]", "no_words"),
    ("Anna!", `["Anna"]`, "no_words"),
    ("Heute zu.", json.encode(List.filled(101, "Anna")), "bad_request"),
    ("Heute zu.", `[""]`, "bad_request"),
  )
  with_subscriber(english_reader, () => {
    expect is_error(
      send("ada", with_names(publish_line("a", versions: german([text])), names)),
      code,
    )
    expect receive("bo") == ""

    sign_in("ada-later")
    most = json.encode(List.filled(100, "ö".repeat(64)))
    expect send("ada-later", with_names(publish_line("a"), most)) == published(1)
  })
}

test "the names are part of a notice, even after a restart" {
  first = publish_line("a", versions: signed_versions())
  second = publish_line("b", versions: german(["Heute zu."]))
  with_subscriber(english_reader, () => {
    scenarios.close("bo")
    expect send("ada", with_names(first, anna_and_room)) == published(1)
    expect send("ada", second) == published(2)

    start([])
    sign_in("ada-later")
    expect send("ada-later", with_names(first, anna_and_room)) == published(1)
    for line in [
      with_names(first, `["B204","Anna Özdemir"]`),
      first,
      with_names(second, `["Bo"]`),
    ] {
      expect is_error(send("ada-later", line), "key_in_use")
    }

    expect send("ada-later", with_names(second, "[]")) == published(2)
    expect readings(come_back("bo-phone"))[0] == "1 practice 1 [zu] {signed_text}"
  })
}

// ## Previews

fn room_versions() -> Text {
  versions = [
    version("Die Küche B204 ist zu."),
    version("B204 bleibt wegen Umbau geschlossen. Anna", level: "b1"),
    version("Kitchen B204 is shut.", "en"),
  ]
  "[{versions.join(",")}]"
}

const room = `["B204"]`

test "a preview shows the choice, and the words that count in each version" {
  reports = `"versions":[{"unfamiliar":1,"new_words":["zu"],"unlisted":[]},`
    + `{"unfamiliar":5,"new_words":["bleiben","wegen","umbau","schließen","anna"],`
    + `"unlisted":["umbau","anna"]},{"new_words":[],"unlisted":["shut"]}]}`
  with_subscriber(english_reader, () => {
    expect send("ada", with_names(preview_line(room_versions()), room))
      == `{"type":"previewed","chosen":1,"reason":"practice",`
        + `"glossary":[{"word":"zu","meaning":"shut; to"}],`
        + reports
    expect send("ada", with_names(preview_line(room_versions(), urgent: true), room))
      == `{"type":"previewed","chosen":3,"reason":"urgent","glossary":[],` + reports

    bolder = preview_line(room_versions(), learner: Student { ..english_reader, limit: 4 })
    expect previewed(send("ada", with_names(bolder, `["B204","Anna"]`))).chosen == 2
  })
}

test "a preview's lists stop at 100 words, and a known word may be unlisted" {
  words = List.filled_by(102, i => "w{i}")
  versions = german(["Reinigungen {words.join(" ").upper_ascii()}"])
  with_subscriber(english_reader, () => {
    reply =
      previewed(send("ada", preview_line(versions, learner: Student { ..beginner, known: ["w0"] })))
    expect reply.versions[0].unfamiliar == 102 and reply.glossary.size == 10
    expect reply.versions[0].new_words == ["Reinigung"] + words[1..100]
    expect reply.versions[0].unlisted == words[..100]
  })
}

test "a preview is refused for its sender, then its draft and then its learner, and leaves no trace" {
  line = with_names(preview_line(room_versions()), room)
  unreadable = line.replace(`["en"]`, "[]")
  wordless = unreadable.replace(room_versions(), german(["B204"]))
  with_subscriber(english_reader, () => {
    for it in [line, wordless] { expect is_error(send("bo", it), "not_an_author") }
    expect is_error(send("ada", unreadable), "no_preferred_language")
    expect is_error(send("ada", wordless), "no_words")
    expect is_error(send("ada", line.replace(`["en"]`, `["de"]`)), "practice_is_preferred")
    expect is_error(send("ada", line.replace(`{"de":`, `{"en":`)), "no_word_list")
    expect is_error(send("ada", line.replace(`{"de":`, `{"sv":[],"de":`)), "unknown_language")
    expect gists(send("ada", line)) == ["previewed"]
    expect is_error(send("ada", resume), "not_subscribed")

    expect send("ada", with_names(publish_line("a", versions: room_versions()), room))
      == published(1)
    expect readings(receive("bo")) == ["1 practice 1 [zu] Die Küche B204 ist zu."]
  })
}

test "a preview needs no disk, and it and the author's own subscription ignore each other" {
  line = preview_line(kitchen)
  with_server(() => {
    for name in ["ada", "ada-desk", "max"] { sign_in(name) }
    reply = send("ada", line)
    expect previewed(reply).chosen == 1
    subscribe("ada", advanced)

    set_disk_fault(:full, optional: true)
    for name in ["ada", "ada-desk"] { expect send(name, line) == reply }

    set_disk_fault(:ok)
    expect send("max", publish_line("a")) == published(1)
    expect gists(receive("ada")) == ["1 practice de b1"] and receive("ada-desk") == ""
  })
}

// Besides a link, each is a form in demo/words.csv or a word that it lacks.
table Scrap | text: Str {
  kitchen   | "Küchen"
  be        | "ist"
  shut      | "ZU"
  today     | "today"
  anna      | "Anna"
  room      | "B204"
  link      | "www.firma.de/zu"
}

type Scraps = List<Scrap> where it.size <= 3
type Tongue = de | en | fr
data Sketch { tongue: Tongue, is_hard: Bool, first: Scrap, rest: Scraps }
type Sketches = List<Sketch> where 1 <= it.size <= 3
type Limit = Int where 0 <= it <= 4

fn texts_of(scraps: [Scrap]) -> List<Text> { scraps.map(it => copy it.text) }

fn Sketch.text(self) -> Text { texts_of([@first] + @rest).join(" ") }

fn Sketch.version(self) -> Text {
  version(@text(), @tongue.name, if @is_hard { "b1" } else { "a1" })
}

test "a preview agrees with what its learner gets once the draft is published" (
  sketches: Sketches,
  named: Scraps,
  known: Scraps,
  limit: Limit,
  urgent: Bool,
) {
  set_time_limit(120s)
  versions = "[{sketches.map(it => it.version()).join(",")}]"
  names = json.encode(texts_of(named))
  bo = Student { ..beginner, known: texts_of(known), limit }
  with_server(() => {
    for name in ["ada", "bo"] { sign_in(name) }
    line = with_names(preview_line(versions, urgent, bo), names)
    reply = send("ada", line)
    expect gists(send("bo", subscribe_line(bo))) == ["subscribed"] and send("ada", line) == reply

    outcome = send("ada", with_names(publish_line("a", urgent, versions), names))
    if is_error(reply, "no_words") {
      expect outcome == reply
      return
    }

    expect outcome == published(1)
    :notice(sent) = json.decode<Reply>(receive("bo")) else panic("Bo should get a notice")
    shown = previewed(reply)
    expect version(sent.text, sent.language, sent.level.name)
      == sketches[shown.chosen - 1].version()
    expect (sent.reason, sent.glossary) == (shown.reason, shown.glossary)
    expect sent.unfamiliar == shown.versions[shown.chosen - 1].unfamiliar

    // What's unlisted is what the table lacks in that language, less the names and the link.
    for at, sketch in sketches {
      lacked = Set.of([sketch.first] + sketch.rest).keys().filter(scrap => match scrap {
        :link => false
        :anna | :room => true
        :today => sketch.tongue is not :en
        :kitchen | :be | :shut => sketch.tongue is not :de
      })

      expect shown.versions[at].unlisted
        == lacked.filter(scrap => not named.has(scrap)).map(scrap => scrap.text.lower_ascii())
    }
  })
}

// ## Corrections

const misspelled: Text = bilingual("Die Küche ist huete zu.", "The kitchen is closed today.")
const mended: Text = misspelled.replace("huete", "heute")
const kitchen_shut: Text = german(["Die Küche ist zu."])
const shut_today: Text = german(["Heute zu."])

test "a learner who was away gets just the corrected notice, with no mark on it" {
  with_subscriber(english_reader, () => {
    scenarios.close("bo")
    expect send("ada", publish_line("k", versions: misspelled)) == published(1)
    expect send("ada", correct_line("k", mended)) == corrected(1)

    expect come_back("bo")
      == `{"type":"notice","id":1,"author":"ada","reason":"practice","language":"de","level":"a1",`
        + `"text":"Die Küche ist heute zu.","unfamiliar":1,`
        + `"glossary":[{"word":"zu","meaning":"shut; to"}]}`
  })
}

test "a corrected notice keeps its place, and uses no new id" {
  harder = bilingual("Die Küche bleibt wegen Reinigung geschlossen.", "The kitchen is closed.")
  with_subscriber(english_reader, () => {
    scenarios.close("bo")
    expect send("ada", publish_line("k", versions: kitchen_shut)) == published(1)
    expect send("ada", publish_line("m", versions: shut_today)) == published(2)
    expect send("ada", correct_line("k", harder)) == corrected(1)
    expect readings(come_back("bo"))
      == ["1 fallback - [] The kitchen is closed.", "2 practice 1 [zu] Heute zu."]
    expect send("ada", publish_line("n")) == published(3)
  })
}

test "a correction replaces the names, and leaving them out means none" {
  with_subscriber(english_reader, () => {
    scenarios.close("bo")
    for at, key in ["k", "m"] {
      line = publish_line(key, versions: german(["Die Küche B204 ist zu."]))
      expect send("ada", with_names(line, room)) == published(at + 1)
    }

    moved = with_names(correct_line("k", german(["Die Küche B205 ist zu."])), `["B205"]`)
    expect send("ada", moved) == corrected(1)
    expect send("ada", correct_line("m", german(["B204 ist zu."]))) == corrected(2)
    expect readings(come_back("bo"))
      == ["1 practice 1 [zu] Die Küche B205 ist zu.", "2 fallback 2 [zu b204] B204 ist zu."]
  })
}

test "a corrected notice keeps its urgency, which a correction can't give" {
  line = correct_line("k", bilingual("Die Küche ist zu.", "The kitchen is closed."))
  with_subscriber(english_reader, () => {
    scenarios.close("bo")
    expect send("ada", publish_line("k", true, kitchen_shut)) == published(1)
    expect send("ada", line) == corrected(1)
    expect readings(come_back("bo")) == ["1 urgent - [] The kitchen is closed."]

    urgency = "\"urgent\":{each(true, false)},\"key\""
    expect is_error(send("ada", line.replace(`"key"`, urgency)), "bad_request")
  })
}

test "a correction is refused for its sender, then its key and then its words, and leaves no trace" {
  link = german(["https://firma.de"])
  with_subscriber(english_reader, () => {
    scenarios.close("bo")
    for name in ["bo", "max"] { sign_in(name) }
    expect send("ada", publish_line("k", versions: kitchen_shut)) == published(1)
    for versions in [shut_today, link] {
      expect is_error(send("bo", correct_line("k", versions)), "not_an_author")
      expect is_error(send("max", correct_line("k", versions)), "no_such_notice")
      expect is_error(send("ada", correct_line("m", versions)), "no_such_notice")
    }

    expect is_error(send("ada", correct_line("k", link)), "no_words")
    expect send("max", publish_line("k", versions: shut_today)) == published(2)
    expect send("max", correct_line("k", german(["Küche zu."]))) == corrected(2)
    expect readings(send("bo", resume))
      == ["resumed", "1 practice 1 [zu] Die Küche ist zu.", "2 practice 1 [zu] Küche zu."]
    expect send("ada", publish_line("m")) == published(3)
  })
}

test "a correction brings nothing to someone who has acknowledged the notice, or subscribed since" {
  with_subscriber(english_reader, () => {
    scenarios.close("bo")
    expect send("ada", publish_line("k", versions: kitchen_shut)) == published(1)
    expect readings(come_back("bo")) == ["1 practice 1 [zu] Die Küche ist zu."]
    expect gists(send("bo", ack(1))) == ["acked"]
    sign_in("cy")
    subscribe("cy", english_reader)

    expect send("ada", correct_line("k", german(["Die Küche ist heute zu."]))) == corrected(1)
    expect send("ada", publish_line("m", versions: shut_today)) == published(2)
    for name in ["bo", "cy"] {
      expect readings(receive(name)) == ["2 practice 1 [zu] Heute zu."]
    }
  })
}

test "a learner who has been sent a notice keeps that version, however it's corrected" {
  with_subscriber(english_reader, () => {
    sign_in("cy")
    subscribe("cy", english_reader)
    scenarios.close("cy")

    // Bo and Cy are each sent the second version of a revision, and the last has no second.
    expect send("ada", publish_line("k", versions: misspelled)) == published(1)
    first = receive("bo")
    expect readings(first) == ["1 fallback - [] The kitchen is closed today."]
    expect send("ada", correct_line("k", bilingual("Reinigung bleibt.", "Shut."))) == corrected(1)
    expect readings(come_back("cy")) == ["1 fallback - [] Shut."]
    expect send("ada", correct_line("k", shut_today)) == corrected(1)
    for name in ["bo", "cy"] { expect receive(name) == "" }

    start([])
    expect come_back("bo-phone") == first
    expect readings(come_back("cy-phone")) == ["1 fallback - [] Shut."]
  })
}

test "the latest correction stands, and only the first publish can be repeated" {
  reworded = german(["Heute ist die Küche zu."])
  with_subscriber(english_reader, () => {
    scenarios.close("bo")
    expect send("ada", publish_line("k", versions: misspelled)) == published(1)
    for versions in [mended, reworded, reworded] {
      expect send("ada", correct_line("k", versions)) == corrected(1)
    }

    start([])
    sign_in("ada-later")
    expect send("ada-later", publish_line("k", versions: misspelled)) == published(1)
    for versions in [mended, reworded] {
      expect is_error(send("ada-later", publish_line("k", versions: versions)), "key_in_use")
    }

    expect readings(come_back("bo")) == ["1 practice 1 [zu] Heute ist die Küche zu."]
  })
}

test "a correction may go back to an earlier text, or change only the names" {
  (text, expected) = each(
    ("Heute zu.", "practice 1 [zu]"),
    ("Küche zu.", "practice 1 [zu]"),
    ("B204 zu.", "fallback 2 [zu b204]"),
  )
  with_subscriber(english_reader, () => {
    scenarios.close("bo")
    expect send("ada", publish_line("k", versions: shut_today)) == published(1)
    expect send("ada", correct_line("k", german(["Küche zu."]))) == corrected(1)
    expect send("ada", with_names(correct_line("k", german(["B204 zu."])), room)) == corrected(1)
    expect send("ada", correct_line("k", german([text]))) == corrected(1)
    expect readings(come_back("bo")) == ["1 {expected} {text}"]
  })
}

test "a repeated correction needs no disk, and one that can't be saved changes nothing" {
  with_subscriber(english_reader, () => {
    scenarios.close("bo")
    expect send("ada", publish_line("k", versions: misspelled)) == published(1)
    expect send("ada", correct_line("k", mended)) == corrected(1)

    set_disk_fault(:full)
    expect send("ada", correct_line("k", mended)) == corrected(1)
    expect is_error(send("ada", correct_line("k", shut_today)), "unavailable")

    set_disk_fault(:ok)
    expect readings(come_back("bo")) == ["1 practice 1 [zu] Die Küche ist heute zu."]
  })
}

// ## Other scripts

const the_english = "fallback - [] In English."

// Ada publishes a text, and this returns the reading that Bo, who is this student, gets.
fn Student.gets(self, text: Str, names: [Text] = []) -> Text {
  key = codec.hex(sha256.sha256(text))
  reading_of(with_names(publish_line(key, versions: @versions(text)), json.encode(names)))
}

// Shortens the preview of a text to the form "2 [new words] [unlisted words]".
fn Student.preview(self, text: Str, names: [Text] = []) -> Text {
  line = preview_line(@versions(text), learner: self)
  report = previewed(send("ada", with_names(line, json.encode(names)))).versions[0]
  count = report.unfamiliar else panic("a student has a word list")
  "{count} [{report.new_words.join(" ")}] [{report.unlisted.join(" ")}]"
}

test "a Chinese name hides its letters only where they're written together" {
  bo = Student { language: "zh", known: ["今天", "很"] }
  with_subscriber(bo, ["zh,今天,,today,", "zh,很,,very,"], () => {
    expect bo.gets("王高明今天很高", ["王高明"]) == "1 {the_english}"
    expect bo.preview("王高明今天很高", ["王高明"]) == "1 [高] [高]"
    expect bo.gets("今天王高明", ["王高明"]) == "2 practice 0 [] 今天王高明"
    expect bo.preview("高明今天", ["王高明"]) == "2 [高 明] [高 明]"
    expect bo.preview("高明今天", ["王 高明"]) == "0 [] []"
  })
}

test "a word of the table counts inside a Chinese name, or across its end" {
  bo = Student { language: "zh", known: ["今天", "明天"] }
  with_subscriber(
    bo,
    ["zh,今天,,today,", "zh,很,,very,", "zh,高,,tall,", "zh,明天,,tomorrow,"],
    () => {
      for text in ["王高明今天", "王高明天"] { expect bo.preview(text, ["王高明"]) == "1 [高] []" }
    },
  )
}

const thai_and_japanese: List<Text> = ["th,วันนี้,,today,", "ja,です,,to be,"]

test "a Thai name doesn't hide other words that have its letters" {
  bo = Student { language: "th", known: ["วันนี้"] }
  with_subscriber(bo, thai_and_japanese, () => {
    expect bo.gets("วันนี้ยามสมชายมาสาย", ["สมชาย"]) == "1 {the_english}"
    expect bo.preview("วันนี้ยามสมชายมาสาย", ["สมชาย"]) == "4 [ย า ม ส] [ย า ม ส]"
    expect bo.gets("วันนี้สมชาย", ["สมชาย"]) == "2 practice 0 [] วันนี้สมชาย"
  })
}

test "a hiragana name doesn't hide another word, in a preview or a correction" {
  bo = Student { language: "ja", known: ["です"] }
  with_subscriber(bo, thai_and_japanese, () => {
    expect bo.preview("さくら さら です", ["さくら"]) == "2 [さ ら] [さ ら]"

    scenarios.close("bo")
    expect send("ada", publish_line("k", versions: bo.versions("です"))) == published(1)
    line = with_names(correct_line("k", bo.versions("さくら さら です")), `["さくら"]`)
    expect send("ada", line) == corrected(1)
    expect readings(come_back("bo")) == ["1 {the_english}"]
  })
}

test "a Greek word that the table lacks keeps its final sigma" {
  bo = Student { language: "el", known: ["και"], limit: 2 }
  with_subscriber(bo, ["el,και,,and,"], () => {
    expect bo.gets("Καφές και χυμός") == "1 practice 2 [καφές χυμός] Καφές και χυμός"
    expect bo.preview("Καφές και χυμός") == "2 [καφές χυμός] [καφές χυμός]"
    expect bo.preview("ΚΑΦΈΣ και καφές") == "1 [καφές] [καφές]"
    expect Student { ..bo, known: ["και", "καφέσ"] }.preview("ΚΑΦΈΣ και καφές") == "0 [] [καφές]"
  })
}

test "an ignored entry is spelled as it was first listed, in lower case" {
  (known, ignored) = each<(List<Text>, Str)>(
    (["και", "καλός φίλος"], "καλός φίλος"),
    (["ΚΑΛΌΣ  ΦΊΛΟΣ", "καλόσ φίλοσ"], "καλός φίλος"),
    (["καλόσ φίλοσ", "καλός φίλος"], "καλόσ φίλοσ"),
    (["خانه\u{200c}ها و"], "خانه\u{200c}ها و"),
  )
  with_subscriber(rows: ["el,και,,and,"], () => {
    expect send("bo", subscribe_line(Student { language: "el", known }))
      == "\{\"type\":\"subscribed\",\"ignored\":[{json.quote(ignored)}]}"
  })
}

test "a Persian word that the table lacks keeps its letters apart" {
  houses = "خانه\u{200c}ها"
  bo = Student { language: "fa", known: ["و"], limit: 1 }
  with_subscriber(bo, ["fa,و,,and,"], () => {
    expect bo.gets(houses) == "1 practice 1 [{houses}] {houses}"
    for entry in [houses, "خانهها"] {
      expect Student { ..bo, known: ["و", entry] }.preview(houses) == "0 [] [{houses}]"
    }

    expect Student {}.preview("B204 Straße") == "2 [b204 straße] [b204 straße]"
  })
}

// A part of a word: how it's typed, how it's shown, and what makes two spellings one word. Several
// change their size between those.
table Glyph     | typed: Str         | shown: Str | key: Str | is_letter: Bool {
  capital_sigma | "Σ"                | "σ"        | "σ"      | true
  sigma         | "σ"                | "σ"        | "σ"      | true
  final_sigma   | "ς"                | "ς"        | "σ"      | true
  accented      | "Α\u{301}"         | "ά"        | "ά"      | true
  dotted        | "İ"                | "i"        | "i"      | true
  sharp_s       | "ẞ"                | "ß"        | "ß"      | true
  hangul        | "\u{1112}\u{1161}" | "하"       | "하"     | true
  persian       | "ه"                | "ه"        | "ه"      | true
  digit         | "2"                | "2"        | "2"      | false
  non_joiner    | "\u{200c}"         | "\u{200c}" | ""       | false
  joiner        | "\u{200d}"         | "\u{200d}" | ""       | false
  soft_hyphen   | "\u{ad}"           | ""         | ""       | false
}

// What comes after a word. None of it is a word, or a part of one.
table Break       | typed: Str {
  spaces          | " \t "
  stop            | "."
  stray_joiner    | " \u{200c} "
  joiner_in_front | "-\u{200d}"
  emoji           | "👩🏽\u{200d}🍳"
  link            | " www.firma.de "
}

type Glyphs = List<Glyph> where it.size <= 3
data Scribble { first: Glyph, rest: Glyphs, after: Break } where first.is_letter
type Scribbles = List<Scribble> where 1 <= it.size <= 5

fn Scribble.glyphs(self) -> List<Glyph> { [@first] + @rest }
fn Scribble.typed(self) -> Text { @glyphs().map(it => it.typed).join("") }
fn Scribble.key(self) -> Text { @glyphs().map(it => it.key).join("") }

fn Scribble.shown(self) -> Text {
  glyphs = @glyphs()
  last = glyphs.find_last_where(it => not it.key.is_empty()) else panic("it begins with a letter")
  var parts = glyphs.map(it => copy it.shown)
  if glyphs[last] is :capital_sigma and glyphs.count(it => it.is_letter) > 1 { parts[last] = "ς" }
  parts.join("")
}

test "every list shows a word in lower case, but otherwise as it's first written" (
  scribbles: Scribbles,
) {
  set_time_limit(120s)
  var firsts = Map<Text, Text>()
  for it in scribbles { _ = firsts.get_or_insert(it.key(), it.shown()) }
  shown = firsts.values().join(" ")
  text = scribbles.map(it => it.typed() + it.after.typed).join("")

  bo = Student { limit: 5 }
  with_subscriber(bo, () => {
    expect bo.preview(text) == "{firsts.size} [{shown}] [{shown}]"
    expect bo.gets(text) == "1 practice {firsts.size} [{shown}] {text}"

    phrases = Student { ..bo, known: scribbles.map(it => "{it.typed()} ZU") }
    :subscribed(reply) =
      json.decode<Reply>(send("bo", subscribe_line(phrases))) else panic("Bo should be subscribed")
    expect reply.ignored == firsts.values().map(word => "{word} zu")
  })
}

// ## A changed word table

// Here "dicht" is a form of "zu", which has a new meaning, and "ist heute" is one word.
fn edited_words() -> Text {
  demo_words.replace("de,zu,,shut; to,", "de,zu,dicht,closed,") + "de,ist heute,,is today,\n"
}

test "a new table doesn't change a version that has been chosen, or its glossary" {
  with_subscriber(() => {
    expect send("ada", publish_line("a")) == published(1)
    first = receive("bo")
    expect first.contains("shut; to")

    restart_with(each(edited_words(), "language,word,forms\n"))
    sign_in("ada-later")
    expect send("ada-later", publish_line("a")) == published(1)
    expect come_back("bo-phone") == first
  })
}

test "a new table splits only later notices, but it reads the lists and explains the words" {
  with_subscriber(() => {
    sign_in("cy")
    subscribe("cy", Student { ..beginner, known: beginner.known + ["dicht"], limit: 0 })
    for name in ["bo", "cy"] { scenarios.close(name) }
    expect send("ada", publish_line("a")) == published(1)

    restart_with(edited_words())
    sign_in("ada-later")
    expect send("ada-later", publish_line("b")) == published(2)

    // The two have the same text, but only the second has the word "ist heute".
    lines = come_back("bo-phone")
    expect gists(lines) == ["1 practice de a1", "2 fallback en b1"]
    expect lines.contains(`"unfamiliar":1,"glossary":[{"word":"zu","meaning":"closed"}]`)

    // By the old table, Cy didn't know "zu".
    expect gists(come_back("cy-phone")) == ["1 practice de a1", "2 fallback en b1"]
  })
}

test "a retry gets its id, even if a new table leaves it no word" {
  line = with_names(publish_line("a", versions: german(["Reinigung!"])), `["Anna Reinigung"]`)
  with_subscriber(english_reader, () => {
    scenarios.close("bo")
    expect send("ada", line) == published(1)

    restart_with(demo_words.replace("de,Reinigung,Reinigungen,cleaning,nettoyage\n", ""))
    for name in ["ada-later", "max"] { sign_in(name) }
    expect send("ada-later", line) == published(1)

    // None of these is a retry.
    expect is_error(send("max", line), "no_words")
    for was, now in Map.of_pairs([(`"a"`, `"b"`), ("false", "true"), ("!", "?"), ("Anna", "Bo")]) {
      expect is_error(send("ada-later", line.replace(was, now)), "no_words")
    }

    expect readings(come_back("bo-phone")) == ["1 practice 1 [reinigung] Reinigung!"]
  })
}

test "a repeated correction gets the same reply, even if a new table leaves it no word" {
  names = `["Anna Reinigung"]`
  line = with_names(correct_line("k", german(["Reinigung!"])), names)
  with_subscriber(english_reader, () => {
    scenarios.close("bo")
    expect send("ada", publish_line("k")) == published(1)
    expect send("ada", line) == corrected(1)

    restart_with(demo_words.replace("de,Reinigung,Reinigungen,cleaning,nettoyage\n", ""))
    sign_in("ada-later")
    expect send("ada-later", line) == corrected(1)

    // None of these is a retry.
    for was, now in Map.of_pairs([
      ("!", "?"),
      ("Anna", "Bo"),
      (`"correct"`, `"publish","urgent":false`),
    ]) {
      expect is_error(send("ada-later", line.replace(was, now)), "no_words")
    }

    expect readings(come_back("bo")) == ["1 practice 1 [reinigung] Reinigung!"]
  })
}

test "a new table splits a new correction, even to the same text, but not a repeated one" {
  with_subscriber(english_reader, () => {
    scenarios.close("bo")
    for key in ["k", "m"] { _ = send("ada", publish_line(key, versions: mended)) }
    expect send("ada", correct_line("k", mended)) == corrected(1)

    restart_with(edited_words())
    sign_in("ada-later")
    expect send("ada-later", correct_line("k", mended)) == corrected(1)
    expect send("ada-later", correct_line("m", mended)) == corrected(2)

    // Only the second has the word "ist heute".
    expect gists(come_back("bo")) == ["1 practice de a1", "2 fallback en a1"]
  })
}

test "a corrected notice's words keep their spelling, even those that a new table has lost" {
  bo = Student { language: "el", limit: 3 }
  with_subscriber(bo, ["el,Καφές,καφέδες,coffee,", "el,χυμός,,juice,"], () => {
    scenarios.close("bo")
    expect send("ada", publish_line("k")) == published(1)
    expect send("ada", correct_line("k", bo.versions("Καφέδες, ΧΥΜΌΣ, πάγος"))) == corrected(1)

    restart_with(demo_words)
    expect readings(come_back("bo")) == ["1 practice 3 [καφές χυμός πάγος] Καφέδες, ΧΥΜΌΣ, πάγος"]
  })
}

test "a learner still gets their notices if the table loses their language" {
  with_subscriber(() => {
    scenarios.close("bo")
    expect send("ada", publish_line("a")) == published(1)

    // Without the table, "die" and "ist" aren't forms of the words that Bo listed.
    restart_with("language,word,forms\n")
    sign_in("ada-later")
    expect send("ada-later", publish_line("b")) == published(2)
    expect gists(come_back("bo-phone")) == ["1 practice de a1", "2 fallback en b1"]
    expect is_error(send("bo-phone", subscribe_line(beginner)), "unknown_language")
  })
}

// ## Generated histories

// Each has a word list and a limit, which lead to one version of `kitchen`.
table Skill | known: [Text]  | limit: Int | gets: Str {
  novice    | []             | 1          | "fallback en b1"
  daring    | []             | 6          | "practice de b1"
  learning  | beginner.known | 1          | "practice de a1"
  careful   | beginner.known | 0          | "fallback en b1"
  fluent    | advanced.known | 1          | "practice de b1"
}

fn Skill.student(self) -> Student { Student { ..beginner, known: @known, limit: @limit } }

// Each gives the versions of `kitchen` its own levels, which show in what a learner gets.
table Edition | easy: Str | hard: Str {
  original    | "a1"      | "b1"
  raised      | "a2"      | "b2"
  highest     | "c1"      | "c2"
}

fn Edition.relabel(self, text: Str) -> Text { text.replace("a1", @easy).replace("b1", @hard) }

type Learner = bo | cy
type SmallId = Int where 0 <= it <= 4
type Deed = subscribe(Skill) | resume | ack(SmallId) | unsubscribe | reconnect

type Action =
  | publish(urgent: Bool)
  | correct(SmallId, Edition)
  | repeat_first_publish
  | act(Learner, Deed)
  | lose_power
  | fill_disk
  | free_disk

type ActionWithRoom = Action where it is not :fill_disk | :free_disk
type Actions = List<ActionWithRoom> where it.size <= 16

// Both learners are subscribed, and are owed one notice. Bo has been sent it, and Cy hasn't.
const opening: List<Action> = [
  :act(:bo, :subscribe(:learning)),
  :act(:cy, :subscribe(:fluent)),
  :act(:cy, :reconnect),
  :publish(urgent: false),
]

const everyone: List<Text> = ["ada", "bo", "cy"]

// Returns the lines that each person is sent as a result, by their name, after the pause and half a
// second of listening. A notice's key is its id.
fn perform(action: Action, latest: Int, pause: Duration = 0s) -> Map<Text, Text> {
  var heard = Map<Text, Text>()
  match action {
    :publish(urgent) => heard["ada"] = send("ada", publish_line("{latest + 1}", urgent))
    :correct(id, edition) =>
      heard["ada"] = send("ada", correct_line("{id}", edition.relabel(kitchen)))
    :repeat_first_publish => heard["ada"] = send("ada", publish_line("1"))
    :act(who, :subscribe(skill)) =>
      heard[who.name] = send(who.name, subscribe_line(skill.student()))
    :act(who, :resume) => heard[who.name] = send(who.name, resume)
    :act(who, :ack(id)) => heard[who.name] = send(who.name, ack(id))
    :act(who, :unsubscribe) => heard[who.name] = send(who.name, unsubscribe)
    :act(who, :reconnect) => reconnect(who.name)
    :lose_power => {
      power_loss()
      start([])
      for name in everyone { reconnect(name) }
    }
    :fill_disk => set_free_space(0)
    :free_disk => set_free_space(1 << 30)
  }

  if is_error(heard.get("ada") else "", "unavailable") { reconnect("ada") }
  wait(pause)
  Map.of(everyone, name => {
    later = write_bytes(name, "", 500ms)
    expect not later.is_closed()
    (copy name, copy "{heard.get(name) else ""}\n{later.bytes().utf8_lossy()}".trim())
  })
}

// A notice that a learner hasn't acknowledged. `version` is none until it's first sent.
data Owed {
  id: Int,
  urgent: Bool,
  edition: Edition = :original,
  version: Text? = none,
  is_sent: Bool = false,
}

// A model of one learner, which knows nothing of the others.
data Inbox { skill: Skill? = none, owed: List<Owed> = [], is_receiving: Bool = false }

// Returns the gist of the reply, if there is one.
fn Inbox.act(edit self, deed: Deed, latest: Int) -> Text? {
  match deed {
    :reconnect => {
      @is_receiving = false
      for edit it in @owed { it.is_sent = false }
      none
    }
    :subscribe(skill) => {
      @skill = skill
      @is_receiving = true
      "subscribed"
    }
    _ if @skill is none => "not_subscribed"
    :resume => {
      @is_receiving = true
      "resumed"
    }
    :ack(id) if id > latest or @owed.any(it => it.id <= id and it.version is none) => "not_sent"
    :ack(id) => {
      @owed.retain(it => it.id > id)
      "acked"
    }
    :unsubscribe => {
      self = Inbox {}
      "unsubscribed"
    }
  }
}

fn Inbox.deliver(edit self, has_room: Bool) -> List<Text> {
  var sent = List<Text>()
  skill = @skill else return []
  for edit it in @owed {
    if it.is_sent or not @is_receiving { continue }
    if it.version is none and not has_room { break }
    version: Text =
      it.version else it.edition.relabel(if it.urgent { "urgent en b1" } else { skill.gets })
    sent.push("{it.id} {version}")
    it.version = version
    it.is_sent = true
  }

  sent
}

// Returns the gists of what this inbox's owner is sent. `latest` counts a notice that the action
// has published.
fn Inbox.follow(
  edit self,
  owner: Learner,
  action: Action,
  latest: Int,
  has_room: Bool,
) -> List<Text> {
  var replies = List<Text>()
  match action {
    :publish(urgent) => if has_room and @skill is not none {
      @owed.push(Owed { id: latest, urgent })
    }
    :correct(id, edition) => if edit @owed.first_where(it => it.id == id) is some(owed) {
      owed.edition = edition
    }
    :act(who, deed) => if who == owner and @act(deed, latest) is some(reply) { replies.push(reply) }
    :lose_power => _ = @act(:reconnect, latest)
    :repeat_first_publish | :fill_disk | :free_disk => {}
  }

  replies + @deliver(has_room)
}

// Takes each action in a new broker and in the model, and compares what everyone is sent.
fn expect_agreement(actions: [Action], pause: Duration = 0s) {
  with_server(() => {
    for name in everyone { sign_in(name) }
    var inboxes = [Inbox {}, Inbox {}], latest = 0, has_room = true
    for action in actions {
      heard = perform(action, latest, pause)
      if action is :fill_disk | :free_disk { has_room = action is :free_disk }
      if action is :publish(_) and has_room { latest += 1 }
      match action {
        :publish(_) if has_room => expect heard["ada"] == published(latest)
        :publish(_) => expect is_error(heard["ada"], "unavailable")
        :repeat_first_publish => expect heard["ada"] == published(1)
        :correct(id, _) if 1 <= id <= latest => expect heard["ada"] == corrected(id)
        :correct(_, _) => expect is_error(heard["ada"], "no_such_notice")
        :act(_, _) | :lose_power | :fill_disk | :free_disk => expect heard["ada"] == ""
      }

      for learner in Learner.all {
        expected = inboxes[Int(learner)].follow(learner, action, latest, has_room)
        expect gists(heard[learner.name]) == expected
      }
    }
  })
}

test "what each learner is sent agrees with a plain list of what they're owed" (actions: Actions) {
  set_time_limit(120s)
  expect_agreement(opening + actions)
}

// A deed that adds no data, and so has to work in a full broker.
type Modest = Deed where it is not :subscribe(_)

// The actions that the model can follow while the disk is full.
type Episode = act(Learner, Modest) | publish | fill_disk | free_disk
type Episodes = List<Episode> where it.size <= 12

fn Episode.action(self) -> Action {
  match self {
    :act(who, deed) => :act(who, deed)
    :publish => :publish(urgent: false)
    :fill_disk => :fill_disk
    :free_disk => :free_disk
  }
}

test "a full disk refuses only what adds data, and delays only what has never been sent" (
  episodes: Episodes,
) {
  set_time_limit(120s)

  // Bo has been sent two notices and Cy one, and each has more waiting when the disk fills.
  script: List<Action> = [
    :act(:bo, :subscribe(:learning)),
    :act(:cy, :subscribe(:learning)),
    :publish(urgent: false),
    :act(:cy, :reconnect),
    :publish(urgent: false),
    :act(:bo, :reconnect),
    :publish(urgent: false),
    :fill_disk,
    :act(:bo, :resume),
  ]
  ending: List<Action> = [:free_disk, :act(:bo, :resume), :act(:cy, :resume)]

  // The pause gives a listener who's waiting for room time to try again.
  expect_agreement(script + episodes.map(it => it.action()) + ending, pause: 2500ms)
}

// Returns every line that Ada and Bo are sent, by a broker that starts with a new folder of data.
fn transcript(actions: [Action], has_cy: Bool) -> List<(Text, Text)> {
  start(arguments.replace("--data data", "--data data-{has_cy}").words().map(word => copy word))
  for name in everyone { sign_in(name) }

  var lines = List<(Text, Text)>()
  for step, action in actions {
    if action is :act(:cy, _) and not has_cy {
      lines.push(("", ""))
    } else {
      heard = perform(action, actions[..step].count(it => it is :publish(_)))
      lines.push((heard["ada"], heard["bo"]))
    }
  }

  for name in everyone { scenarios.close(name) }
  lines
}

test "nobody can tell from their replies what Cy has listed, received or acknowledged" (
  actions: Actions,
) {
  set_time_limit(120s)

  // Whatever happened before, Bo ends by trying each request and each refusal.
  probes: List<Deed> = [
    :resume,
    :ack(4),
    :ack(1),
    :unsubscribe,
    :unsubscribe,
    :resume,
    :ack(0),
    :subscribe(:novice),
  ]
  history = opening + actions + probes.map(deed => Action.act(:bo, deed))
  with_server(() => {
    expect transcript(history, has_cy: true) == transcript(history, has_cy: false)
  })
}

// ## Races and failures

test "a learner's connections get the same version, even as their profile changes" {
  with_subscriber(() => {
    expect gists(come_back("bo-phone")) == []
    for name in ["bo-laptop", "max"] { sign_in(name) }
    (_, laptop, _) = simulate(
      only: [],
      () => tasks.all(
        () => send("ada", publish_line("a")),
        () => send("bo-laptop", subscribe_line(advanced)),
        () => send("max", publish_line("b")),
      ),
    )

    seen = gists(receive("bo"))
    expect seen.map(line => copy line[..13]) == ["1 practice de", "2 practice de"]
    expect gists(receive("bo-phone")) == seen
    expect gists("{laptop}\n{receive("bo-laptop")}".trim()) == ["subscribed"] + seen
  })
}

test "starting a subscription afresh as a notice arrives never brings a second version" {
  with_subscriber(() => {
    sign_in("bo-phone")
    (reply, phone) = simulate(
      only: [],
      () => tasks.all(
        () => send("ada", publish_line("a")),
        () => send("bo-phone", "{unsubscribe}\n{subscribe_line(advanced)}"),
      ),
    )

    expect reply == published(1)
    expect phone.lines().first_items(2) == [unsubscribed, subscribed]
    expect send("ada", publish_line("b")) == published(2)

    // The first notice belongs to the old subscription or to the new one, and never to both.
    seen = gists(receive("bo"))
    expect seen.count(line => line.starts_with("1 ")) <= 1 and seen.last() == "2 practice de b1"
    expect gists("{phone}\n{receive("bo-phone")}".trim())
      == ["unsubscribed", "subscribed"] + seen.filter(line => line.ends_with("b1"))
  })
}

// This runs many times, with a crash, a power loss, a full disk or a failed sync at each write.
test "whatever fails, a confirmed notice reaches its subscriber, and in only one version" {
  with_subscriber(() => {
    (reply, heard) = simulate(() => (send("ada", publish_line("a")), receive("bo")))
    seen = gists(heard).filter(it => it != "unavailable")
    expect seen == [] or seen == ["1 practice de a1"]

    // If the first choice was lost, this profile would lead to a different one.
    sign_in("bo-phone")
    again = gists(send("bo-phone", subscribe_line(advanced))).filter(it => it != "subscribed")
    if not seen.is_empty() { expect again == seen }
    if reply == published(1) { expect again.size == 1 }

    sign_in("ada-later")
    expect send("ada-later", publish_line("a")) == published(1)
    expect (again + gists(receive("bo-phone"))).size == 1
  })
}

test "corrections that race with a learner's return give every connection one and the same version" {
  with_subscriber(english_reader, () => {
    scenarios.close("bo")
    for name in ["ada-desk", "ada-phone", "bo", "bo-phone"] { sign_in(name) }
    expect send("ada", publish_line("k", versions: misspelled)) == published(1)
    requests = [
      ("ada", correct_line("k", mended)),
      ("ada-desk", correct_line("k", shut_today)),
      ("ada-phone", publish_line("k", versions: misspelled)),
      ("bo", copy resume),
      ("bo-phone", copy resume),
    ]
    replies = simulate(only: [], () => tasks.map(requests, ((name, line)) => send(name, line)))
    expect replies[..3] == [corrected(1), corrected(1), published(1)]

    ["resumed", seen] = readings(replies[3]) else panic("there should be one notice")
    expect seen is "1 fallback - [] The kitchen is closed today."
      | "1 practice 1 [zu] Die Küche ist heute zu." | "1 practice 1 [zu] Heute zu."
    expect readings(replies[4]) == ["resumed", seen] and readings(come_back("bo-laptop")) == [seen]
  })
}

test "whatever fails, a confirmed correction stands, and changes no version that was sent" {
  line = publish_line("k", versions: kitchen_shut)
  with_subscriber(english_reader, () => {
    scenarios.close("bo")
    sign_in("cy")
    subscribe("cy", english_reader)
    expect send("ada", line) == published(1)
    expect send("ada", correct_line("k", mended)) == corrected(1)
    reply = simulate(() => send("ada", correct_line("k", shut_today)))

    power_loss()
    start([])
    sign_in("ada-later")
    expect send("ada-later", line) == published(1)
    seen = readings(come_back("bo"))
    expect seen == ["1 practice 1 [zu] Heute zu."]
      or (reply != corrected(1) and seen == ["1 practice 1 [zu] Die Küche ist heute zu."])
    expect readings(come_back("cy-phone")) == ["1 practice 1 [zu] Die Küche ist zu."]
  })
}

test "whatever fails, a confirmed ack is kept, and takes no other notice with it" {
  with_subscriber(() => {
    for key in ["a", "b"] { _ = send("ada", publish_line(key)) }
    expect gists(receive("bo")).size == 2
    was_confirmed = simulate(() => send("bo", ack(1))).contains("acked")

    left = gists(come_back("bo-phone"))
    expect left == ["2 practice de a1"]
      or (not was_confirmed and left == ["1 practice de a1", "2 practice de a1"])
  })
}

test "a choice that can't be saved isn't sent, and the notice comes once it can be" {
  with_subscriber(() => {
    scenarios.close("bo")
    expect send("ada", publish_line("a")) == published(1)
    set_disk_fault(:full)
    expect come_back("bo-phone") == "" and receive("bo-phone") == ""

    set_disk_fault(:ok)
    expect gists(receive("bo-phone")) == ["1 practice de a1"]
    expect gists(come_back("bo-laptop")) == ["1 practice de a1"]
  })
}

test "an alarm that wasn't acknowledged is sent again, even if the next notice has to wait" {
  with_subscriber(() => {
    expect send("ada", publish_line("a", urgent: true)) == published(1)
    expect gists(receive("bo")) == ["1 urgent en b1"]
    scenarios.close("bo")
    expect send("ada", publish_line("b")) == published(2)

    set_disk_fault(:full)
    expect gists(come_back("bo-phone")) == ["1 urgent en b1"]
  })
}

type Count = Int where 0 <= it <= 40

test "a full disk holds back only the notices that have never been sent" (
  acked: Count,
  unacked: Count,
  later: Count,
) {
  set_time_limit(120s)
  sent = acked + unacked
  with_subscriber(() => {
    for id in 1..=sent { expect send("ada", publish_line("{id}")) == published(id) }
    seen = receive("bo").lines().map(line => copy line)
    expect seen.size == sent and gists(send("bo", ack(acked))) == ["acked"]
    scenarios.close("bo")
    for id in sent + 1..=sent + later { expect send("ada", publish_line("{id}")) == published(id) }

    set_disk_fault(:full, optional: true)
    expect come_back("bo-phone") == seen[acked..].join("\n")

    set_disk_fault(:ok)
    expect gists(receive("bo-phone")) == versions_of(sent + 1, sent + later)
  })
}

// Bo has come back to three notices that he hasn't acknowledged, and there's no room for the next.
fn with_full_disk(scenario: fn()) {
  with_subscriber(() => {
    publish_range(1, 3)
    expect gists(receive("bo")) == versions_of(1, 3)
    reconnect("bo")
    publish_range(4, 5)

    set_free_space(0)
    expect gists(send("bo", resume)) == ["resumed"] + versions_of(1, 3)
    wait(1s)
    scenario()
  })
}

test "a full broker takes a listener's ack, and sends the next notice once there's room" {
  with_full_disk(() => {
    expect gists(send("bo", ack(3))) == ["acked"]
    set_free_space(1 << 30)
    expect gists(receive("bo")) == versions_of(4, 5)

    power_loss()
    start([])
    expect gists(come_back("bo-phone")) == versions_of(4, 5)
  })
}

test "a full broker takes a listener's unsubscribe" {
  with_full_disk(() => {
    expect send("bo", unsubscribe) == unsubscribed
    set_free_space(1 << 30)
    expect receive("bo") == "" and is_error(send("bo", resume), "not_subscribed")
  })
}

test "a listener who's waiting for room still gets `unavailable` for what can't be saved" {
  with_full_disk(() => {
    set_disk_fault(:full)
    line = each(ack(3), unsubscribe, subscribe_line(advanced))
    reply = write_bytes("bo", "{line}\n", 5s)
    expect gists(reply.bytes().utf8_lossy()) == ["unavailable"] and reply.is_closed()
  })
}

test "a listener is cut off if its choice fails for some other reason than room" {
  with_subscriber(english_reader, () => {
    scenarios.close("bo")
    publish_range(1, 1)
    sign_in("bo")
    set_disk_fault(:error)
    expect gists(send("bo", resume)) == ["resumed", "unavailable"]
  })
}

test "an ack or an unsubscribe outlasts a write that finds no room" {
  (line, reply) = each((ack(3), "acked"), (copy unsubscribe, "unsubscribed"))
  with_full_disk(() => {
    set_disk_fault(:full)
    expect write_bytes("bo", "{line}\n", 20ms).bytes().is_empty()
    set_disk_fault(:ok)
    set_free_space(0)
    expect gists(receive("bo")) == [reply]
  })
}

test "half a request neither holds back a notice that has room at last, nor is lost" {
  with_full_disk(() => {
    expect write_bytes("bo", ack(3)[..9], 5s).bytes().is_empty()
    set_free_space(1 << 30)
    expect gists(receive("bo")) == versions_of(4, 5)
    expect gists(send("bo", ack(3)[9..])) == ["acked"]
  })
}

test "listeners who wait for room together all get their acks taken, and then their notices" {
  set_time_limit(120s)
  names: List<Text> = ["bo", "cy", "max"]
  with_server(() => {
    for name in everyone + ["max"] { sign_in(name) }
    for name in names { subscribe(name, beginner) }
    publish_range(1, 1)
    for name in names { reconnect(name) }
    publish_range(2, 2)

    set_free_space(0)
    heard = simulate(only: [], () => tasks.map(names, name => send(name, "{resume}\n{ack(1)}")))
    for lines in heard {
      expect gists(lines) == ["resumed", "1 practice de a1", "acked"]
    }

    set_free_space(1 << 30)
    wait(3s)
    for name in names {
      expect gists(write_bytes(name, "", 100ms).bytes().utf8_lossy()) == versions_of(2, 2)
    }
  })
}

test "a listener whose choices never fit doesn't keep another from trying" {
  long_words = List.filled_by(10, i => "w{i}".repeat(700)).join(" ")
  with_subscriber(english_reader, () => {
    scenarios.close("bo")
    for name in ["bo", "cy"] { sign_in(name) }
    line = `{"type":"subscribe","practice":[],"preferred":["de"],"max_unfamiliar":0}`
    expect send("cy", line) == subscribed
    reconnect("cy")
    for id in 1..=16 {
      expect send("ada", publish_line("{id}", versions: german([long_words]))) == published(id)
    }

    set_disk_fault(:full)
    for name in each(["bo", "cy"], ["cy", "bo"]) { expect gists(send(name, resume)) == ["resumed"] }

    // That leaves room for Cy's choices, but not for Bo's glossaries.
    scenarios.main_host().edit_disk(disk => {
      disk.max_file_size = disk.files["data/state.1"].size + 50_000
    })

    set_disk_fault(:ok)
    expect gists(receive("cy")).first() == "1 fallback de a1" and receive("bo") == ""
  })
}

test "a shutdown doesn't wait for a learner who's listening" {
  with_subscriber(expect_quick_shutdown)
}

test "a shutdown doesn't wait for a learner who's waiting for room" {
  with_full_disk(expect_quick_shutdown)
}

fn expect_quick_shutdown() {
  since = checkpoint()
  send_sigterm()
  expect since.exit_codes() == [0]
  expect checkpoint().at - since.at < 1_000
}
