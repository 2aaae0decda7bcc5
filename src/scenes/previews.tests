// What an author is shown of a draft.
import json
import server/scenarios { set_disk_fault }
import ../main { with_server }
import ../protocol { Reply }
import ./helpers/clients { receive, send, sign_in, subscribe, with_subscriber }
import ./helpers/replies { gists, is_error, previewed, published, readings }
import ./helpers/requests {
  advanced, beginner, english_reader, german, kitchen, preview_line, publish_line, resume, Student,
  subscribe_line, version, with_names,
}

with scenarios

fn room_versions() -> Text {
  versions = [
    version("Die Küche B204 ist zu."),
    version("B204 bleibt wegen Umbau geschlossen. Anna", level: "b1"),
    version("Kitchen B204 is shut.", "en"),
  ]
  "[{versions.join(",")}]"
}

const room = `["B204"]`

test "a preview shows the choice, and the words that count in each version" {
  reports = `"versions":[{"unfamiliar":1,"new_words":["zu"],"unlisted":[]},`
    + `{"unfamiliar":5,"new_words":["bleiben","wegen","umbau","schließen","anna"],`
    + `"unlisted":["umbau","anna"]},{"new_words":[],"unlisted":["shut"]}]}`
  with_subscriber(english_reader, () => {
    expect send("ada", with_names(preview_line(room_versions()), room))
      == `{"type":"previewed","chosen":1,"reason":"practice",`
        + `"glossary":[{"word":"zu","meaning":"shut; to"}],`
        + reports
    expect send("ada", with_names(preview_line(room_versions(), urgent: true), room))
      == `{"type":"previewed","chosen":3,"reason":"urgent","glossary":[],` + reports

    bolder = preview_line(room_versions(), learner: Student { ..english_reader, limit: 4 })
    expect previewed(send("ada", with_names(bolder, `["B204","Anna"]`))).chosen == 2
  })
}

test "a preview's lists stop at 100 words, and a known word may be unlisted" {
  words = List.filled_by(102, i => "w{i}")
  versions = german(["Reinigungen {words.join(" ").upper_ascii()}"])
  with_subscriber(english_reader, () => {
    reply =
      previewed(send("ada", preview_line(versions, learner: Student { ..beginner, known: ["w0"] })))
    expect reply.versions[0].unfamiliar == 102 and reply.glossary.size == 10
    expect reply.versions[0].new_words == ["Reinigung"] + words[1..100]
    expect reply.versions[0].unlisted == words[..100]
  })
}

test "a preview is refused for its sender, then its draft and then its learner, and leaves no trace" {
  line = with_names(preview_line(room_versions()), room)
  unreadable = line.replace(`["en"]`, "[]")
  wordless = unreadable.replace(room_versions(), german(["B204"]))
  with_subscriber(english_reader, () => {
    for it in [line, wordless] { expect is_error(send("bo", it), "not_an_author") }
    expect is_error(send("ada", unreadable), "no_preferred_language")
    expect is_error(send("ada", wordless), "no_words")
    expect is_error(send("ada", line.replace(`["en"]`, `["de"]`)), "practice_is_preferred")
    expect is_error(send("ada", line.replace(`{"de":`, `{"en":`)), "no_word_list")
    expect is_error(send("ada", line.replace(`{"de":`, `{"sv":[],"de":`)), "unknown_language")
    expect gists(send("ada", line)) == ["previewed"]
    expect is_error(send("ada", resume), "not_subscribed")

    expect send("ada", with_names(publish_line("a", versions: room_versions()), room))
      == published(1)
    expect readings(receive("bo")) == ["1 practice 1 [zu] Die Küche B204 ist zu."]
  })
}

test "a preview needs no disk, and it and the author's own subscription ignore each other" {
  line = preview_line(kitchen)
  with_server(() => {
    for name in ["ada", "ada-desk", "max"] { sign_in(name) }
    reply = send("ada", line)
    expect previewed(reply).chosen == 1
    subscribe("ada", advanced)

    set_disk_fault(:full, optional: true)
    for name in ["ada", "ada-desk"] { expect send(name, line) == reply }

    set_disk_fault(:ok)
    expect send("max", publish_line("a")) == published(1)
    expect gists(receive("ada")) == ["1 practice de b1"] and receive("ada-desk") == ""
  })
}

// ## Generated drafts

// Besides a link, each is a form in demo/words.csv or a word that it lacks.
table Scrap | text: Str {
  kitchen   | "Küchen"
  be        | "ist"
  shut      | "ZU"
  today     | "today"
  anna      | "Anna"
  room      | "B204"
  link      | "www.firma.de/zu"
}

type Scraps = List<Scrap> where it.size <= 3
type Tongue = de | en | fr
data Sketch { tongue: Tongue, is_hard: Bool, first: Scrap, rest: Scraps }
type Sketches = List<Sketch> where 1 <= it.size <= 3
type Limit = Int where 0 <= it <= 4

fn texts_of(scraps: [Scrap]) -> List<Text> { scraps.map(it => copy it.text) }

fn Sketch.text(self) -> Text { texts_of([@first] + @rest).join(" ") }

fn Sketch.version(self) -> Text {
  version(@text(), @tongue.name, if @is_hard { "b1" } else { "a1" })
}

test "a preview agrees with what its learner gets once the draft is published" (
  sketches: Sketches,
  named: Scraps,
  known: Scraps,
  limit: Limit,
  urgent: Bool,
) {
  set_time_limit(120s)
  versions = "[{sketches.map(it => it.version()).join(",")}]"
  names = json.encode(texts_of(named))
  bo = Student { ..beginner, known: texts_of(known), limit }
  with_server(() => {
    for name in ["ada", "bo"] { sign_in(name) }
    line = with_names(preview_line(versions, urgent, bo), names)
    reply = send("ada", line)
    expect gists(send("bo", subscribe_line(bo))) == ["subscribed"] and send("ada", line) == reply

    outcome = send("ada", with_names(publish_line("a", urgent, versions), names))
    if is_error(reply, "no_words") {
      expect outcome == reply
      return
    }

    expect outcome == published(1)
    :notice(sent) = json.decode<Reply>(receive("bo")) else panic("Bo should get a notice")
    shown = previewed(reply)
    expect version(sent.text, sent.language, sent.level.name)
      == sketches[shown.chosen - 1].version()
    expect (sent.reason, sent.glossary) == (shown.reason, shown.glossary)
    expect sent.unfamiliar == shown.versions[shown.chosen - 1].unfamiliar

    // What's unlisted is what the table lacks in that language, less the names and the link.
    for at, sketch in sketches {
      lacked = Set.of([sketch.first] + sketch.rest).keys().filter(scrap => match scrap {
        :link => false
        :anna | :room => true
        :today => sketch.tongue is not :en
        :kitchen | :be | :shut => sketch.tongue is not :de
      })

      expect shown.versions[at].unlisted
        == lacked.filter(scrap => not named.has(scrap)).map(scrap => scrap.text.lower_ascii())
    }
  })
}
