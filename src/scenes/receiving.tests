// Which version a subscriber gets, and when.
import server/scenarios { power_loss, start, wait, write_bytes }
import ../main { with_server }
import ./helpers/clients {
  come_back, publish_range, receive, send, sign_in, subscribe, with_subscriber,
}
import ./helpers/replies { gists, is_error, published, subscribed, versions_of }
import ./helpers/requests {
  ack, advanced, beginner, bilingual, german, kitchen, publish_line, Student, subscribe_line,
}

with scenarios

test "each subscriber gets the version for their level, and an urgent notice in their language" {
  with_subscriber(() => {
    for name in ["cy", "max"] { sign_in(name) }
    subscribe("cy", advanced)
    subscribe("max", Student { ..beginner, known: [] })

    // A silent author is disconnected, but a learner who's only listening isn't.
    wait(10m)
    expect write_bytes("ada", "", 1s).is_closed()

    sign_in("ada-later")
    expect send("ada-later", publish_line("a")) == published(1)
    expect send("ada-later", publish_line("b", urgent: true)) == published(2)
    expect gists(receive("bo")) == ["1 practice de a1", "2 urgent en b1"]
    expect gists(receive("cy")) == ["1 practice de b1", "2 urgent en b1"]
    expect gists(receive("max")) == ["1 fallback en b1", "2 urgent en b1"]
    expect receive("ada-later") == ""
  })
}

test "an alarm in British English goes to someone who prefers English" {
  with_subscriber(() => {
    versions = kitchen.replace(`"en"`, `"en-gb"`)
    expect send("ada", publish_line("a", urgent: true, versions: versions)) == published(1)
    expect gists(receive("bo")) == ["1 urgent en-gb b1"]
  })
}

test "an alarm in zh-hant-tw goes to someone who prefers zh" {
  with_server(() => {
    for name in ["ada", "bo"] { sign_in(name) }
    line = `{"type":"subscribe","practice":[],"preferred":["zh"],"max_unfamiliar":0}`
    expect send("bo", line) == subscribed

    versions = `[{"language":"de","level":"a1","text":"Feuer!"},`
      + `{"language":"zh-hant-tw","level":"a1","text":"失火"}]`
    expect send("ada", publish_line("a", urgent: true, versions: versions)) == published(1)
    expect gists(receive("bo")) == ["1 urgent zh-hant-tw a1"]
  })
}

test "a notice has a glossary, unless the learner has no word list for its language" {
  with_subscriber(() => {
    _ = send("ada", publish_line("a"))
    practice = `{"type":"notice","id":1,"author":"ada","reason":"practice","language":"de",`
      + `"level":"a1","text":"Die Küche ist heute zu.","unfamiliar":1,`
      + `"glossary":[{"word":"zu","meaning":"shut; to"}]}`
    expect receive("bo") == practice

    _ = send("ada", publish_line("b", urgent: true))
    urgent = `{"type":"notice","id":2,"author":"ada","reason":"urgent","language":"en",`
      + `"level":"b1","text":"The kitchen is closed today.","glossary":[]}`
    expect receive("bo") == urgent

    // Learning the word doesn't change what's sent again.
    sign_in("bo-phone")
    expect send("bo-phone", subscribe_line(advanced)).lines() == [subscribed, practice, urgent]
  })
}

test "an alarm has a glossary, if the learner has a word list for their own language" {
  line = `{"type":"subscribe","practice":["de"],"preferred":["en","fr"],"max_unfamiliar":0,`
    + `"words":{"de":[],"en":["the","be"]}}`
  versions = bilingual("Die Küche ist zu.", "The kitchen is closed.")
  with_server(() => {
    for name in ["ada", "bo"] { sign_in(name) }
    expect send("bo", line) == subscribed
    expect send("ada", publish_line("a", true, versions)) == published(1)
    expect receive("bo")
      == `{"type":"notice","id":1,"author":"ada","reason":"urgent",`
        + `"language":"en","level":"a1","text":"The kitchen is closed.","unfamiliar":2,`
        + `"glossary":[{"word":"kitchen","meaning":"cuisine"},{"word":"close","meaning":"fermer"}]}`
  })
}

test "a glossary uses another variety of a language, if no preferred one has the meaning" {
  (preferred, meaning) = each<(List<Text>, Str)>(
    (["en-gb"], "kitchen"),
    (["en-gb", "fr"], "cuisine"),
    (["fr-ca", "en-gb"], "cuisine"),
  )
  with_subscriber(Student { known: ["der", "sein", "heute"], limit: 2, preferred }, () => {
    versions = german(["Die Küche ist heute zu."])
    expect send("ada", publish_line("a", versions: versions)) == published(1)
    received = receive("bo")
    expect gists(received) == ["1 practice de a1"]
    expect received.ends_with(
      `"unfamiliar":2,"glossary":[{"word":"Küche","meaning":"`
        + meaning
        + `"},{"word":"zu","meaning":"shut; to"}]}`
    )
  })
}

test "a notice is sent until it's acknowledged, and a new profile only affects later ones" {
  with_subscriber(() => {
    for key in ["a", "b"] { _ = send("ada", publish_line(key)) }
    expect gists(receive("bo")) == ["1 practice de a1", "2 practice de a1"]
    expect is_error(send("bo", ack(3)), "not_sent")
    for id in [1, 1, 0] {
      expect send("bo", ack(id)) == "\{\"type\":\"acked\",\"id\":{id}}"
    }

    subscribe("bo", advanced)

    power_loss()
    start([])
    sign_in("ada-later")
    expect send("ada-later", publish_line("c")) == published(3)
    expect gists(come_back("bo-phone")) == ["2 practice de a1", "3 practice de b1"]
  })
}

// ## Backlogs

test "a learner who doesn't acknowledge is paused after 1,000 notices, and loses none" {
  set_time_limit(120s)
  with_subscriber(() => {
    scenarios.close("bo")
    for batch in 0..11 {
      _ = send("ada", List.filled_by(91, i => publish_line("{batch}-{i}")).join("\n"))
    }

    expect gists(come_back("bo-phone")) == List.filled_by(1_000, i => "{i + 1} practice de a1")
    expect gists(send("bo-phone", ack(1))) == ["acked", "1001 practice de a1"]
  })
}

test "an alarm gets past the pause with the notices before it, but later ones still wait" {
  set_time_limit(120s)
  with_subscriber(() => {
    publish_range(1, 1_005)
    expect gists(receive("bo")) == versions_of(1, 1_000)

    publish_range(1_006, 1_007, alarms: [1_006])
    expect gists(receive("bo")) == versions_of(1_001, 1_006, alarms: [1_006])
    expect gists(send("bo", ack(6))) == ["acked"] and receive("bo") == ""
    expect gists(send("bo", ack(7))) == ["acked"] + versions_of(1_007, 1_007)
  })
}

test "a backlog comes up to its last alarm, and the same again after a restart" {
  set_time_limit(120s)
  with_subscriber(() => {
    scenarios.close("bo")
    publish_range(1, 1_200, alarms: [1_100, 1_150])
    lines = come_back("bo-phone")
    expect gists(lines) == versions_of(1, 1_150, alarms: [1_100, 1_150])
    expect receive("bo-phone") == ""

    start([])
    expect come_back("bo-laptop") == lines and receive("bo-laptop") == ""
  })
}
