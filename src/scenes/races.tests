// Requests that come at the same time.
import tasks
import server/scenarios
import ../main { with_server }
import ./helpers/clients { come_back, receive, send, sign_in, with_subscriber }
import ./helpers/replies { corrected, gists, published, readings, subscribed, unsubscribed }
import ./helpers/requests {
  advanced, correct_line, english_reader, mended, misspelled, publish_line, resume, shut_today,
  subscribe_line, unsubscribe,
}

with scenarios

test "a notice that's published on several connections at once gets one id" {
  with_server(() => {
    for i in 0..3 { sign_in("ada-{i}") }
    replies = simulate(only: [], () => tasks.map_index(3, i => send("ada-{i}", publish_line("a"))))
    expect replies.all(reply => reply == published(1))
  })
}

test "a learner's connections get the same version, even as their profile changes" {
  with_subscriber(() => {
    expect gists(come_back("bo-phone")) == []
    for name in ["bo-laptop", "max"] { sign_in(name) }
    (_, laptop, _) = simulate(
      only: [],
      () => tasks.all(
        () => send("ada", publish_line("a")),
        () => send("bo-laptop", subscribe_line(advanced)),
        () => send("max", publish_line("b")),
      ),
    )

    seen = gists(receive("bo"))
    expect seen.map(line => copy line[..13]) == ["1 practice de", "2 practice de"]
    expect gists(receive("bo-phone")) == seen
    expect gists("{laptop}\n{receive("bo-laptop")}".trim()) == ["subscribed"] + seen
  })
}

test "starting a subscription afresh as a notice arrives never brings a second version" {
  with_subscriber(() => {
    sign_in("bo-phone")
    (reply, phone) = simulate(
      only: [],
      () => tasks.all(
        () => send("ada", publish_line("a")),
        () => send("bo-phone", "{unsubscribe}\n{subscribe_line(advanced)}"),
      ),
    )

    expect reply == published(1)
    expect phone.lines().first_items(2) == [unsubscribed, subscribed]
    expect send("ada", publish_line("b")) == published(2)

    // The first notice belongs to the old subscription or to the new one, and never to both.
    seen = gists(receive("bo"))
    expect seen.count(line => line.starts_with("1 ")) <= 1 and seen.last() == "2 practice de b1"
    expect gists("{phone}\n{receive("bo-phone")}".trim())
      == ["unsubscribed", "subscribed"] + seen.filter(line => line.ends_with("b1"))
  })
}

test "corrections that race with a learner's return give every connection one and the same version" {
  with_subscriber(english_reader, () => {
    scenarios.close("bo")
    for name in ["ada-desk", "ada-phone", "bo", "bo-phone"] { sign_in(name) }
    expect send("ada", publish_line("k", versions: misspelled)) == published(1)
    requests = [
      ("ada", correct_line("k", mended)),
      ("ada-desk", correct_line("k", shut_today)),
      ("ada-phone", publish_line("k", versions: misspelled)),
      ("bo", copy resume),
      ("bo-phone", copy resume),
    ]
    replies = simulate(only: [], () => tasks.map(requests, ((name, line)) => send(name, line)))
    expect replies[..3] == [corrected(1), corrected(1), published(1)]

    ["resumed", seen] = readings(replies[3]) else panic("there should be one notice")
    expect seen is "1 fallback - [] The kitchen is closed today."
      | "1 practice 1 [zu] Die Küche ist heute zu." | "1 practice 1 [zu] Heute zu."
    expect readings(replies[4]) == ["resumed", seen] and readings(come_back("bo-laptop")) == [seen]
  })
}
