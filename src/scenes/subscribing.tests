// Starting, changing and ending a subscription.
import json
import server/scenarios { power_loss, start }
import ../main { with_server }
import ./helpers/clients { come_back, receive, send, sign_in, subscribe, with_subscriber }
import ./helpers/replies { gists, is_error, published, unsubscribed }
import ./helpers/requests {
  ack, advanced, beginner, correct_line, kitchen, publish_line, resume, Student, subscribe_line,
  unsubscribe,
}

with scenarios

test "a subscription belongs to one person, and survives a power failure" {
  with_server(() => {
    sign_in("bo")
    subscribe("bo", advanced)

    power_loss()
    start([])
    for name in ["cy", "bo-phone"] { sign_in(name) }
    expect is_error(send("cy", unsubscribe), "not_subscribed")
    expect send("bo-phone", unsubscribe) == unsubscribed
    expect is_error(send("bo-phone", unsubscribe), "not_subscribed")
  })
}

test "a learner is told which entries of their list don't count" {
  with_server(() => {
    sign_in("bo")
    expect send("bo", subscribe_line(Student { known: ["Küche", "die Küche", "Berlin"] }))
      == `{"type":"subscribed","ignored":["die küche"]}`

    numbers = List.filled_by(101, i => "{i}")
    expect send("bo", subscribe_line(Student { known: numbers }))
      == `{"type":"subscribed","ignored":["` + numbers[..100].join(`","`) + `"]}`
  })
}

test "a profile that can't be served is refused" {
  (part, replacement, code) = each(
    (`["fr","en"]`, "[]", "no_preferred_language"),
    (`["fr","en"]`, `["de","en"]`, "practice_is_preferred"),
    (`{"de":`, `{"en":`, "no_word_list"),
    (`"de"`, `"sv"`, "unknown_language"),
    (`:1,`, `:-1,`, "bad_request"),
    (`{"de":`, `{"EN":[],"de":`, "bad_request"),
  )
  with_server(() => {
    for name in ["bo", "bo-phone"] { sign_in(name) }
    expect is_error(send("bo", subscribe_line(beginner).replace(part, replacement)), code)
    expect is_error(send("bo-phone", unsubscribe), "not_subscribed")
  })
}

test "a learner may prefer 32 languages and no more" {
  (count, reply) = each((32, "subscribed"), (33, "bad_request"))
  line = `{"type":"subscribe","practice":[],"max_unfamiliar":0,"preferred":`
    + "{json.encode(List.filled_by(count, i => "x{i}"))}}"
  with_server(() => {
    sign_in("bo")
    expect gists(send("bo", line)) == [reply]
  })
}

test "a subscription has only the notices that were published during it" {
  with_subscriber(() => {
    _ = send("ada", publish_line("a"))
    expect send("bo", unsubscribe).ends_with(unsubscribed)
    _ = send("ada", publish_line("b"))
    expect is_error(send("bo", each(resume, ack(1))), "not_subscribed")
    subscribe("bo", advanced)
    _ = send("ada", publish_line("c"))
    expect gists(receive("bo")) == ["3 practice de b1"]
  })
}

test "a refused request doesn't start a connection's notices" {
  (line, code) = each(
    (resume, "not_subscribed"),
    (ack(0), "not_subscribed"),
    (unsubscribe, "not_subscribed"),
    (subscribe_line(Student { ..beginner, preferred: [] }), "no_preferred_language"),
    (publish_line("b"), "not_an_author"),
    (correct_line("b", kitchen), "not_an_author"),
  )
  with_server(() => {
    for name in ["ada", "bo", "bo-phone"] { sign_in(name) }
    expect is_error(send("bo", line), code)
    subscribe("bo-phone", beginner)
    expect send("ada", publish_line("a")) == published(1)
    expect gists(receive("bo-phone")) == ["1 practice de a1"]
    expect send("bo", ack(0)) == `{"type":"acked","id":0}` and receive("bo") == ""
  })
}

test "unsubscribing stops every connection, and only that one stays quiet afterward" {
  with_subscriber(() => {
    expect gists(come_back("bo-phone")) == []
    expect send("bo", unsubscribe) == unsubscribed
    expect send("ada", publish_line("a")) == published(1)
    expect receive("bo-phone") == ""

    sign_in("bo-laptop")
    subscribe("bo-laptop", advanced)
    expect send("ada", publish_line("b")) == published(2)
    for name in ["bo-laptop", "bo-phone"] { expect gists(receive(name)) == ["2 practice de b1"] }

    expect receive("bo") == ""
  })
}
