// Each test runs many times, with a crash, a power loss, a full disk or a failed sync at each
// write.
import server/scenarios { power_loss, start }
import ./helpers/clients { come_back, receive, send, sign_in, subscribe, with_subscriber }
import ./helpers/replies { corrected, gists, published, readings }
import ./helpers/requests {
  ack, advanced, correct_line, english_reader, kitchen_shut, mended, publish_line, shut_today,
  subscribe_line,
}

with scenarios

test "whatever fails, a confirmed notice reaches its subscriber, and in only one version" {
  with_subscriber(() => {
    (reply, heard) = simulate(() => (send("ada", publish_line("a")), receive("bo")))
    seen = gists(heard).filter(it => it != "unavailable")
    expect seen == [] or seen == ["1 practice de a1"]

    // If the first choice was lost, this profile would lead to a different one.
    sign_in("bo-phone")
    again = gists(send("bo-phone", subscribe_line(advanced))).filter(it => it != "subscribed")
    if not seen.is_empty() { expect again == seen }
    if reply == published(1) { expect again.size == 1 }

    sign_in("ada-later")
    expect send("ada-later", publish_line("a")) == published(1)
    expect (again + gists(receive("bo-phone"))).size == 1
  })
}

test "whatever fails, a confirmed correction stands, and changes no version that was sent" {
  line = publish_line("k", versions: kitchen_shut)
  with_subscriber(english_reader, () => {
    scenarios.close("bo")
    sign_in("cy")
    subscribe("cy", english_reader)
    expect send("ada", line) == published(1)
    expect send("ada", correct_line("k", mended)) == corrected(1)
    reply = simulate(() => send("ada", correct_line("k", shut_today)))

    power_loss()
    start([])
    sign_in("ada-later")
    expect send("ada-later", line) == published(1)
    seen = readings(come_back("bo"))
    expect seen == ["1 practice 1 [zu] Heute zu."]
      or (reply != corrected(1) and seen == ["1 practice 1 [zu] Die Küche ist heute zu."])
    expect readings(come_back("cy-phone")) == ["1 practice 1 [zu] Die Küche ist zu."]
  })
}

test "whatever fails, a confirmed ack is kept, and takes no other notice with it" {
  with_subscriber(() => {
    for key in ["a", "b"] { _ = send("ada", publish_line(key)) }
    expect gists(receive("bo")).size == 2
    was_confirmed = simulate(() => send("bo", ack(1))).contains("acked")

    left = gists(come_back("bo-phone"))
    expect left == ["2 practice de a1"]
      or (not was_confirmed and left == ["1 practice de a1", "2 practice de a1"])
  })
}
