// What still works when there's no room to save, and what waits.
import tasks
import server/scenarios { power_loss, set_disk_fault, start, wait, write_bytes }
import ../main { set_free_space, with_server }
import ./helpers/clients {
  come_back, is_cut_off, publish_range, receive, reconnect, send, sign_in, subscribe,
  with_full_disk, with_subscriber,
}
import ./helpers/replies { gists, is_error, published, subscribed, unsubscribed, versions_of }
import ./helpers/requests {
  ack, advanced, beginner, english_reader, german, publish_line, resume, shut_today, subscribe_line,
  unsubscribe,
}

with scenarios

test "a full broker answers a retry and gives its refusals, but takes no new notice" {
  with_server(() => {
    sign_in("ada")
    expect send("ada", publish_line("k", versions: shut_today)) == published(1)

    set_disk_fault(:full)
    expect send("ada", publish_line("k", versions: shut_today)) == published(1)
    expect is_error(send("ada", publish_line("k", versions: german(["Küche zu."]))), "key_in_use")
    expect is_error(send("ada", publish_line("k", versions: german(["12:30"]))), "no_words")
    expect is_cut_off("ada", publish_line("m", versions: shut_today), "unavailable")
  })
}

test "a choice that can't be saved isn't sent, and the notice comes once it can be" {
  with_subscriber(() => {
    scenarios.close("bo")
    expect send("ada", publish_line("a")) == published(1)
    set_disk_fault(:full)
    expect come_back("bo-phone") == "" and receive("bo-phone") == ""

    set_disk_fault(:ok)
    expect gists(receive("bo-phone")) == ["1 practice de a1"]
    expect gists(come_back("bo-laptop")) == ["1 practice de a1"]
  })
}

test "an alarm that wasn't acknowledged is sent again, even if the next notice has to wait" {
  with_subscriber(() => {
    expect send("ada", publish_line("a", urgent: true)) == published(1)
    expect gists(receive("bo")) == ["1 urgent en b1"]
    scenarios.close("bo")
    expect send("ada", publish_line("b")) == published(2)

    set_disk_fault(:full)
    expect gists(come_back("bo-phone")) == ["1 urgent en b1"]
  })
}

type Count = Int where 0 <= it <= 40

test "a full disk holds back only the notices that have never been sent" (
  acked: Count,
  unacked: Count,
  later: Count,
) {
  set_time_limit(120s)
  sent = acked + unacked
  with_subscriber(() => {
    for id in 1..=sent { expect send("ada", publish_line("{id}")) == published(id) }
    seen = receive("bo").lines().map(line => copy line)
    expect seen.size == sent and gists(send("bo", ack(acked))) == ["acked"]
    scenarios.close("bo")
    for id in sent + 1..=sent + later { expect send("ada", publish_line("{id}")) == published(id) }

    set_disk_fault(:full, optional: true)
    expect come_back("bo-phone") == seen[acked..].join("\n")

    set_disk_fault(:ok)
    expect gists(receive("bo-phone")) == versions_of(sent + 1, sent + later)
  })
}

test "a full broker takes a listener's ack, and sends the next notice once there's room" {
  with_full_disk(() => {
    expect gists(send("bo", ack(3))) == ["acked"]
    set_free_space(1 << 30)
    expect gists(receive("bo")) == versions_of(4, 5)

    power_loss()
    start([])
    expect gists(come_back("bo-phone")) == versions_of(4, 5)
  })
}

test "a full broker takes a listener's unsubscribe" {
  with_full_disk(() => {
    expect send("bo", unsubscribe) == unsubscribed
    set_free_space(1 << 30)
    expect receive("bo") == "" and is_error(send("bo", resume), "not_subscribed")
  })
}

test "a listener who's waiting for room still gets `unavailable` for what can't be saved" {
  with_full_disk(() => {
    set_disk_fault(:full)
    line = each(ack(3), unsubscribe, subscribe_line(advanced))
    expect is_cut_off("bo", line, "unavailable")
  })
}

test "a listener is cut off if its choice fails for some other reason than room" {
  with_subscriber(english_reader, () => {
    scenarios.close("bo")
    publish_range(1, 1)
    sign_in("bo")
    set_disk_fault(:error)
    expect gists(send("bo", resume)) == ["resumed", "unavailable"]
  })
}

test "an ack or an unsubscribe outlasts a write that finds no room" {
  (line, reply) = each((ack(3), "acked"), (copy unsubscribe, "unsubscribed"))
  with_full_disk(() => {
    set_disk_fault(:full)
    expect write_bytes("bo", "{line}\n", 20ms).bytes().is_empty()
    set_disk_fault(:ok)
    set_free_space(0)
    expect gists(receive("bo")) == [reply]
  })
}

test "half a request neither holds back a notice that has room at last, nor is lost" {
  with_full_disk(() => {
    expect write_bytes("bo", ack(3)[..9], 5s).bytes().is_empty()
    set_free_space(1 << 30)
    expect gists(receive("bo")) == versions_of(4, 5)
    expect gists(send("bo", ack(3)[9..])) == ["acked"]
  })
}

test "listeners who wait for room together all get their acks taken, and then their notices" {
  set_time_limit(120s)
  names: List<Text> = ["bo", "cy", "max"]
  with_server(() => {
    for name in ["ada"] + names { sign_in(name) }
    for name in names { subscribe(name, beginner) }
    publish_range(1, 1)
    for name in names { reconnect(name) }
    publish_range(2, 2)

    set_free_space(0)
    heard = simulate(only: [], () => tasks.map(names, name => send(name, "{resume}\n{ack(1)}")))
    for lines in heard {
      expect gists(lines) == ["resumed", "1 practice de a1", "acked"]
    }

    set_free_space(1 << 30)
    wait(3s)
    for name in names {
      expect gists(write_bytes(name, "", 100ms).bytes().utf8_lossy()) == versions_of(2, 2)
    }
  })
}

test "a listener whose choices never fit doesn't keep another from trying" {
  long_words = List.filled_by(10, i => "w{i}".repeat(700)).join(" ")
  with_subscriber(english_reader, () => {
    scenarios.close("bo")
    for name in ["bo", "cy"] { sign_in(name) }
    line = `{"type":"subscribe","practice":[],"preferred":["de"],"max_unfamiliar":0}`
    expect send("cy", line) == subscribed
    reconnect("cy")
    for id in 1..=16 {
      expect send("ada", publish_line("{id}", versions: german([long_words]))) == published(id)
    }

    set_disk_fault(:full)
    for name in each(["bo", "cy"], ["cy", "bo"]) { expect gists(send(name, resume)) == ["resumed"] }

    // That leaves room for Cy's choices, but not for Bo's glossaries.
    scenarios.main_host().edit_disk(disk => {
      disk.max_file_size = disk.files["data/state.1"].size + 50_000
    })

    set_disk_fault(:ok)
    expect gists(receive("cy")).first() == "1 fallback de a1" and receive("bo") == ""
  })
}
