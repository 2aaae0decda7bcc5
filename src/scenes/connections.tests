// The limit on one person's connections, and what ends or holds up a connection.
import json
import tasks
import server/scenarios { set_disk_fault, wait, write_bytes }
import ../main { people_file, token_of, with_server }
import ./helpers/clients { is_cut_off, receive, send, sign_in, subscribe, with_subscriber }
import ./helpers/replies { gists, is_error, published, subscribed, versions_of }
import ./helpers/requests {
  advanced, beginner, correct_line, german, kitchen, preview_line, publish_line, resume,
  sign_in_line, Student, subscribe_line, with_names,
}

with scenarios

// ## One person's connections

// Cy has a second token.
fn with_spare_token(scenario: fn()) {
  with_server(staff: people_file() + "cy 1 {token_of("spare")}\n", scenario)
}

// Returns whether the sign-in is let in. The only other answer is the limit's, which closes it.
fn is_let_in(connection: Str, token: Str) -> Bool {
  reply = write_bytes(connection, "{sign_in_line(token)}\n", 5s)
  line = reply.bytes().utf8_lossy().trim_end()
  if gists(line) == ["signed_in"] { return true }
  expect is_error(line, "too_many_connections") and reply.is_closed()
  scenarios.close(connection)
  false
}

test "a name may have 20 connections between its tokens, and the author still gets in" {
  with_spare_token(() => {
    tokens = [token_of("cy"), token_of("spare")]
    for i in 0..20 { expect is_let_in("cy-{i}", tokens[i % 2]) }
    for i in 0..10 { subscribe("cy-{i}", beginner) }

    for token in tokens { expect not is_let_in("cy-extra", token) }

    sign_in("ada")
    expect send("ada", publish_line("a")) == published(1)
    for i in 0..20 {
      expect gists(receive("cy-{i}")) == if i < 10 { versions_of(1, 1) } else { List<Text>() }
    }

    expect is_cut_off("cy-0", "hello", "bad_request")
    expect is_let_in("cy-20", tokens[0])
    expect not is_let_in("cy-21", tokens[0])
  })
}

table Holder | token: Str {
  ada        | "ada"
  cy         | "cy"
  cy_again   | "spare"
}

type Visit = arrive(Holder) | leave(Holder, which: u8)
type Visits = List<Visit> where it.size <= 16

test "a sign-in is let in just when its own name has under 20 connections" (visits: Visits) {
  set_time_limit(120s)
  near_the_limit = List.filled_by(38, i => Visit.arrive(if i < 19 { :ada } else { :cy }))
  with_spare_token(() => {
    var adas = List<Text>(), cys = List<Text>()
    for step, visit in near_the_limit + visits {
      holder = match visit {
        :arrive(who) | :leave(who, _) => who
      }

      edit open = if holder is :ada { adas } else { cys }
      match visit {
        :arrive(_) => {
          expect is_let_in("{step}", token_of(holder.token)) == (open.size < 20)
          if open.size < 20 { open.push("{step}") }
        }
        :leave(_, which) => scenarios.close(open.remove(Int(which) % open.size))
      }
    }
  })
}

test "of 30 sign-ins at once, 20 are let in" {
  set_time_limit(120s)
  with_server(() => {
    results =
      simulate(only: [], () => tasks.map_index(30, i => is_let_in("cy-{i}", token_of("cy"))))
    expect results.count(is_in => is_in) == 20
  })
}

type Ending = hang_up | hang_up_in_line | long_line | failed_save | silence | stop_reading

test "however a connection ends, it frees its own place and no other" {
  ending = each(Ending.all)
  with_server(() => {
    for i in 0..20 { sign_in("cy-{i}") }
    expect is_error(send("cy-1", resume), "not_subscribed")  // A refusal isn't an ending.
    match ending {
      :hang_up => scenarios.close("cy-0")
      :hang_up_in_line => {
        _ = write_bytes("cy-0", `{"type":`, 1s)
        scenarios.close("cy-0")
      }
      :long_line => expect is_error(send("cy-0", " ".repeat((1 << 20) + 1)), "too_long")
      :failed_save => {
        set_disk_fault(:full)
        expect is_error(send("cy-0", subscribe_line(beginner)), "unavailable")
      }
      :silence => {
        for i in 1..20 { subscribe("cy-{i}", beginner) }

        wait(6m)
      }
      :stop_reading => {
        subscribe("cy-0", advanced)
        sign_in("ada")
        long = kitchen.replace("Küche", "Küche ".repeat(2_000))
        for id in 1..=10 { _ = send("ada", publish_line("{id}", versions: long)) }
        wait(3m)
      }
    }

    expect is_let_in("cy-20", token_of("cy"))
    expect not is_let_in("cy-21", token_of("cy"))
  })
}

// ## Bad, slow and large clients

test "a malformed request closes the connection, and the lines after it aren't run" {
  line = each(
    "hello",
    publish_line(""),
    publish_line("a", versions: "[]"),
    publish_line("a").replace(`"de"`, `"DE"`),
    publish_line("a").replace("b1", "b3"),
    publish_line("a").replace(`"urgent":false,`, ""),
    publish_line("a").replace(`"key"`, `"to":"ann","key"`),
    with_names(publish_line("a"), json.encode(List.filled(101, "Anna"))),
    with_names(publish_line("a"), `["Anna",""]`),
    with_names(publish_line("a"), json.encode(["ö".repeat(64) + "a"])),
    with_names(publish_line("a"), "null"),
    with_names(publish_line("a"), `"Anna"`),
    with_names(publish_line("a"), "[204]"),
    with_names(preview_line(kitchen), `[""]`),
    preview_line("[]"),
    preview_line(kitchen).replace(`"urgent"`, `"key":"a","urgent"`),
    preview_line(kitchen).replace(`"urgent":false,`, ""),
    preview_line(kitchen).replace(`"words"`, `"word"`),
    preview_line(kitchen).replace(`:1,`, `:-1,`),
    publish_line("a").replace(`"publish","key":"a"`, `"preview"`),
    correct_line("", kitchen),
    correct_line("k".repeat(129), kitchen),
    correct_line("a", "[]"),
    correct_line("a", german(List.filled<Str>(33, "zu"))),
    correct_line("a", german(["z".repeat((16 << 10) + 1)])),
    with_names(correct_line("a", kitchen), json.encode(List.filled(101, "Anna"))),
    with_names(correct_line("a", kitchen), `[""]`),
  )
  with_server(() => {
    for name in ["ada", "max"] { sign_in(name) }
    expect is_cut_off("ada", "{line}\n{publish_line("b")}", "bad_request")
    expect send("max", publish_line("c")) == published(1)
  })
}

test "a learner who stops reading holds up nobody else" {
  with_subscriber(() => {
    sign_in("cy")
    subscribe("cy", advanced)
    long = kitchen.replace("Küche", "Küche ".repeat(2_000))
    for id in 1..=10 {
      expect send("ada", publish_line("{id}", versions: long)) == published(id)
      expect gists(receive("cy")) == ["{id} practice de b1"]
    }

    expect gists(receive("bo")) == List.filled_by(10, i => "{i + 1} practice de a1")
  })
}

test "large subscriptions that come at once are each answered, and an alarm still arrives" {
  set_time_limit(120s)
  line = subscribe_line(Student { known: ["Küche", "..."] }).pad_end(20_000)
  with_subscriber(() => {
    for i in 0..3 { sign_in("cy-{i}") }
    (replies, outcome) = simulate(
      only: [],
      () => tasks.all(
        () => tasks.map_index(3, i => send("cy-{i}", line)),
        () => send("ada", publish_line("a", urgent: true).pad_end(20_000)),
      ),
    )

    expect outcome == published(1) and gists(receive("bo")) == ["1 urgent en b1"]
    for reply in replies {
      expect reply.lines()[0] == `{"type":"subscribed","ignored":["..."]}`
    }
  })
}

test "a large request that's malformed doesn't hold up its sender's next one" {
  line = subscribe_line(Student {})
  with_server(() => {
    for name in ["bo", "bo-phone"] { sign_in(name) }
    expect is_cut_off("bo", line.replace(`"words"`, `"word"`).pad_end(20_000), "bad_request")
    expect send("bo-phone", line.pad_end(20_000)) == subscribed
  })
}
