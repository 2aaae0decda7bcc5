// These tests run the real main on a simulated network, disk and clock.
import tasks
import server/scenarios { power_loss, start, write_bytes }

with scenarios

fn with_server(scenario: fn()) {
  scenarios.run(main, settings: ["--listen", "127.0.0.1:8090", "--data", "data"], scenario)
}

// Sends a line on the named connection, which stays open, and returns the lines that arrive.
fn send(connection: Str, line: Str) -> Text {
  write_bytes(connection, "{line}\n", 5s).bytes().utf8_lossy().trim_end()
}

fn is_error(reply: Str, code: Str) -> Bool {
  reply.starts_with(`{"type":"error","code":"` + code + `"`) and not reply.contains("\n")
}

// The kitchen is closed today, in two levels of German and in English.
const kitchen = `[{"language":"de","level":"a1","text":"Die Küche ist heute zu."},`
  + `{"language":"de","level":"b1","text":"Die Küche bleibt wegen Reinigung geschlossen."},`
  + `{"language":"en","level":"b1","text":"The kitchen is closed today."}]`

fn publish_line(key: Str, urgent: Bool = false, versions: Str = kitchen) -> Text {
  "\{\"type\":\"publish\",\"key\":\"{key}\",\"urgent\":{urgent},\"versions\":{versions}}"
}

fn published(id: Int) -> Text { "\{\"type\":\"published\",\"id\":{id}}" }

// ## Publishing

test "publishing a notice again returns its id, even after a power failure" {
  with_server(() => {
    expect send("before", publish_line("a")) == published(1)
    expect send("before", publish_line("b")) == published(2)

    power_loss()
    start([])
    expect send("after", publish_line("a")) == published(1)
    expect is_error(send("after", publish_line("a", urgent: true)), "key_in_use")
    expect send("after", publish_line("c")) == published(3)
  })
}

test "a notice that's published on several connections at once gets one id" {
  with_server(() => {
    replies = simulate(only: [], () => tasks.map_index(3, i => send("desk-{i}", publish_line("a"))))
    expect replies.all(reply => reply == published(1))
  })
}

test "a malformed request closes the connection, and the lines after it aren't run" {
  line = each(
    "hello",
    publish_line(""),
    publish_line("a", versions: "[]"),
    publish_line("a").replace(`"de"`, `"DE"`),
    publish_line("a").replace("b1", "b3"),
    publish_line("a").replace(`"urgent":false,`, ""),
    publish_line("a").replace(`"key"`, `"to":"ann","key"`),
  )
  with_server(() => {
    reply = write_bytes("first", "{line}\n{publish_line("b")}\n", 5s)
    expect is_error(reply.bytes().utf8_lossy().trim_end(), "bad_request")
    expect reply.is_closed()
    expect send("second", publish_line("c")) == published(1)
  })
}
