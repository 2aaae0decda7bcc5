// What people do on their connections.
import server/scenarios { wait, write_bytes }
import ../../main { demo_words, set_free_space, token_of, with_server }
import ./replies { gists, is_error, published, readings, resumed, subscribed, versions_of }
import ./requests { beginner, publish_line, resume, sign_in_line, Student, subscribe_line }

// Sends a line on the named connection, which stays open, and returns the lines that arrive.
pub fn send(connection: Str, line: Str) -> Text {
  write_bytes(connection, "{line}\n", 5s).bytes().utf8_lossy().trim_end()
}

pub fn receive(connection: Str) -> Text {
  write_bytes(connection, "", 5s).bytes().utf8_lossy().trim_end()
}

// Sends some lines, and returns whether they get just this error and the connection closes.
pub fn is_cut_off(connection: Str, lines: Str, code: Str) -> Bool {
  reply = write_bytes(connection, "{lines}\n", 5s)
  is_error(reply.bytes().utf8_lossy().trim_end(), code) and reply.is_closed()
}

// Opens a connection whose name is a person's, or a person's with a suffix, as in "bo-phone".
pub fn sign_in(connection: Str) {
  (name, _) = connection.cut('-')
  expect send(connection, sign_in_line(token_of(name)))
    == "\{\"type\":\"signed_in\",\"name\":\"{name}\"}"
}

// Expects no entry to be ignored, and no notice to follow.
pub fn subscribe(connection: Str, student: Student) {
  expect send(connection, subscribe_line(student)) == subscribed
}

pub fn reconnect(name: Str) {
  scenarios.close(name)
  sign_in(name)
}

// Resumes on a new connection, and returns the lines that follow the reply.
pub fn come_back(connection: Str) -> Text {
  sign_in(connection)
  (reply, rest) = send(connection, resume).cut('\n')
  expect reply == resumed
  rest else ""
}

// Ada publishes the notices from `first` to `last`, of which those in `alarms` are urgent.
pub fn publish_range(first: Int, last: Int, alarms: [Int] = []) {
  for from in first..=last by 100 {
    ids = List.filled_by(min(100, last + 1 - from), i => from + i)
    replies = send("ada", ids.map(id => publish_line("{id}", alarms.has(id))).join("\n"))
    expect replies == ids.map(id => published(id)).join("\n")
  }
}

// Ada publishes, and this returns the one notice that Bo gets, as `readings` gives it.
pub fn reading_of(line: Str) -> Text {
  expect gists(send("ada", line)) == ["published"]
  [only] = readings(receive("bo")) else panic("Bo should get one notice")
  only
}

// Ada and Bo are signed in, and Bo is subscribed. The table is demo/words.csv and these rows.
pub fn with_subscriber(bo: Student = beginner, rows: [Str] = [], scenario: fn()) {
  with_server(words: demo_words + rows.map(row => "{row}\n").join(""), () => {
    for name in ["ada", "bo"] { sign_in(name) }
    subscribe("bo", bo)
    scenario()
  })
}

// Bo has come back to three notices that he hasn't acknowledged, and there's no room for the next.
pub fn with_full_disk(scenario: fn()) {
  with_subscriber(() => {
    publish_range(1, 3)
    expect gists(receive("bo")) == versions_of(1, 3)
    reconnect("bo")
    publish_range(4, 5)

    set_free_space(0)
    expect gists(send("bo", resume)) == ["resumed"] + versions_of(1, 3)
    wait(1s)
    scenario()
  })
}
