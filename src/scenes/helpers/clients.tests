// What people do on their connections.
import server/scenarios { write_bytes }
import ../../main { demo_words, people_file, token_of, with_files, with_server }
import ./replies { gist, notices, published, reading, readings, subscribed }
import ./requests { beginner, english_reader, publish_line, resume, sign_in_line, subscribe_line }

// Sends a line on the named connection, which stays open, and returns the lines that arrive.
pub fn send(connection: Str, line: Str) -> Text {
  write_bytes(connection, "{line}\n", 5s).bytes().utf8_lossy().trim_end()
}

pub fn receive(connection: Str) -> Text {
  write_bytes(connection, "", 5s).bytes().utf8_lossy().trim_end()
}

// Opens a connection whose name is a person's, or a person's with a suffix, as in "bo-phone".
pub fn sign_in(connection: Str) {
  (name, _) = connection.cut('-')
  expect send(connection, sign_in_line(token_of(name)))
    == "\{\"type\":\"signed_in\",\"name\":\"{name}\"}"
}

pub fn reconnect(name: Str) {
  scenarios.close(name)
  sign_in(name)
}

// Returns the notices that a new connection gets.
pub fn come_back(connection: Str) -> List<Text> {
  sign_in(connection)
  notices(send(connection, resume))
}

// Returns those of the notices that a new connection gets.
pub fn catch_up(connection: Str) -> List<Text> {
  sign_in(connection)
  readings(send(connection, resume))
}

// Ada publishes the notices from `first` to `last`, of which those in `alarms` are urgent.
pub fn publish_range(first: Int, last: Int, alarms: [Int] = []) {
  for from in first..=last by 100 {
    ids = List.filled_by(min(100, last + 1 - from), i => from + i)
    replies = send("ada", ids.map(id => publish_line("{id}", alarms.has(id))).join("\n"))
    expect replies == ids.map(id => published(id)).join("\n")
  }
}

// Ada publishes, and this returns the reading that Bo gets.
pub fn reading_of(line: Str) -> Text {
  expect gist(send("ada", line)) == "published"
  reading(receive("bo"))
}

// Ada is signed in, and Bo is subscribed as a beginner.
pub fn with_subscriber(scenario: fn()) {
  with_server(() => {
    for name in ["ada", "bo"] { sign_in(name) }
    expect send("bo", subscribe_line(beginner)) == subscribed
    scenario()
  })
}

// Ada is signed in, and Bo is subscribed as a beginner who only reads English.
pub fn with_english_reader(scenario: fn()) {
  with_server(() => {
    for name in ["ada", "bo"] { sign_in(name) }
    expect send("bo", english_reader) == subscribed
    scenario()
  })
}

// Ada is signed in, and Bo has subscribed and then disconnected.
pub fn with_absent_reader(scenario: fn()) {
  with_english_reader(() => {
    scenarios.close("bo")
    scenario()
  })
}

// The table has some more rows, and Ada and Bo are signed in.
pub fn with_rows(rows: [Str], scenario: fn()) {
  with_files(people_file(), "{demo_words}{rows.join("\n")}\n", () => {
    for name in ["ada", "bo"] { sign_in(name) }
    scenario()
  })
}
