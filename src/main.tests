// Runs the real main on a simulated network, disk and clock. The tests of starting are here, and
// scenes/ has a file for each other subject, with the helpers that they share in scenes/helpers/.
import server/scenarios { send_sigterm, start }

with scenarios

pub fn token_of(name: Str) -> Text { "{name}-0123456789abcdef" }

// Ada and Max are authors.
pub fn people_file() -> Text {
  [("ada", 2), ("max", 2), ("bo", 1), ("cy", 1)]
    .map(((name, role)) => "{name} {role} {token_of(name)}\n")
    .join("")
}

pub const demo_words: Str = embed "../demo/words.csv"
pub const arguments = "--listen 127.0.0.1:8090 --words words.csv --people people.txt --data data"

pub fn with_server(staff: Str = people_file(), words: Str = demo_words, scenario: fn()) {
  scenarios.run(
    main,
    settings: arguments.words().list(),
    files: [("people.txt", staff.bytes), ("words.csv", words.bytes)],
    scenario,
  )
}

// Unlike a disk fault, this leaves the store the space that it has set aside.
pub fn set_free_space(bytes: Int) {
  scenarios.main_host().edit_disk(disk => disk.free_bytes = bytes)
}

pub fn restart_with(words: Str) {
  send_sigterm()
  scenarios.write_file("words.csv", words)
  start([])
}

// ## Starting

test "the broker doesn't start with a bad table, or with a role that's unclear" {
  (words, staff, complaint) = each(
    ("language,word,forms\nde,,x\n", people_file(), "line 2 of the word table"),
    (demo_words, people_file() + "ada 1 {token_of("spare")}\n", "one role"),
    (demo_words, people_file() + "di 3 {token_of("di")}\n", "one role"),
  )
  files = [("words.csv", words.bytes), ("people.txt", staff.bytes)]
  scenarios.run(main, autostart: false, files: files, () => {
    result = scenarios.run_command(arguments)
    expect result.exit_code == 2 and result.stderr.contains(complaint)
  })
}
