// The lines that the broker sends, and ways to read them.
import json
import ../../preview { Preview }
import ../../protocol

pub fn published(id: Int) -> Text { "\{\"type\":\"published\",\"id\":{id}}" }

pub fn corrected(id: Int) -> Text { "\{\"type\":\"corrected\",\"id\":{id}}" }

pub const subscribed = `{"type":"subscribed","ignored":[]}`

pub const unsubscribed = `{"type":"unsubscribed"}`

pub fn is_error(reply: Str, code: Str) -> Bool {
  reply.starts_with(`{"type":"error","code":"` + code + `"`) and not reply.contains("\n")
}

pub fn previewed(line: Str) -> Preview {
  :previewed(reply) = json.decode<protocol.Reply>(line) else panic("that should be a preview")
  reply
}

// Shortens each notice among some lines to the form "1 practice de a1", and leaves out the rest.
pub fn notices(lines: Str) -> List<Text> {
  lines.lines().filter_map(line => {
    :notice(sent) = try json.try_decode<protocol.Reply>(line) else return none
    "{sent.id} {sent.reason.name} {sent.language} {sent.level.name}"
  })
}

// Shortens a notice as `notices` does, an error to its code, and any other reply to its type.
pub fn gist(line: Str) -> Text {
  match json.decode<protocol.Reply>(line) {
    :notice(_) => notices(line)[0]
    :error(problem) => problem.code
    else => line.split('"').get(3) else panic("a reply begins with its type")
  }
}

pub fn gists(lines: Str) -> List<Text> { lines.lines().map(line => gist(line)) }

// Shortens one notice to the form "practice 1 [zu] Die Küche ist zu.", with its glossary's words.
pub fn reading(line: Str) -> Text {
  :notice(sent) = json.decode<protocol.Reply>(line) else panic("that should be a notice")
  count = sent.unfamiliar.map(it => "{it}") else "-"
  "{sent.reason.name} {count} [{sent.glossary.map(gloss => gloss.word).join(" ")}] {sent.text}"
}

// Returns the id and the reading of each notice among some lines.
pub fn readings(lines: Str) -> List<Text> {
  lines.lines()
    .filter_map(line => "{try (try notices(line).first()).words().first()} {reading(line)}")
}

// What a beginner gets for those notices.
pub fn versions_of(first: Int, last: Int, alarms: [Int] = []) -> List<Text> {
  List.filled_by(last + 1 - first, i => {
    "{first + i} {if alarms.has(first + i) { "urgent en b1" } else { "practice de a1" }}"
  })
}
