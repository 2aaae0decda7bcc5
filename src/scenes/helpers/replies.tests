// The lines that the broker sends, and ways to read them.
import json
import ../../preview { Preview }
import ../../protocol { Reply, SentNotice }

pub fn published(id: Int) -> Text { "\{\"type\":\"published\",\"id\":{id}}" }

pub fn corrected(id: Int) -> Text { "\{\"type\":\"corrected\",\"id\":{id}}" }

pub const resumed = `{"type":"resumed"}`

pub const subscribed = `{"type":"subscribed","ignored":[]}`

pub const unsubscribed = `{"type":"unsubscribed"}`

pub fn is_error(reply: Str, code: Str) -> Bool {
  reply.starts_with(`{"type":"error","code":"` + code + `"`) and not reply.contains("\n")
}

pub fn previewed(line: Str) -> Preview {
  :previewed(reply) = json.decode<Reply>(line) else panic("that should be a preview")
  reply
}

// For tests of which versions come. A notice has the form "1 practice de a1".
pub fn gists(lines: Str) -> List<Text> {
  shorten(lines, sent => "{sent.language} {sent.level.name}")
}

// For tests of which words count. A notice has the form "1 practice 1 [zu] Die Küche ist zu.", with
// its count and its glossary's words.
pub fn readings(lines: Str) -> List<Text> {
  shorten(lines, sent => {
    count = sent.unfamiliar.map(it => "{it}") else "-"
    "{count} [{sent.glossary.map(gloss => gloss.word).join(" ")}] {sent.text}"
  })
}

// Shortens a notice to its id, reason and details, an error to its code, and any other reply to its
// type.
fn shorten(lines: Str, details: fn(SentNotice) -> Text) -> List<Text> {
  lines.lines().map(line => match json.decode<Reply>(line) {
    :notice(sent) => "{sent.id} {sent.reason.name} {details(sent)}"
    :error(problem) => problem.code
    else => copy (line.split('"').get(3) else panic("a reply begins with its type"))
  })
}

// The gists of what a beginner gets from `publish_range`.
pub fn versions_of(first: Int, last: Int, alarms: [Int] = []) -> List<Text> {
  List.filled_by(last + 1 - first, i => {
    "{first + i} {if alarms.has(first + i) { "urgent en b1" } else { "practice de a1" }}"
  })
}
