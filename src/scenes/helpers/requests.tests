// The lines that clients send.
import json

// ## Versions

pub fn version(text: Str, language: Str = "de", level: Str = "a1") -> Text {
  "\{\"language\":\"{language}\",\"level\":\"{level}\",\"text\":{json.quote(text)}}"
}

// Each text is a version in German at a1.
pub fn german(texts: [Str]) -> Text { "[{texts.map(text => version(text)).join(",")}]" }

pub fn bilingual(in_german: Str, in_english: Str) -> Text {
  "[{version(in_german)},{version(in_english, "en")}]"
}

// The kitchen is closed today, in two levels of German and in English.
pub const kitchen = `[{"language":"de","level":"a1","text":"Die Küche ist heute zu."},`
  + `{"language":"de","level":"b1","text":"Die Küche bleibt wegen Reinigung geschlossen."},`
  + `{"language":"en","level":"b1","text":"The kitchen is closed today."}]`

pub const misspelled: Text = bilingual("Die Küche ist huete zu.", "The kitchen is closed today.")
pub const mended: Text = misspelled.replace("huete", "heute")
pub const kitchen_shut: Text = german(["Die Küche ist zu."])
pub const shut_today: Text = german(["Heute zu."])

// ## Learners

// What a learner who practices one language subscribes with.
pub data Student {
  language: Text = "de",
  known: List<Text> = [],
  limit: Int = 0,
  preferred: List<Text> = ["en"],
}

// Their German is enough for the easier version of `kitchen`.
pub const beginner: Student = Student {
  known: ["der", "Küche", "sein", "heute"],
  limit: 1,
  preferred: ["fr", "en"],
}

// Theirs is enough for the harder one.
pub const advanced: Student = Student {
  ..beginner,
  known: beginner.known + ["zu", "blieb", "wegen", "schließen"],
}

// A beginner whose glossaries are in English.
pub const english_reader: Student = Student { ..beginner, preferred: ["en"] }

// The text in the language that they practice, and a version to fall back on.
pub fn Student.versions(self, text: Str) -> Text {
  "[{version(text, @language)},{version("In English.", "en")}]"
}

fn Student.fields(self) -> Text {
  "\"practice\":[\"{@language}\"],\"preferred\":{json.encode(@preferred)},"
    + "\"max_unfamiliar\":{@limit},\"words\":\{\"{@language}\":{json.encode(@known)}}"
}

// ## Requests

pub fn sign_in_line(token: Str) -> Text { "\{\"type\":\"sign_in\",\"token\":\"{token}\"}" }

pub fn publish_line(key: Str, urgent: Bool = false, versions: Str = kitchen) -> Text {
  "\{\"type\":\"publish\",\"key\":\"{key}\",\"urgent\":{urgent},\"versions\":{versions}}"
}

pub fn correct_line(key: Str, versions: Str) -> Text {
  "\{\"type\":\"correct\",\"key\":\"{key}\",\"versions\":{versions}}"
}

pub fn preview_line(
  versions: Str,
  urgent: Bool = false,
  learner: Student = english_reader,
) -> Text {
  "\{\"type\":\"preview\",\"urgent\":{urgent},\"versions\":{versions},"
    + "\"learner\":\{{learner.fields()}}}"
}

// Adds a field to a request.
pub fn with_names(line: Str, names: Str) -> Text { "{line.trim_suffix("}")},\"names\":{names}}" }

pub fn subscribe_line(student: Student) -> Text { "\{\"type\":\"subscribe\",{student.fields()}}" }

pub fn ack(id: Int) -> Text { "\{\"type\":\"ack\",\"id\":{id}}" }

pub const resume = `{"type":"resume"}`

pub const unsubscribe = `{"type":"unsubscribe"}`
