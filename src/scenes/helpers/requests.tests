// The lines that clients send.
import json

// ## Versions

pub fn version(text: Str, language: Str = "de", level: Str = "a1") -> Text {
  "\{\"language\":\"{language}\",\"level\":\"{level}\",\"text\":{json.quote(text)}}"
}

// Each text is a version in German at a1.
pub fn german(texts: [Str]) -> Text { "[{texts.map(text => version(text)).join(",")}]" }

pub fn bilingual(in_german: Str, in_english: Str) -> Text {
  "[{version(in_german)},{version(in_english, "en")}]"
}

// The kitchen is closed today, in two levels of German and in English.
pub const kitchen = `[{"language":"de","level":"a1","text":"Die Küche ist heute zu."},`
  + `{"language":"de","level":"b1","text":"Die Küche bleibt wegen Reinigung geschlossen."},`
  + `{"language":"en","level":"b1","text":"The kitchen is closed today."}]`

// ## Learners

// A beginner's German, which is enough for the easier version of `kitchen`.
pub const beginner = `["der","Küche","sein","heute"]`

pub const advanced = `["der","Küche","sein","heute","zu","blieb","wegen","schließen"]`

pub fn subscribe_line(words: Str, limit: Int = 1) -> Text {
  `{"type":"subscribe","practice":["de"],"preferred":["fr","en"],`
    + "\"max_unfamiliar\":{limit},\"words\":\{\"de\":{words}}}"
}

pub const english_reader: Text = subscribe_line(beginner).replace(`"fr",`, "")

// ## Requests

pub fn sign_in_line(token: Str) -> Text { "\{\"type\":\"sign_in\",\"token\":\"{token}\"}" }

pub fn publish_line(key: Str, urgent: Bool = false, versions: Str = kitchen) -> Text {
  "\{\"type\":\"publish\",\"key\":\"{key}\",\"urgent\":{urgent},\"versions\":{versions}}"
}

pub fn correct_line(key: Str, versions: Str) -> Text {
  "\{\"type\":\"correct\",\"key\":\"{key}\",\"versions\":{versions}}"
}

// The learner has the fields of a `subscribe`.
pub fn preview_line(
  versions: Str,
  urgent: Bool = false,
  subscription: Str = english_reader,
) -> Text {
  learner = subscription.replace(`"type":"subscribe",`, "")
  "\{\"type\":\"preview\",\"urgent\":{urgent},\"versions\":{versions},\"learner\":{learner}}"
}

// Adds a field to a request.
pub fn with_names(line: Str, names: Str) -> Text { "{line.trim_suffix("}")},\"names\":{names}}" }

pub fn ack(id: Int) -> Text { "\{\"type\":\"ack\",\"id\":{id}}" }

pub const resume = `{"type":"resume"}`

pub const unsubscribe = `{"type":"unsubscribe"}`
