// The messages on the wire. Each is one line of JSON, whose "type" says which it is.
import json { Json }
import ./choice { Reason }
import ./glossary { Gloss }
import ./language { Language, Level }
import ./notice { Correction, Draft }
import ./preview { Preview, Trial }
import ./profile { Preferences }
import ./state { Outgoing }

pub const max_sign_in_size = 1 << 10
pub const max_line_size = 1 << 20

pub data Credentials { token: Text }

// A connection's first line.
pub type Greeting = sign_in(Credentials)
pub Greeting is Json { tag = :member("type") }

pub type Request =
  | publish(Draft)
  | correct(Correction)
  | preview(Trial)
  | subscribe(Preferences)
  | resume
  | ack(NoticeRef)
  | unsubscribe

pub Request is Json { tag = :member("type") }

pub data Welcome { name: Text }
pub data NoticeRef { id: Size }
pub data Subscribed { ignored: List<Text> }
pub data Problem { code: Text, message: Text }

pub data SentNotice {
  id: Int,
  author: Text,
  reason: Reason,
  language: Language,
  level: Level,
  text: Text,
  unfamiliar: Size?,
  glossary: List<Gloss>,
}

// All but `notice` answer a request.
pub type Reply =
  | signed_in(Welcome)
  | published(NoticeRef)
  | corrected(NoticeRef)
  | previewed(Preview)
  | subscribed(Subscribed)
  | resumed
  | notice(SentNotice)
  | acked(NoticeRef)
  | unsubscribed
  | error(Problem)

pub Reply is Json { tag = :member("type") }

pub fn parse_greeting(line: [u8]) -> Greeting? {
  json.decode_strict<Greeting>(line) catch _ { none }
}

// A misspelled field is an error, since ignoring it could change who gets what.
pub fn parse(line: [u8]) -> Request { json.decode_strict<Request>(line) }

pub fn problem(code: Str, message: Str) -> Reply { :error(Problem { code, message }) }

pub fn announce(outgoing: Outgoing) -> Reply {
  :notice(SentNotice {
    id: outgoing.id,
    author: outgoing.author,
    reason: outgoing.delivery.reason,
    language: outgoing.version.language,
    level: outgoing.version.level,
    text: outgoing.version.text,
    unfamiliar: outgoing.delivery.unfamiliar,
    glossary: outgoing.delivery.glossary,
  })
}

pub fn Reply.line(self) -> Text { "{json.encode(self)}\n" }
