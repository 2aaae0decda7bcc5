// The messages on the wire. Each is one line of JSON, whose "type" says which it is.
import json { Json }
import ./notice { Draft }
import ./profile { Preferences }

pub const max_sign_in_size = 1 << 10
pub const max_line_size = 1 << 20

pub data Credentials { token: Text }

// A connection's first line.
pub type Greeting = sign_in(Credentials)
pub Greeting is Json { tag = :member("type") }

pub type Request = publish(Draft) | subscribe(Preferences) | unsubscribe
pub Request is Json { tag = :member("type") }

pub data Welcome { name: Text }
pub data NoticeRef { id: Int }
pub data Subscribed { ignored: List<Text> }
pub data Problem { code: Text, message: Text }

pub type Reply =
  | signed_in(Welcome)
  | published(NoticeRef)
  | subscribed(Subscribed)
  | unsubscribed
  | error(Problem)

pub Reply is Json { tag = :member("type") }

pub fn parse_greeting(line: [u8]) -> Greeting? {
  json.decode_strict<Greeting>(line) catch _ { none }
}

// A misspelled field is an error, since ignoring it could change who gets what.
pub fn parse(line: [u8]) -> Request { json.decode_strict<Request>(line) }

pub fn problem(code: Str, message: Str) -> Reply { :error(Problem { code, message }) }

pub fn Reply.line(self) -> Text { "{json.encode(self)}\n" }
