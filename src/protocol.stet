// The messages on the wire. Each is one line of JSON, whose "type" says which it is.
import json { Json }
import ./notice { Draft }

pub const max_line_size = 1 << 20

pub type Request = publish(Draft)
pub Request is Json { tag = :member("type") }

pub data NoticeRef { id: Int }
pub data Problem { code: Text, message: Text }

pub type Reply = published(NoticeRef) | error(Problem)
pub Reply is Json { tag = :member("type") }

// A misspelled field is an error, since ignoring it could change who gets what.
pub fn parse(line: [u8]) -> Request { json.decode_strict<Request>(line) }

pub fn problem(code: Str, message: Str) -> Reply { :error(Problem { code, message }) }

pub fn Reply.line(self) -> Text { "{json.encode(self)}\n" }
