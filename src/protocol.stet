// The messages. Each is one line of JSON, whose member "type" says what it is.
import json { Json }
import ./editor { Op }
import ./history { RevisionNumber }

pub data Edit { ops: List<Op> }

pub type Request = edit(Edit)
pub Request is Json { tag = :member("type") }

pub data Accepted { revision: RevisionNumber }

// The server closes the connection after it sends one of these.
pub type ErrorCode = bad_request | unavailable
pub data Error { code: ErrorCode, message: Text }

// The server also sends snapshots and revisions, which feed.stet writes a part at a time.
pub type Message = accepted(Accepted) | error(Error)
pub Message is Json { tag = :member("type") }

pub fn Message.line(self) -> Text { json.encode(self) + "\n" }
