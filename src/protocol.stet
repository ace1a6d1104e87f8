// The messages. Each is one line of JSON, whose member "type" says what it is.
import json { Json }
import ./ids { Author, EditNumber, RevisionNumber }
import ./problem { Problem }
import ./session { Answer, Edit, SkipReason }

pub data Hello { name: Author }

pub type Request = hello(Hello) | edit(Edit)
pub Request is Json { tag = :member("type") }

pub data Welcome { next_number: EditNumber }
pub data Accepted { number: EditNumber, revision: RevisionNumber }
pub data Rejected { number: EditNumber, problem: Problem, message: Text }
pub data Skipped { number: EditNumber, reason: SkipReason }

// The server closes the connection after it sends one of these.
pub type ErrorCode = bad_request | unavailable
pub data Error { code: ErrorCode, message: Text }

// The server also sends snapshots and revisions, which feed.stet writes a part at a time.
pub type Message =
  | welcome(Welcome)
  | accepted(Accepted)
  | rejected(Rejected)
  | skipped(Skipped)
  | error(Error)

pub Message is Json { tag = :member("type") }

pub fn Message.line(self) -> Text { json.encode(self) + "\n" }

pub fn answer_message(number: EditNumber, answer: Answer) -> Message {
  match answer {
    :handled(:accepted(revision)) => :accepted(Accepted { number, revision })
    :handled(:rejected(problem)) =>
      :rejected(Rejected { number, problem, message: problem.explanation() })
    :skipped(reason) => :skipped(Skipped { number, reason })
  }
}
