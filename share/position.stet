// What a liaison records about a broadcaster. A form shows the message after each `where`.
import json { Json }
import ./terms { Euros }

// Only those who are counted share the cost.
pub table Answer | label: Str      | is_counted: Bool {
  confirmed      | "Confirmed"     | true
  wavering       | "Wavering"      | true
  awaiting       | "No answer yet" | false
  declined       | "Declined"      | false
}

// What follows from everyone's answers. It's worked out, and never recorded.
pub table Outlook | label: Str {
  remains         | "Remains"
  priced_out      | "Priced out"
  not_counted     | "Not counted"
}

// A broadcaster's whole history is kept in memory, and is sent to its screen. This allows for two
// answers a day for over a year.
pub const max_answers = 1_000

pub type Note = Text where it.char_count() <= 500, "Keep the note to 500 characters."

// `ceiling` is the highest fee that the broadcaster can pay. That and the note are confidential.
pub data Position { answer: Answer = :awaiting, ceiling: Euros? = none, note: Note = "" }
  where ceiling is not none or not answer.is_counted, "Enter the highest fee that they can pay."

// This is the one change that a full history still takes, so that nobody is charged after leaving.
pub fn Position.withdraws_from(self, earlier: Position) -> Bool {
  @answer is :declined and earlier.answer is not :declined
}

// A liaison reads and sets all of this record, so it must never get a field that's the server's
// own.
pub Position is Json
