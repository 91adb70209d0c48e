// What the server and the page both need to know about turns.

// After this many returned summaries of one point, the moderator decides in the speaker's place.
pub const max_returns = 3

// The sides can send this many drafts in place of one rebuttal. Only the moderator can add another.
pub const max_drafts = 3

pub type Side = opener | opponent

pub fn Side.opposite(self) -> Side {
  if self is :opener { :opponent } else { :opener }
}

// The phrase follows "waiting for Ann to".
pub table Task | phrase: Str {
  take_side    | "take the other side"
  open         | "make the first point"
  summarize    | "say the point back"
  check        | "check the summary"
  rule         | "rule on the summary"
  rebut        | "answer the point"
  answer_draft | "answer the draft"
  write_draft  | "write a draft"
}
