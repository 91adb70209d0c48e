// The kinds of text that people write. A form shows the message that follows each `where`.
import unicode

pub const max_headline = 160
pub const max_point = 3_000
pub const max_summary = 1_500
pub const max_remark = 1_000
pub const max_line = 300

fn fits(text: Str, limit: Int) -> Bool {
  not unicode.trim(text).is_empty() and text.char_count() <= limit
}

pub type UserName = Text where fits(it, 100), "Enter a name of up to 100 characters."
pub type Question = Text where fits(it, max_headline), "Ask a question of up to 160 characters."

pub type Position = Text
  where fits(it, max_headline), "State your position in up to 160 characters."

pub type Point = Text where fits(it, max_point), "Make your point in up to 3,000 characters."
pub type Summary = Text where fits(it, max_summary), "Write a summary of up to 1,500 characters."

pub type Correction = Text
  where fits(it, max_remark), "Say what the summary missed, in up to 1,000 characters."

pub type Reason = Text where fits(it, max_remark), "Give your reason in up to 1,000 characters."
pub type Line = Text where fits(it, max_line), "Write a line of up to 300 characters, or remove it."
pub type NoteText = Text where it.char_count() <= max_point, "Keep your notes to 3,000 characters."

// A search costs its length for each dispute, and nothing that it looks in is longer than this.
pub type Search = Text where it.char_count() <= max_headline, "Search for up to 160 characters."
