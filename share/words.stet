// The kinds of text that people write. A form shows the message that follows each `where`.
import unicode

pub const max_headline = 160

fn fits(text: Str, limit: Int) -> Bool {
  not unicode.trim(text).is_empty() and text.char_count() <= limit
}

pub type Question = Text where fits(it, max_headline), "Ask a question of up to 160 characters."

pub type Position = Text
  where fits(it, max_headline), "State your position in up to 160 characters."
