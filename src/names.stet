// How members' names are compared. People know each other only by name, so what counts is how a
// name reads, and not how it was typed.
import unicode

// A name's visible letters and digits, with their accents and without capitals. Two names are the
// same if they have the same spelling.
pub fn spelling_of(name: Str) -> Text {
  var spelling = ""
  for typed in name.chars {
    // The plain form of a sign such as ´ is a space with an accent, which isn't a letter's.
    plain = unicode.nfkc("{typed}")
    if not unicode.is_word_char(typed) and not plain.chars.any(is_letter_or_digit) { continue }

    for char in plain.chars {
      is_accent = unicode.mark_category(char) is not none and not spelling.is_empty()
      if (is_letter_or_digit(char) or is_accent) and not is_unseen(char) {
        spelling.push_char(char)
      }
    }
  }

  unicode.name_key(spelling)
}

fn is_letter_or_digit(char: Char) -> Bool {
  unicode.is_word_char(char) and unicode.mark_category(char) is none
}

// Unicode doesn't list Egyptian's blanks or Khitan's filler, which are drawn as gaps.
fn is_unseen(char: Char) -> Bool {
  unicode.is_default_ignorable(char) or char is '\u{13441}' | '\u{13442}' | '\u{16fe4}'
}

// With one of these, "ob" can be drawn as "bo".
pub fn sets_direction(char: Char) -> Bool {
  char is '\u{202a}'..='\u{202e}' | '\u{2066}'..='\u{2069}'
}
