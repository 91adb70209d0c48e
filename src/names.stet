// How members' names are compared. People know each other only by name, so what counts is how a
// name reads, and not how it was typed.
import unicode

// Two names are the same if they have the same spelling.
pub fn spelling_of(name: Str) -> Text {
  var shown = ""
  for char in name.chars {
    if is_gap(char) { shown.push(' ') } else if not is_unseen(char) { shown.push_char(char) }
  }

  unicode.name_key(unicode.words(unicode.nfkc(shown)).join(" "))
}

// This isn't part of UserName, since a name that was saved without it still has to load.
pub fn is_legible(name: Str) -> Bool {
  not spelling_of(name).is_empty() and not name.chars.any(sets_direction)
}

// Braille's blank and Hangul's fillers are drawn as gaps, though they aren't spaces.
fn is_gap(char: Char) -> Bool {
  char.is_space() or char is '\u{2800}' | '\u{3164}' | '\u{ffa0}'
}

fn is_unseen(char: Char) -> Bool {
  unicode.is_default_ignorable(char) or unicode.category(char) is :control
}

// With one of these, "ob" can be drawn as "bo".
fn sets_direction(char: Char) -> Bool { char is '\u{202a}'..='\u{202e}' | '\u{2066}'..='\u{2069}' }
