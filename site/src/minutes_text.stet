// What a record says. The screen and the plain text are made from the same parts, so they agree.
import unicode
import ../../src/minutes { Minutes }
import ../../src/overview { Stance }
import ./acceptance_line { acceptance_text }
import ./status { status_text }
import ./summaries { missing_point_text, none_accepted }
import ./terms_list { sections_of }

// In plain text, a part's line begins with its lead.
pub table Kind | lead: Str {
  question     | ""
  heading      | "\n"
  subheading   | "\n"
  fact         | ""
  line         | "- "
  summary      | "  "
  remark       | "\n"
}

pub fn parts_of(minutes: Minutes, date: Str) -> List<(Kind, Text)> {
  dispute = minutes.overview
  var parts: List<(Kind, Text)> = [
    (:question, dispute.question),
    (:fact, stance_text(dispute.opener)),
    (:fact, stance_text(dispute.opponent)),
    (:fact, "Moderated by {dispute.moderator}"),
    (:remark, "{status_text(dispute.status)} · {date}"),
  ]

  if minutes.agreement is some(agreement) {
    parts.push((:heading, "The agreement"))
    for section in sections_of(agreement) {
      parts.push((:subheading, section.heading.label))
      for line in section.lines { parts.push((:line, line)) }
    }
  }

  parts.push((:heading, "Accepted summaries"))
  if minutes.summaries.is_empty() { parts.push((:fact, none_accepted)) }
  for accepted in minutes.summaries {
    parts.push((:subheading, "{accepted.speaker}'s point, as {accepted.listener} put it"))
    parts.push((:summary, accepted.acceptance.summary))
    parts.push((:fact, acceptance_text(accepted.acceptance)))
  }

  if minutes.cut_short_speaker is some(speaker) {
    parts.push((:remark, missing_point_text(speaker)))
  }

  parts
}

fn stance_text(stance: Stance) -> Text {
  position = stance.position else return "{stance.name} was invited to take the other side"
  "{stance.name}'s position: {position.trim()}"
}

pub fn plain_text(parts: [(Kind, Text)]) -> Text {
  parts.map(((kind, text)) => Text("{kind.lead}{indented(text)}\n")).join("")
}

// What follows a line break in someone's words mustn't pass for a part of the record.
fn indented(text: Str) -> Text {
  unicode.split_where(text.trim().replace("\r\n", "\n"), is_line_break).join("\n  ")
}

fn is_line_break(character: Char) -> Bool {
  character is '\n'..='\r' | '\u{85}' | '\u{2028}' | '\u{2029}'
}
