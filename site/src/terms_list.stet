// The lines of a draft or an agreement, under their headings.
import ../../share/terms { Taker, Terms }
import ../../src/overview { Overview }

pub table Heading | label: Str {
  agreed          | "We agree"
  differing       | "We still differ"
  next_steps      | "Next steps"
}

pub data Section { key heading: Heading, lines: List<Text> }

// A heading that has no lines is left out.
pub fn sections_of(terms: Terms, dispute: Overview) -> List<Section> {
  steps =
    terms.next_steps.map(step => Text("{taker_name(step.taker, dispute)}: {step.text.trim()}"))
  [
    Section { heading: :agreed, lines: terms.agreed.map(line => Text(line.trim())) },
    Section { heading: :differing, lines: terms.differing.map(line => Text(line.trim())) },
    Section { heading: :next_steps, lines: steps },
  ].filter(section => not section.lines.is_empty())
}

pub fn taker_name(taker: Taker, dispute: Overview) -> Text {
  match taker {
    :opener => dispute.opener.name
    :opponent => dispute.opponent.name
    :both => "{dispute.opener.name} and {dispute.opponent.name}"
  }
}

pub view TermsList(terms: Terms, dispute: Overview) {
  <div class="terms">
    for section in sections_of(terms, dispute) {
      <div>
        <h3>{section.heading.label}</h3>
        <ul>
          for i, line in section.lines key i { <li class="words" dir="auto">{line}</li> }
        </ul>
      </div>
    }
  </div>
}
