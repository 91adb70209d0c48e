// The lines of a draft or an agreement, under their headings.
import ../../share/terms { Taker }
import ../../src/shown_drafts { NamedTerms }

pub table Heading | label: Str {
  agreed          | "We agree"
  differing       | "We still differ"
  next_steps      | "Next steps"
}

pub data Section { key heading: Heading, lines: List<Text> }

// A heading that has no lines is left out.
pub fn sections_of(content: NamedTerms) -> List<Section> {
  NamedTerms { terms, names_then, names_now } = content
  opener = then_and_now(names_then.opener, names_now.opener)
  opponent = then_and_now(names_then.opponent, names_now.opponent)
  steps = terms.next_steps.map(step => {
    Text("{taker_name(step.taker, opener, opponent)}: {step.text.trim()}")
  })

  [
    Section { heading: :agreed, lines: terms.agreed.map(line => Text(line.trim())) },
    Section { heading: :differing, lines: terms.differing.map(line => Text(line.trim())) },
    Section { heading: :next_steps, lines: steps },
  ].filter(section => not section.lines.is_empty())
}

pub fn taker_name(taker: Taker, opener: Str, opponent: Str) -> Text {
  match taker {
    :opener => opener
    :opponent => opponent
    :both => "{opener} and {opponent}"
  }
}

fn then_and_now(earlier: Str, current: Str) -> Text {
  if earlier == current { current } else { "{earlier} (now {current})" }
}

pub view TermsList(content: NamedTerms) {
  <div class="terms">
    for section in sections_of(content) {
      <div>
        <h3>{section.heading.label}</h3>
        <ul>
          for i, line in section.lines key i { <li class="words" dir="auto">{line}</li> }
        </ul>
      </div>
    }
  </div>
}
