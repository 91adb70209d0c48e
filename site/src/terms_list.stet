// The lines of a draft or an agreement, under their headings.
import ../../share/terms { Taker, Terms }
import ../../src/drafting { SideNames }
import ../../src/overview { Overview }

pub table Heading | label: Str {
  agreed          | "We agree"
  differing       | "We still differ"
  next_steps      | "Next steps"
}

pub data Section { key heading: Heading, lines: List<Text> }

// `names` are the sides' when the draft was sent. A heading that has no lines is left out.
pub fn sections_of(terms: Terms, names: SideNames?, dispute: Overview) -> List<Section> {
  steps = terms.next_steps.map(step => {
    Text("{taker_name(step.taker, names, dispute)}: {step.text.trim()}")
  })

  [
    Section { heading: :agreed, lines: terms.agreed.map(line => Text(line.trim())) },
    Section { heading: :differing, lines: terms.differing.map(line => Text(line.trim())) },
    Section { heading: :next_steps, lines: steps },
  ].filter(section => not section.lines.is_empty())
}

pub fn taker_name(taker: Taker, names: SideNames?, dispute: Overview) -> Text {
  opener = then_and_now(names?.opener, dispute.opener.name)
  opponent = then_and_now(names?.opponent, dispute.opponent.name)
  match taker {
    :opener => opener
    :opponent => opponent
    :both => "{opener} and {opponent}"
  }
}

fn then_and_now(earlier: Str?, current: Str) -> Text {
  if earlier is some(name) and name != current { "{name} (now {current})" } else { current }
}

pub view TermsList(terms: Terms, names: SideNames?, dispute: Overview) {
  <div class="terms">
    for section in sections_of(terms, names, dispute) {
      <div>
        <h3>{section.heading.label}</h3>
        <ul>
          for i, line in section.lines key i { <li class="words" dir="auto">{line}</li> }
        </ul>
      </div>
    }
  </div>
}
