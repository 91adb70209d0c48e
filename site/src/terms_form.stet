// The form in which a draft is written. It's kept on the device until it has been sent.
import calls
import drafts
import editing { Draft }
import icons { Icon }
import ../../share/terms { NextStep, Taker, Terms, max_lines }
import ../../share/words { Line, max_line }
import ../../src/agreements
import ../../src/overview { Overview }
import ../../src/revisions { Version }
import ./terms_list { Heading, taker_name }
import ./writing_box { WritingBox }

pub type Purpose = proposal | amendment | moderators_draft

data Row { key id: Int, heading: Heading, text: Line, taker: Taker? = none }

fn rows_of(terms: Terms) -> List<Row> {
  var rows = List<Row>()
  for text in terms.agreed { rows.push(Row { id: rows.size, heading: :agreed, text }) }
  for text in terms.differing { rows.push(Row { id: rows.size, heading: :differing, text }) }
  for step in terms.next_steps {
    rows.push(Row { id: rows.size, heading: :next_steps, text: step.text, taker: step.taker })
  }

  rows
}

fn terms_of(rows: [Row]) -> Terms {
  if not (1 <= rows.size <= max_lines) { fail calls.invalid("A draft has one to ten lines.") }

  Terms {
    agreed: rows.filter(row => row.heading is :agreed).map(row => row.text),
    differing: rows.filter(row => row.heading is :differing).map(row => row.text),
    next_steps: rows.filter(row => row.heading is :next_steps).map(row => NextStep {
      text: row.text,
      taker: row.taker else fail calls.invalid("Say who takes each next step."),
    }),
  }
}

// `name` tells this draft from the dispute's others, and `original` is what it starts as a copy of.
pub view TermsForm(
  seen: calls.Seen<Version>,
  dispute: Overview,
  purpose: Purpose,
  name: Text,
  original: Terms?,
  on.cancel,
) {
  var draft = Draft<List<Row>>.blank().preset((edit start) => {
    if original is some(terms) {
      start.set(rows_of(terms))
    } else {
      add_row(edit start, 0, :agreed)
    }
  })

  fn send(rows: List<Row>) {
    terms = terms_of(rows)
    match purpose {
      :proposal => await Server.agreements.propose(seen, terms)
      :amendment => await Server.agreements.amend(seen, terms)
      :moderators_draft => await Server.agreements.write_draft(seen, terms)
    }
  }

  <form
    edits={edit @draft}
    key={name}
    on.submit={
      await send(form)
      form.reset()
    }
  >
    for heading in Heading.all {
      <Rows rows={edit @draft} heading={heading} dispute={dispute}/>
    }
    <small class="muted">"{@draft.size} of {max_lines} lines used"</small>
    <drafts.Autosave name={name}/>
    <p>
      if purpose is :moderators_draft {
        "You don't sign this draft. Each side can only sign it or set it aside."
      } else {
        "By sending this draft, you sign it. If the other side signs it too, the dispute ends."
      }
    </p>
    <div class="row">
      <button class="primary">
        if purpose is :moderators_draft { "Send the draft" } else { "Sign and send" }
      </button>
      <button
        type="button"
        on.click={
          form.reset()
          on.cancel()
        }
      >
        "Cancel"
      </button>
    </div>
  </form>
}

fn add_row(edit rows: Draft<List<Row>>, id: Int, heading: Heading) {
  edit row = rows.add()
  row.id.set(id)
  row.heading.set(heading)
}

view Rows(edit rows: Draft<List<Row>>, heading: Heading, dispute: Overview) {
  <div class="lines" role="group" aria-label={heading.label}>
    <h3>{heading.label}</h3>
    for i, row in @rows if row.heading.value() == heading {
      number = @rows[..=i].count(it => it.heading.value() == heading)
      place = "line {number} under {heading.label}"
      <div class="line">
        <WritingBox
          label="Line {number}"
          aria-label="Line {number} under {heading.label}"
          typed={row.text.text()}
          limit={max_line}
          value={edit @rows[i].text}
        />
        <div class="row">
          if heading is :next_steps {
            <select aria-label="Who takes step {number}" value={edit @rows[i].taker} required>
              <option value="">"Who takes this step?"</option>
              for taker in Taker.all {
                name = taker_name(taker, dispute.opener.name, dispute.opponent.name)
                <option value={taker.name}>{name}</option>
              }
            </select>
          }
          <button
            type="button"
            class="ghost small end"
            aria-label="Remove {place}"
            on.click={_ = @rows.remove(i)}
          >
            "Remove"
          </button>
        </div>
      </div>
    }
    <button
      type="button"
      class="add"
      aria-label="Add a line under {heading.label}"
      disabled={@rows.size >= max_lines}
      on.click={add_row(edit @rows, Random.below(1 << 50), heading)}
    >
      <Icon name={icons.plus}/>"Add a line"
    </button>
  </div>
}
