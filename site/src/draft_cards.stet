// The drafts that followed one point, and the agreement that a dispute ended on.
import icons { Icon }
import extra/diff_view
import extra/prose_diff { Paragraph, Span }
import ../../share/terms { Terms }
import ../../src/drafting { SideNames, Signers }
import ../../src/overview { Overview }
import ../../src/shown_drafts { ShownDraft }
import ./exchange_card { Byline }
import ./terms_list { TermsList, sections_of }

pub view AgreementCard(terms: Terms, names: SideNames?, dispute: Overview) {
  <article id="agreement" class="card stack" aria-label="The agreement">
    <h2><Icon name={icons.handshake}/>"The agreement"</h2>
    <TermsList terms={terms} names={names} dispute={dispute}/>
    <p class="signatures success">{signatures(:both, dispute)}</p>
  </article>
}

pub view DraftCards(drafts: [ShownDraft], dispute: Overview) {
  for i, draft in drafts {
    <article
      class="card stack draft {draft.side?.name else "moderator"}"
      aria-label="Draft {draft.number}"
    >
      <Byline name={draft.author} deed={deed(draft)} at={draft.at}/>
      <TermsList terms={draft.terms} names={draft.names} dispute={dispute}/>
      if i > 0 {
        <details class="changes">
          <summary>"Compare with the last draft"</summary>
          <DraftChanges earlier={drafts[i - 1]} later={draft} dispute={dispute}/>
        </details>
      }
      <div>
        <p class="signatures">{signatures(draft.signers, dispute)}</p>
        <p class="fate muted">{fate(draft)}</p>
      </div>
    </article>
  }
}

pub view DraftChanges(earlier: ShownDraft, later: ShownDraft, dispute: Overview) {
  <diff_view.Prose
    before={paragraphs(earlier, dispute)}
    after={paragraphs(later, dispute)}
    whole_text={true}
  />
}

// Each line begins with its heading, so that a move to another heading shows as a change to it.
fn paragraphs(draft: ShownDraft, dispute: Overview) -> List<Paragraph> {
  sections_of(draft.terms, draft.names, dispute).flat_map(section => {
    section.lines.map(line => Paragraph {
      spans: [Span { text: "{section.heading.label} · {line}" }],
    })
  })
}

fn deed(draft: ShownDraft) -> Text {
  if draft.side is none { return "writes a draft as moderator" }
  if draft.number == 1 { "proposes an agreement" } else { "amends the draft" }
}

fn signatures(signers: Signers, dispute: Overview) -> Text {
  match signers {
    :nobody => "Signed by nobody"
    :only(:opener) => "Signed by {dispute.opener.name} alone"
    :only(:opponent) => "Signed by {dispute.opponent.name} alone"
    :both => "Signed by {dispute.opener.name} and {dispute.opponent.name}"
  }
}

fn fate(draft: ShownDraft) -> Text {
  match (draft.fate, draft.asker) {
    (:agreed, _) => "This draft became the agreement."
    (:awaited, none) => "This draft is waiting for an answer."
    (:replaced(name), none) => "{name} amended it."
    (:set_aside(name), none) => "{name} set it aside."
    (:cut_short, none) if draft.side is none and draft.signers is :only(_) =>
      "The dispute ended before this draft was answered by the other side."
    (:cut_short, none) => "The dispute ended before this draft was answered."
    (:awaited, some(asker)) => "{asker} asked the moderator."
    (:replaced(name), some(asker)) => "{asker} asked the moderator, and {name} wrote a draft."
    (:set_aside(name), some(asker)) =>
      "{asker} asked the moderator, and {name} set the matter aside."
    (:cut_short, some(asker)) =>
      "{asker} asked the moderator, who hadn't answered when the dispute ended."
  }
}
