// The drafts that followed one point, and the agreement that a dispute ended on.
import icons { Icon }
import extra/diff_view
import extra/prose_diff { Paragraph, Span }
import ../../src/drafting { SideNames, Signers }
import ../../src/shown_drafts { NamedTerms, ShownDraft }
import ./exchange_card { Byline }
import ./terms_list { TermsList, sections_of }

pub view AgreementCard(agreement: NamedTerms) {
  <article id="agreement" class="card stack" aria-label="The agreement">
    <h2><Icon name={icons.handshake}/>"The agreement"</h2>
    <TermsList content={agreement}/>
    <p class="signatures success">{signatures(:both, agreement.names_now)}</p>
  </article>
}

pub view DraftCards(drafts: [ShownDraft]) {
  for i, draft in drafts {
    <article
      class="card stack draft {draft.side?.name else "moderator"}"
      aria-label="Draft {draft.number}"
    >
      <Byline name={draft.author} deed={deed(draft)} at={draft.at}/>
      <TermsList content={draft.content}/>
      if i > 0 {
        <details class="changes">
          <summary>"Compare with the last draft"</summary>
          <DraftChanges earlier={drafts[i - 1]} later={draft}/>
        </details>
      }
      <div>
        <p class="signatures">{signatures(draft.signers, draft.content.names_now)}</p>
        <p class="fate muted">{fate(draft)}</p>
      </div>
    </article>
  }
}

pub view DraftChanges(earlier: ShownDraft, later: ShownDraft) {
  <diff_view.Prose before={paragraphs(earlier)} after={paragraphs(later)} whole_text={true}/>
}

// Each line begins with its heading, so that a move to another heading shows as a change to it.
fn paragraphs(draft: ShownDraft) -> List<Paragraph> {
  sections_of(draft.content).flat_map(section => {
    section.lines.map(line => Paragraph {
      spans: [Span { text: "{section.heading.label} · {line}" }],
    })
  })
}

fn deed(draft: ShownDraft) -> Text {
  if draft.side is none { return "writes a draft as moderator" }
  if draft.number == 1 { "proposes an agreement" } else { "amends the draft" }
}

fn signatures(signers: Signers, names: SideNames) -> Text {
  match signers {
    :nobody => "Signed by nobody"
    :only(:opener) => "Signed by {names.opener} alone"
    :only(:opponent) => "Signed by {names.opponent} alone"
    :both => "Signed by {names.opener} and {names.opponent}"
  }
}

fn fate(draft: ShownDraft) -> Text {
  match (draft.fate, draft.asker) {
    (:agreed, _) => "This draft became the agreement."
    (:awaited, none) => "This draft is waiting for an answer."
    (:replaced(name), none) => "{name} amended it."
    (:set_aside(name), none) => "{name} set it aside."
    (:cut_short, none) if draft.side is none and draft.signers is :only(_) =>
      "The dispute ended before this draft was answered by the other side."
    (:cut_short, none) => "The dispute ended before this draft was answered."
    (:awaited, some(asker)) => "{asker} asked the moderator."
    (:replaced(name), some(asker)) => "{asker} asked the moderator, and {name} wrote a draft."
    (:set_aside(name), some(asker)) =>
      "{asker} asked the moderator, and {name} set the matter aside."
    (:cut_short, some(asker)) =>
      "{asker} asked the moderator, who hadn't answered when the dispute ended."
  }
}
