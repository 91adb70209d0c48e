// The turns in which someone may write or answer a draft.
import calls { Seen }
import icons { Icon }
import widgets/dialog
import ../../share/turns { max_drafts }
import ../../src/agreements
import ../../src/overview { Overview }
import ../../src/revisions { Version }
import ../../src/transcript { ShownExchange }
import ./draft_cards { DraftChanges }
import ./terms_form { TermsForm }
import ./terms_list { TermsList }
import ./turn_forms { PointForm }

// The rebuttal is only hidden during a proposal, which keeps what has been typed.
pub view RebuttalOrProposal(
  seen: Seen<Version>,
  dispute: Overview,
  exchange: ShownExchange,
  bar: Text?,
) {
  var is_proposing = false

  <div hidden={@is_proposing}>
    <PointForm seen={seen} number={exchange.number + 1} listener={exchange.speaker}/>
  </div>
  if @is_proposing {
    <p>"Propose an agreement to {exchange.speaker}, in place of your rebuttal."</p>
    <TermsForm
      seen={seen}
      dispute={dispute}
      purpose={:proposal}
      name={next_draft(exchange)}
      original={none}
      on.cancel={@is_proposing = false}
    />
  } else {
    <div class="row">
      <button disabled={bar is not none} on.click={@is_proposing = true}>
        <Icon name={icons.handshake}/>"Propose an agreement"
      </button>
      <small class="muted">{bar else "It takes the place of your rebuttal."}</small>
    </div>
  }
}

pub view AnswerForm(seen: Seen<Version>, dispute: Overview, exchange: ShownExchange) {
  var is_amending = false

  // This asks first, as the other ways to end a dispute do.
  fn sign() {
    is_sure = await dialog.confirm(
      "Sign this draft?",
      detail: "The group will see your signature, and you can't take it back.",
      accept: "Sign it",
    )
    if is_sure { await Server.agreements.sign(seen) }
  }

  draft = exchange.drafts.last() else return

  if @is_amending {
    <p>"Edit this copy, and send it back to {draft.author} as a new draft."</p>
    <TermsForm
      seen={seen}
      dispute={dispute}
      purpose={:amendment}
      name={next_draft(exchange)}
      original={copy draft.content.terms}
      on.cancel={@is_amending = false}
    />
    return
  }
  <p>
    if draft.signers is :nobody {
      "If you sign {draft.author}'s draft, it goes to the other side, whose signature would end the dispute."
    } else {
      "The other side has signed this draft. If you sign it too, the dispute ends, and can't be reopened."
    }
  </p>
  <TermsList content={draft.content}/>
  if draft.number > 1 {
    <h3>"What changed since the last draft"</h3>
    <DraftChanges earlier={exchange.drafts[draft.number - 2]} later={draft}/>
  }
  <div class="row">
    <button class="primary" on.click={await sign()}>
      <Icon name={icons.signature}/>"Sign"
    </button>
    if draft.number < max_drafts {
      <button on.click={@is_amending = true}>"Amend"</button>
    } else if draft.number == max_drafts {
      <button on.click={await Server.agreements.ask_moderator(seen)}>"Ask the moderator"</button>
    }
    <button on.click={await Server.agreements.set_aside(seen)}>"Set aside"</button>
  </div>
  <SettingAside exchange={exchange}/>
}

pub view ModeratorsDraftForm(seen: Seen<Version>, dispute: Overview, exchange: ShownExchange) {
  var is_writing = false

  <p>"After three drafts, {exchange.speaker} has asked you for one that both sides could sign."</p>
  if @is_writing {
    <TermsForm
      seen={seen}
      dispute={dispute}
      purpose={:moderators_draft}
      name={next_draft(exchange)}
      original={copy exchange.drafts.last()?.content.terms}
      on.cancel={@is_writing = false}
    />
  } else {
    <div class="row">
      <button class="primary" on.click={@is_writing = true}>"Write a draft"</button>
      <button on.click={await Server.agreements.set_aside(seen)}>"Set the matter aside"</button>
    </div>
    <SettingAside exchange={exchange}/>
  }
}

view SettingAside(exchange: ShownExchange) {
  <small class="muted">
    "Setting it aside goes back to {exchange.listener}'s rebuttal. Nobody can then propose until another summary is accepted."
  </small>
}

// Names the draft that would come next.
pub fn next_draft(exchange: ShownExchange) -> Text {
  "draft {exchange.number}.{exchange.drafts.size + 1}"
}
