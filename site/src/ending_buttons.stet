// The ways in which this person may end a dispute. Each asks first, since none can be undone.
import calls { Seen }
import widgets/dialog
import ../../src/dispute { Outcome }
import ../../src/endings
import ../../src/revisions { Version }

pub view EndingButtons(seen: Seen<Version>, outcomes: [Outcome]) {
  // A handler keeps the `seen` that it began with, so this sends the one from before the question.
  fn end(outcome: Outcome) {
    is_sure = await dialog.confirm(
      "End this dispute?",
      detail: "{consequence(outcome)} It stays readable, but can't be reopened.",
      accept: "End it",
      is_destructive: true,
    )
    if is_sure { await Server.endings.end(seen, outcome) }
  }

  <div id="endings" class="stack">
    <h2>"Bring it to an end"</h2>
    <div class="row">
      for outcome in outcomes {
        <button on.click={await end(outcome)}>{label(outcome)}</button>
      }
    </div>
  </div>
}

table label(outcome: Outcome) -> Str {
  :declined     => "Decline the invitation"
  :persuaded    => "I'm persuaded"
  :still_differ => "I understand, and still differ"
  :withdrawn    => "Withdraw"
  :closed       => "Close the dispute"
  :agreed       => panic("an agreement is never offered as an ending")
}

table consequence(outcome: Outcome) -> Str {
  :declined     => "The group will see that you declined."
  :persuaded    => "The group will see that you were persuaded."
  :still_differ => "The group will see that you understand, and still differ."
  :withdrawn    => "The group will see that you withdrew."
  :closed       => "The group will see that you closed it."
  :agreed       => panic("an agreement is never offered as an ending")
}
