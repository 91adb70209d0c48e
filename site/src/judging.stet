// Keeps a verdict from landing on words that took the place of those that were being judged.
import calls { CallError, Seen }
import ../../src/revisions { Version }
import ../../src/transcript { ShownExchange }

const has_changed =
  "That wasn't saved, because this has changed since you opened it. Please check it and try again."

// A verdict brings the revision at which its judge was first asked, or last warned, so the server
// refuses it if anything has changed since. `calls.deciding_on` won't do, since it takes whatever
// arrives during a save, such as of their notes, for the person's own change.
pub helper judging(shown: Version, exchange: ShownExchange) {
  live turn: Text = "verdict {shown.dispute_id} {exchange.number}.{exchange.steps.size}"

  // None from a warning until the change that it's about has been drawn.
  var judged_revision: Int? = Storage.get(:session, @turn)?.to_int() else shown.revision
  live revision = @judged_revision else shown.revision

  // allow(unchecked-edit): this revision doesn't follow the changes that the screen has had
  pub live seen = Seen.of(Version { ..shown, revision: @revision })

  // The tab stores it too, since a reload or a look at another screen is no warning.
  task hold_revision {
    restart on @turn, @judged_revision

    @judged_revision = @revision
    _ = Storage.set(:session, @turn, "{@revision}")
  }

  // Gives what to tell them of a refusal. If that's about a change, their next verdict can pass it.
  pub fn warn(error: CallError) -> CallError {
    if error.code != "changed_elsewhere" { return error }

    @judged_revision = none
    CallError { ..error, message: has_changed }
  }
}
