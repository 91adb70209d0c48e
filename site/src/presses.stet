// Which revision of a dispute each press brings, and so which changes stop it. The server refuses
// any revision but the current one. That isn't enough, since an open screen updates itself, and
// nobody can tell whether its reader noticed.
//
// | Press          | Stopped on a screen that's behind, and once by any change since |
// |----------------|-----------------------------------------------------------------|
// | A verdict      | this tab first asked for it, or last warned of a change         |
// | Any other turn | the turn came up on this screen, with one exception below       |
// | A handover     | its dialog opened                                               |
// | An ending      | "End this dispute?" was asked                                   |
//
// The middle two use `calls.deciding_on`, which misses a change during the person's own save.
// A fix isn't a turn, and brings no revision. Only another fix to the same post stops it.
import calls { CallError, Seen }
import ../../share/posts { point_place }
import ../../share/turns { Task }
import ../../share/words { Correction, Reason }
import ../../src/moves { Ruling }
import ../../src/revisions { Version }
import ../../src/transcript { ShownExchange, Transcript }

// ## Verdicts

type Verdict = accept | send_back(Correction) | rule(Ruling, Reason)

const has_changed =
  "That wasn't saved, because this has changed since you opened it. Please check it and try again."

// A verdict must never land on words that took the place of those that were being judged, even if
// the judge was saving their notes just then. So this holds its own revision.
pub helper judging(shown: Version, exchange: ShownExchange) {
  live turn: Text = "verdict {shown.dispute_id} {exchange.number}.{exchange.steps.size}"

  // None from a warning until the change that it's about has been drawn.
  var judged_revision: Int? = Storage.get(:session, @turn)?.to_int() else shown.revision
  live revision = @judged_revision else shown.revision

  // allow(unchecked-edit): this revision doesn't follow the changes that the screen has had
  live seen = Seen.of(Version { ..shown, revision: @revision })

  // The tab stores it too, since a reload or a look at another screen is no warning.
  task hold_revision {
    restart on @turn, @judged_revision

    @judged_revision = @revision
    _ = Storage.set(:session, @turn, "{@revision}")
  }

  pub fn accept() { await give(:accept) }
  pub fn send_back(correction: Correction) { await give(:send_back(correction)) }
  pub fn rule(ruling: Ruling, reason: Reason) { await give(:rule(ruling, reason)) }

  // If the verdict is refused because of a change, that's their warning, and the next can pass it.
  fn give(verdict: Verdict) {
    {
      match verdict {
        :accept => await Server.moves.accept(@seen)
        :send_back(correction) => await Server.moves.send_back(@seen, correction)
        :rule(ruling, reason) => await Server.moves.rule(@seen, ruling, reason)
      }
    } catch error {
      if error.code != "changed_elsewhere" { fail error }

      @judged_revision = none
      fail CallError { ..error, message: has_changed }
    }
  }
}

// ## Other turns

// A turn can't be taken back, so the person gets to look at whatever has changed while they wrote.
// The exception is a summary of a point that has been fixed. A summary decides nothing, so the fix
// needn't stop it, and since a revision doesn't say what raised it, nor does a handover then.
pub helper taking_turn(dispute: Transcript, task: Task) {
  live decision = calls.deciding_on(dispute.version)
  live is_point_fixed = dispute.exchanges.last()?.fixed_places.has(point_place) == true

  pub live seen = if task is :summarize and @is_point_fixed {
    as_shown(dispute.version)
  } else {
    @decision.seen
  }
}

// ## Handovers and endings

// What has just happened, such as a ruling, may make a new moderator needless.
pub helper handing_over(shown: Version) {
  live decision = calls.deciding_on(shown)

  pub live seen = @decision.seen
}

// The question that an ending asks is the person's chance to look, so only a later change counts.
// For that, keep what this gave when the question was asked.
pub fn ending(shown: Version) -> Seen<Version> { as_shown(shown) }

fn as_shown(shown: Version) -> Seen<Version> {
  // allow(unchecked-edit): each caller says why a change that the screen has had needn't stop it
  Seen.of(shown)
}
