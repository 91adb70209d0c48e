// An exchange: one point, and the attempts to summarize it. Its stage is worked out from its steps
// and is never saved, so the two can't disagree.
import ../share/turns { max_returns }
import ../share/words { Correction, Point, Reason, Summary }

pub type Act =
  | summarized(Summary)   // by the listener
  | accepted              // by the speaker
  | returned(Correction)  // by the speaker
  | ruled_fair(Reason)    // by the moderator
  | ruled_unfair(Reason)  // by the moderator

pub data Step { author_id: Text, at: Moment, act: Act }
pub data Exchange { speaker_id: Text, point: Point, made_at: Moment, steps: List<Step> = [] }

pub type Stage = awaiting_summary | awaiting_speaker | awaiting_moderator | accepted

// The moderator's rulings don't count as returns.
pub fn Exchange.return_count(self) -> Int { @steps.count(step => step.act is :returned(_)) }

pub fn Exchange.stage(self) -> Stage {
  claim if result is :awaiting_speaker { @return_count() < 3 }
  claim if result is :awaiting_moderator { @return_count() >= 3 }

  last = @steps.last() else return :awaiting_summary
  stage_after(last.act, is_referred: @return_count() >= max_returns)
}

table stage_after(act: Act, is_referred: Bool) -> Stage {
  :summarized(_)              | false => :awaiting_speaker
  :returned(_)                | false => :awaiting_summary
  :summarized(_)              | true  => :awaiting_moderator
  :returned(_)                | true  => :awaiting_moderator
  :ruled_unfair(_)            | _     => :awaiting_summary
  :accepted or :ruled_fair(_) | _     => :accepted
}

pub fn Exchange.summaries(self) -> List<Text> {
  @steps.filter_map(step => if step.act is :summarized(text) { some(Text(text)) } else { none })
}

// A verdict is always on the latest summary.
pub fn Exchange.accepted_summary(self) -> Text? {
  if @stage() is :accepted { @summaries().last() } else { none }
}
