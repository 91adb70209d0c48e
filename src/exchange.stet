// An exchange: one point, and the attempts to summarize it. Its stage is worked out from its steps
// and is never saved, so the two can't disagree.
import ../share/turns { max_returns }
import ../share/words { Correction, Point, Reason, Summary }

pub type Act =
  | summarized(Summary)   // by the listener
  | accepted              // by the speaker
  | returned(Correction)  // by the speaker
  | ruled_fair(Reason)    // by the moderator
  | ruled_unfair(Reason)  // by the moderator

pub data Step { author_id: Text, at: Moment, act: Act }
pub data Exchange { speaker_id: Text, point: Point, made_at: Moment, steps: List<Step> = [] }

// A post is a point or a summary. Its place is 0 for the point, and n for the exchange's nth step.
pub data PostId { dispute_id: Text, number: Int, place: Int }

pub type Stage = awaiting_summary | awaiting_speaker | awaiting_moderator | accepted

// The moderator's rulings don't count as returns.
pub fn Exchange.return_count(self) -> Int { @steps.count(step => step.act is :returned(_)) }

pub fn Exchange.stage(self) -> Stage {
  claim if result is :awaiting_speaker { @return_count() < 3 }
  claim if result is :awaiting_moderator { @return_count() >= 3 }

  last = @steps.last() else return :awaiting_summary
  stage_after(last.act, is_referred: @return_count() >= max_returns)
}

table stage_after(act: Act, is_referred: Bool) -> Stage {
  :summarized(_)              | false => :awaiting_speaker
  :returned(_)                | false => :awaiting_summary
  :summarized(_)              | true  => :awaiting_moderator
  :returned(_)                | true  => :awaiting_moderator
  :ruled_unfair(_)            | _     => :awaiting_summary
  :accepted or :ruled_fair(_) | _     => :accepted
}

pub fn Exchange.summaries(self) -> List<Text> {
  @steps.filter_map(step => if step.act is :summarized(text) { some(Text(text)) } else { none })
}

pub fn Exchange.summary_at(self, place: Int) -> Summary? {
  if place < 1 { return none }
  if @steps.get(place - 1)?.act is some(:summarized(text)) { text } else { none }
}

// Who made the post in this place, and when.
pub fn Exchange.posting_at(self, place: Int) -> (Text, Moment)? {
  if place == 0 { return (@speaker_id, @made_at) }
  if @summary_at(place) is none { return none }
  (@steps[place - 1].author_id, @steps[place - 1].at)
}

pub fn Exchange.is_accepted_at(self, place: Int) -> Bool {
  index = @steps.find_last_where(step => step.act is :summarized(_)) else return false
  place == index + 1 and @stage() is :accepted
}

// A verdict is always on the latest summary.
pub fn Exchange.accepted_summary(self) -> Text? {
  if @stage() is :accepted { @summaries().last() } else { none }
}
