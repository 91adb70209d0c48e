// An exchange: one point, and the attempts to summarize it. Its stage is worked out from its steps
// and is never saved, so the two can't disagree.
import ../share/posts { Act, HasAct, Post, last_summary, point_place }
import ../share/turns { max_returns }
import ../share/words { Point, Summary }

pub data Step { author_id: Text, at: Moment, act: Act }
pub data Exchange { speaker_id: Text, point: Point, made_at: Moment, steps: List<Step> = [] }

pub Step is HasAct {
  fn act_of(self) -> read Act { @act }
}

pub data PostId { dispute_id: Text, number: Int, place: Int }

pub type Stage = awaiting_summary | awaiting_speaker | awaiting_moderator | accepted

// The moderator's rulings don't count as returns.
pub fn Exchange.return_count(self) -> Int { @steps.count(step => step.act is :returned(_)) }

pub fn Exchange.stage(self) -> Stage {
  claim if result is :awaiting_speaker { @return_count() < 3 }
  claim if result is :awaiting_moderator { @return_count() >= 3 }

  last = @steps.last() else return :awaiting_summary
  stage_after(last.act, is_referred: @return_count() >= max_returns)
}

table stage_after(act: Act, is_referred: Bool) -> Stage {
  :summarized(_)              | false => :awaiting_speaker
  :returned(_)                | false => :awaiting_summary
  :summarized(_)              | true  => :awaiting_moderator
  :returned(_)                | true  => :awaiting_moderator
  :ruled_unfair(_)            | _     => :awaiting_summary
  :accepted or :ruled_fair(_) | _     => :accepted
}

// Each step replies to what came before it, so only this place has had no reply.
pub fn Exchange.last_place(self) -> Int { @steps.size }

fn Exchange.step_at(self, place: Int) -> read Step? {
  if place <= point_place { none } else { @steps.get(place - 1) }
}

pub fn Exchange.summary_at(self, place: Int) -> Summary? {
  if @step_at(place)?.act is some(:summarized(text)) { text } else { none }
}

// Who made the post in this place, and when.
pub fn Exchange.posting_at(self, place: Int) -> (Text, Moment)? {
  if place == point_place { return (@speaker_id, @made_at) }

  step = try @step_at(place)
  if step.act is :summarized(_) { (step.author_id, step.at) } else { none }
}

pub fn Exchange.accepted_summary(self) -> Post? {
  if @stage() is :accepted { last_summary(@steps) } else { none }
}
