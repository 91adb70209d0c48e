// What an exchange's steps can say, and where its posts are. A post is a point or a summary.
import ./words { Correction, Reason, Summary }

pub type Act =
  | summarized(Summary)   // by the listener
  | accepted              // by the speaker
  | returned(Correction)  // by the speaker
  | ruled_fair(Reason)    // by the moderator
  | ruled_unfair(Reason)  // by the moderator

// A step, whether as it's saved or as it's shown.
pub trait HasAct { act_of(self) -> read Act }

pub data ShownStep { author: Text, at: Moment, act: Act }

pub ShownStep is HasAct {
  fn act_of(self) -> read Act { @act }
}

// Places count the point and then each step. Earlier wordings are saved under these numbers.
pub const point_place = 0

pub fn place_of_step(index: Int) -> Int { index + 1 }

pub data Post { place: Int, text: Str }

// This is the summary that a verdict is on, or that the next try starts from.
pub fn last_summary<Step: HasAct>(steps: [Step]) -> Post? {
  spec last = steps.find_last_where(step => step.act_of() is :summarized(_))
  claim (result is none) == (last is none)
  claim if result is some(post) and last is some(index) {
    post.place == index + 1 and steps[index].act_of() is :summarized(text) and post.text == text
  }

  for index, step in reverse steps {
    if step.act_of() is :summarized(text) { return Post { place: place_of_step(index), text } }
  }

  none
}
