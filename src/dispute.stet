// A dispute: a question, its two sides and its moderator. This also says whose turn it is.
import ../share/turns { Side, Task }
import ../share/words { Position, Question }
import ./drafting { Drafting }
import ./exchange { Exchange }

pub data Dispute {
  question: Question,
  opener_id: Text,
  opener_position: Position,
  opponent_id: Text,
  opponent_position: Position? = none,  // none until they take the other side
  moderator_id: Text,
  handovers: List<Handover> = [],
  ending: Ending? = none,
  started_at: Moment,
  changed_at: Moment,  // by anything but a fix
  revision: Int = 1,   // Each move, fix, handover or ending raises this (revisions.stet).
} where opener_id != opponent_id, moderator_id != opener_id, moderator_id != opponent_id

// A change of moderator.
pub data Handover { author_id: Text, from_id: Text, to_id: Text, at: Moment }

pub type Outcome = declined | persuaded | still_differ | withdrawn | closed | agreed

// An agreement's author is the side who signed it last.
pub data Ending { outcome: Outcome, author_id: Text }

pub data Turn { person_id: Text, task: Task }

pub fn Dispute.id_of(self, side: Side) -> Text {
  if side is :opener { @opener_id } else { @opponent_id }
}

pub fn Dispute.side_of(self, person_id: Str) -> Side {
  require @has_side(person_id)

  if person_id == @opener_id { :opener } else { :opponent }
}

pub fn Dispute.has_side(self, person_id: Str) -> Bool {
  person_id == @opener_id or person_id == @opponent_id
}

// Unlike `has_side`, this leaves out an opponent who has only been invited.
pub fn Dispute.has_taken_side(self, person_id: Str) -> Bool {
  person_id == @opener_id or (person_id == @opponent_id and @opponent_position is not none)
}

pub fn Dispute.has_part(self, person_id: Str) -> Bool {
  @has_side(person_id) or person_id == @moderator_id
}

pub fn Dispute.listener_id(self, exchange: Exchange) -> Text {
  // The rules and the turns both call this, so only this claim would notice a mistake in it.
  claim (result == @opener_id or result == @opponent_id) and result != exchange.speaker_id

  if exchange.speaker_id == @opener_id { @opponent_id } else { @opener_id }
}

// The one person whom the dispute waits on, given its latest exchange and any drafting after that.
pub fn Dispute.turn(self, latest: Exchange?, drafting: Drafting?) -> Turn? {
  claim (result is none) == (@ending is not none)

  // Nobody is ever asked to judge a summary that they wrote, or to answer their own point, whatever
  // came of a drafting. Only a side is ever asked to sign.
  claim if result is some(turn) and latest is some(current) {
    match turn.task {
      :check | :rule => turn.person_id != @listener_id(current)
      :summarize | :rebut => turn.person_id != current.speaker_id
      :answer_draft => @has_side(turn.person_id)
      :write_draft => turn.person_id == @moderator_id
      :take_side | :open => true
    }
  }

  if @ending is not none { return none }
  if @opponent_position is none { return Turn { person_id: @opponent_id, task: :take_side } }

  exchange = latest else return Turn { person_id: @opener_id, task: :open }
  match exchange.stage() {
    :awaiting_summary => Turn { person_id: @listener_id(exchange), task: :summarize }
    :awaiting_speaker => Turn { person_id: exchange.speaker_id, task: :check }
    :awaiting_moderator => Turn { person_id: @moderator_id, task: :rule }
    :accepted => match drafting?.stage() {
      some(:awaiting_side(side)) => Turn { person_id: @id_of(side), task: :answer_draft }
      some(:awaiting_moderator) => Turn { person_id: @moderator_id, task: :write_draft }
      some(:over) | none => Turn { person_id: @listener_id(exchange), task: :rebut }
    }
  }
}
