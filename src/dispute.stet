// A dispute: a question, its two sides and its moderator.
import ../share/words { Position, Question }

pub data Dispute {
  question: Question,
  opener_id: Text,
  opener_position: Position,
  opponent_id: Text,
  moderator_id: Text,
  started_at: Moment,
} where opener_id != opponent_id, moderator_id != opener_id, moderator_id != opponent_id
