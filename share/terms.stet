// What a draft of an agreement says.
import ./words { Line }

pub const max_lines = 10

pub type Taker = opener | opponent | both
pub data NextStep { text: Line, taker: Taker }

pub data Terms {
  agreed: List<Line> = [],
  differing: List<Line> = [],
  next_steps: List<NextStep> = [],
} where 1 <= agreed.size + differing.size + next_steps.size <= max_lines
