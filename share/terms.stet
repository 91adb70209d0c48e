// What a draft of an agreement says.
import unicode
import ./words { Line }

pub const max_lines = 10

pub type Taker = opener | opponent | both
pub data NextStep { text: Line, taker: Taker }

pub data Terms {
  agreed: List<Line> = [],
  differing: List<Line> = [],
  next_steps: List<NextStep> = [],
} where 1 <= agreed.size + differing.size + next_steps.size <= max_lines

// A change of spacing alone wouldn't show, so it doesn't count as one.
pub fn Terms.reads_as(self, other: Terms) -> Bool {
  @agreed.map(it => single_spaced(it)) == other.agreed.map(it => single_spaced(it))
    and @differing.map(it => single_spaced(it)) == other.differing.map(it => single_spaced(it))
    and @next_steps.map(it => (it.taker, single_spaced(it.text)))
      == other.next_steps.map(it => (it.taker, single_spaced(it.text)))
}

fn single_spaced(line: Str) -> Text { unicode.words(line).join(" ") }
