// What comes next in a dispute: the reader's own turn, or whose it is.
import icons { Icon }
import ../../share/turns { Task }
import ../../src/revisions { Version }
import ../../src/transcript { ShownExchange, Transcript }
import ./drafting_forms { AnswerForm, ModeratorsDraftForm, RebuttalOrProposal, next_draft }
import ./presses
import ./status { status_text }
import ./turn_forms { CheckForm, PointForm, RulingForm, SideForm, SummaryForm }

// A turn needs the point in view, so among the summaries its form is folded away. It's only hidden,
// which keeps what has been typed.
pub view TurnPanel(dispute: Transcript, is_folded: Bool, on.unfold) {
  live status = dispute.overview.status

  // This gets the focus when a form goes away.
  <section id="turn" class="turn" class.mine={@status is :my_turn(_)} tabindex="-1">
    <h2>
      match @status {
        :my_turn(_) => <Icon name={icons.pen_line}/>
        :waiting(_, _, _) => <Icon name={icons.hourglass}/>
        :ended(_, _) => <Icon name={icons.flag}/>
      }
      {status_text(@status)}
    </h2>
    if @status is :waiting(_, task, is_disabled) and is_disabled { <p>{way_out(task)}</p> }
    if @status is :my_turn(task) {
      if is_folded {
        <button class="primary" on.click={on.unfold()}>"Take your turn"</button>
      }
      <div class="stack" hidden={is_folded}><MyTurn dispute={dispute} task={task}/></div>
    }
  </section>
}

// What can be done if the person who has this task can't sign in.
table way_out(task: Task) -> Str {
  :rule or :write_draft => "Staff who have no side can name another moderator."
  else                  => "The moderator can close this dispute, or the other side can withdraw."
}

view MyTurn(dispute: Transcript, task: Task) {
  live turn = presses.taking_turn(dispute, task)
  live seen = @turn.seen
  live overview = dispute.overview

  match (task, copy dispute.exchanges.last()) {
    (:take_side, _) => <SideForm
      seen={@seen}
      opener={@overview.opener.name}
      moderator={@overview.moderator}
    />
    (:open, _) | (_, none) => <PointForm
      seen={@seen}
      number={1}
      listener={@overview.opponent.name}
    />
    (:summarize, some(latest)) => <SummaryForm seen={@seen} exchange={latest}/>
    (:check | :rule, some(latest)) => <MyVerdict
      shown={dispute.version}
      task={task}
      exchange={latest}
    />
    (:rebut, some(latest)) => <RebuttalOrProposal
      seen={@seen}
      dispute={@overview}
      exchange={latest}
      bar={dispute.bar_to_proposing}
      key={next_draft(latest)}
    />
    (:answer_draft, some(latest)) => <AnswerForm
      seen={@seen}
      dispute={@overview}
      exchange={latest}
      key={next_draft(latest)}
    />
    (:write_draft, some(latest)) => <ModeratorsDraftForm
      seen={@seen}
      dispute={@overview}
      exchange={latest}
    />
  }
}

// This is a view of its own, so that the judging begins when the verdict is first asked for.
view MyVerdict(shown: Version, task: Task, exchange: ShownExchange) {
  live judge = presses.judging(shown, exchange)

  if task is :check {
    <CheckForm judge={@judge} exchange={exchange}/>
  } else {
    <RulingForm judge={@judge} exchange={exchange}/>
  }
}
