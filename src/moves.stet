// The moves that someone can make when it's their turn.
import calls { Seen }
import server/backend { Tx, User }
import ../share/posts { Act }
import ../share/turns { Task }
import ../share/words { Correction, Point, Position, Reason, Summary }
import ./exchange { Exchange, Step }
import ./history
import ./move_spec { adds_point, adds_step, is_due, waits_on }
import ./revisions { Version, begin_move, finish_move }
import ./state { State }

export mutation take_side(
  user: User,
  edit db: State,
  edit tx: Tx,
  seen: Seen<Version>,
  position: Position,
) {
  spec id = seen.value.dispute_id
  claim succeeds == is_due(old db, seen.value, user.id, :take_side)
  claim if succeeds {
    db.disputes.row(id) is some(saved)
      and saved.opponent_position == position
      and if history.is_sound(old db) { waits_on(db, id, saved.opener_id, :open) }
  }

  var dispute = begin_move(db, user, seen, :take_side)
  dispute.opponent_position = position
  finish_move(edit db, seen.value.dispute_id, dispute, tx.now)
}

export mutation open(user: User, edit db: State, edit tx: Tx, seen: Seen<Version>, point: Point) {
  spec posted = Exchange { speaker_id: user.id, point, made_at: old tx.now }
  claim succeeds == is_due(old db, seen.value, user.id, :open)
  claim if succeeds { adds_point(old db, db, seen.value.dispute_id, posted) }

  add_point(edit db, user, seen, :open, point, tx.now)
}

export mutation summarize(
  user: User,
  edit db: State,
  edit tx: Tx,
  seen: Seen<Version>,
  summary: Summary,
) {
  spec step = Step { author_id: user.id, at: old tx.now, act: :summarized(summary) }
  claim succeeds == is_due(old db, seen.value, user.id, :summarize)
  claim if succeeds { adds_step(old db, db, seen.value.dispute_id, step) }

  add_step(edit db, user, seen, :summarized(summary), tx.now)
}

export mutation accept(user: User, edit db: State, edit tx: Tx, seen: Seen<Version>) {
  spec step = Step { author_id: user.id, at: old tx.now, act: :accepted }
  claim succeeds == is_due(old db, seen.value, user.id, :check)
  claim if succeeds { adds_step(old db, db, seen.value.dispute_id, step) }

  add_step(edit db, user, seen, :accepted, tx.now)
}

export mutation send_back(
  user: User,
  edit db: State,
  edit tx: Tx,
  seen: Seen<Version>,
  correction: Correction,
) {
  spec step = Step { author_id: user.id, at: old tx.now, act: :returned(correction) }
  claim succeeds == is_due(old db, seen.value, user.id, :check)
  claim if succeeds { adds_step(old db, db, seen.value.dispute_id, step) }

  add_step(edit db, user, seen, :returned(correction), tx.now)
}

pub type Ruling = fair | unfair

export mutation rule(
  user: User,
  edit db: State,
  edit tx: Tx,
  seen: Seen<Version>,
  ruling: Ruling,
  reason: Reason,
) {
  spec step = Step {
    author_id: user.id,
    at: old tx.now,
    act: match ruling {
      :fair => :ruled_fair(reason)
      :unfair => :ruled_unfair(reason)
    },
  }

  claim succeeds == is_due(old db, seen.value, user.id, :rule)
  claim if succeeds { adds_step(old db, db, seen.value.dispute_id, step) }

  act: Act = if ruling is :fair { :ruled_fair(reason) } else { :ruled_unfair(reason) }
  add_step(edit db, user, seen, act, tx.now)
}

export mutation rebut(user: User, edit db: State, edit tx: Tx, seen: Seen<Version>, point: Point) {
  spec posted = Exchange { speaker_id: user.id, point, made_at: old tx.now }
  claim succeeds == is_due(old db, seen.value, user.id, :rebut)
  claim if succeeds { adds_point(old db, db, seen.value.dispute_id, posted) }

  add_point(edit db, user, seen, :rebut, point, tx.now)
}

fn add_point(
  edit db: State,
  user: User,
  seen: Seen<Version>,
  task: Task,
  point: Point,
  now: Moment,
) {
  proved require task is :open | :rebut
  claim succeeds == is_due(old db, seen.value, user.id, task)
  claim if succeeds and history.is_sound(old db) { history.is_sound(db) }

  id = seen.value.dispute_id
  dispute = begin_move(db, user, seen, task)
  number = db.exchanges.count_under(id) + 1
  if task is :open and number != 1 { panic("exchanges are numbered from 1, with no gaps") }
  db.exchanges.insert((id, number), Exchange { speaker_id: user.id, point, made_at: now })
  prove if history.is_sound(old db) { history.is_sound(db) }
  finish_move(edit db, id, dispute, now)
}

fn add_step(edit db: State, user: User, seen: Seen<Version>, act: Act, now: Moment) {
  claim succeeds == is_due(old db, seen.value, user.id, task_of(act))
  claim if succeeds and history.is_sound(old db) { history.is_sound(db) }

  id = seen.value.dispute_id
  dispute = begin_move(db, user, seen, task_of(act))
  var exchange = db.latest_exchange(id) else panic("these tasks only come up in an exchange")
  if db.latest_drafting(id) is not none { panic("a drafting only follows an accepted summary") }
  exchange.steps.push(Step { author_id: user.id, at: now, act })
  db.exchanges.put((id, db.exchanges.count_under(id)), exchange)
  prove if history.is_sound(old db) { history.is_sound(db) }
  finish_move(edit db, id, dispute, now)
}

table task_of(act: Act) -> Task {
  :summarized(_)                     => :summarize
  :accepted or :returned(_)          => :check
  :ruled_fair(_) or :ruled_unfair(_) => :rule
}
