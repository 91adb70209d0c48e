// The form for each kind of turn. Long texts are kept on the device until they've been posted.
import calls { Seen }
import drafts
import editing { Draft }
import icons { Icon }
import ../../share/posts { last_summary }
import ../../share/turns { max_returns }
import ../../share/words { Point, Summary, max_point, max_remark, max_summary }
import ../../src/moves
import ../../src/notes
import ../../src/revisions { Version }
import ../../src/transcript { ShownExchange }
import ./layout { Field }
import ./presses { judging }
import ./writing_box { WritingBox }

pub view SideForm(seen: Seen<Version>, opener: Str, moderator: Str) {
  <form key={1} on.submit={await Server.moves.take_side(seen, form)}>
    <p>
      "{opener} would like to talk this through with you, while the group reads along. If you get stuck on a summary, {moderator} will rule."
    </p>
    <Field label="Your position" name="position" required autocomplete="off"/>
    <div class="row"><button class="primary">"Take the other side"</button></div>
  </form>
}

pub view PointForm(seen: Seen<Version>, number: Int, listener: Str) {
  var draft = Draft<Point>.blank()
  live my_notes = Server.notes.mine(seen.value.dispute_id)
  live noun: Text = if number == 1 { "point" } else { "rebuttal" }

  <form
    edits={edit @draft}
    key={number}
    on.submit={
      if number == 1 {
        await Server.moves.open(seen, form)
      } else {
        await Server.moves.rebut(seen, form)
      }
    }
  >
    <p>
      if number > 1 { "Your summary was accepted, so your rebuttal is unlocked. " }
      "Keep to one point, since {listener} will have to say it back."
    </p>
    <WritingBox
      label="Your {@noun}"
      typed={@draft.text()}
      limit={max_point}
      value={edit @draft}
      required
    />
    <drafts.Autosave name="point {number}"/>
    <div class="row">
      <button class="primary">"Post your {@noun}"</button>
      if @draft.text().is_empty() and Point.of(@my_notes else "") is some(noted) {
        <button type="button" on.click={@draft.set(noted)}>"Start from my notes"</button>
      }
    </div>
  </form>
}

// After a return, this starts from the last try.
pub view SummaryForm(seen: Seen<Version>, exchange: ShownExchange) {
  var draft = Draft<Summary>.blank().preset((edit start) => {
    if Summary.of(last_summary(exchange.steps)?.text else "") is some(last_try) {
      start.set(last_try)
    }
  })

  live attempt: Text = "summary {exchange.number}.{exchange.steps.size}"

  <form edits={edit @draft} key={@attempt} on.submit={await Server.moves.summarize(seen, form)}>
    <p>
      "Put {exchange.speaker}'s point so that they'd say “Yes, that's what I mean.” You don't have to agree with it."
    </p>
    <WritingBox
      label="Your summary"
      typed={@draft.text()}
      limit={max_summary}
      value={edit @draft}
      required
    />
    <drafts.Autosave name={@attempt}/>
    <div class="row">
      <button class="primary">"Send summary"</button>
      <small class="muted">
        <Icon name={icons.lock}/>" Your rebuttal unlocks once it's accepted."
      </small>
    </div>
  </form>
}

pub view CheckForm(judge: judging, exchange: ShownExchange) {
  var is_returning = false
  var typed = ""

  <p>"Is this what you meant? Accepting it lets {exchange.listener} answer."</p>
  <SummaryInQuestion exchange={exchange}/>
  if @is_returning {
    <form key={exchange.steps.size} on.submit={await judge.send_back(form)}>
      <WritingBox
        label="Your correction"
        name="correction"
        typed={@typed}
        limit={max_remark}
        on.input={@typed = value}
        required
        autofocus
      />
      if exchange.return_count == max_returns - 1 {
        <p class="alert warning">
          "This is your third return, so the moderator will decide from here on."
        </p>
      }
      <div class="row">
        <button class="primary">"Return summary"</button>
        <button type="button" on.click={(@is_returning, @typed) = (false, "")}>"Cancel"</button>
      </div>
    </form>
  } else {
    <div class="row">
      <button class="primary" on.click={await judge.accept()}>
        <Icon name={icons.check}/>"Yes, that's my point"
      </button>
      <button on.click={@is_returning = true}><Icon name={icons.undo_2}/>"Not quite"</button>
    </div>
  }
}

pub view RulingForm(judge: judging, exchange: ShownExchange) {
  var typed = ""

  <p>
    "{exchange.speaker} has returned three summaries, so the choice is yours. Is this one fair to their point? You aren't ruling on who is right."
  </p>
  <SummaryInQuestion exchange={exchange}/>
  <form key={exchange.steps.size} on.submit={await judge.rule(form)}>
    <WritingBox
      label="Your reason"
      name="reason"
      typed={@typed}
      limit={max_remark}
      on.input={@typed = value}
      required
    />
    <div class="row">
      <button name="ruling" value="fair"><Icon name={icons.scale}/>"Rule it fair"</button>
      <button name="ruling" value="unfair"><Icon name={icons.undo_2}/>"Ask for another try"</button>
    </div>
  </form>
}

view SummaryInQuestion(exchange: ShownExchange) {
  summary = last_summary(exchange.steps)?.text else return

  <blockquote class="words" dir="auto">{summary.trim()}</blockquote>
}
