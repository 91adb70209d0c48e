// One point, with the summaries, corrections and rulings that followed it.
import extra/diff_view
import extra/prose_diff
import widgets/relative_time { RelativeTime }
import ../../share/posts { Post, ShownStep, last_summary, place_of_step, point_place }
import ../../share/turns { max_returns }
import ../../src/transcript { Acceptance, CutShort, ShownExchange }
import ./acceptance_line { AcceptanceLine }
import ./post_words { PostWords }

pub view ExchangeCard(dispute_id: Text, exchange: ShownExchange) {
  // This gets the focus when a fix's form goes away.
  <article class="card exchange" aria-label="Point {exchange.number}" tabindex="-1">
    <div class="point {exchange.side.name}">
      verb = if exchange.number == 1 { "opens" } else { "answers" }
      <Byline name={exchange.speaker} deed={verb} at={exchange.made_at}/>
      point = Post { place: point_place, text: exchange.point }
      <PostWords dispute_id={dispute_id} exchange={exchange} post={point}/>
    </div>
    if exchange.acceptance is some(acceptance) {
      // Once there's an accepted summary, the way there is folded up.
      if exchange.return_count > 0 {
        <details>
          <summary>{exchange.return_count.with_noun("return", "returns")} " along the way"</summary>
          <Steps dispute_id={dispute_id} exchange={exchange}/>
        </details>
      }
      <div class="accepted {exchange.side.opposite().name}">
        <p class="byline"><strong class="voice">{exchange.listener}</strong>" says it back"</p>
        summary = last_summary(exchange.steps) else panic("an acceptance has a summary")
        <PostWords dispute_id={dispute_id} exchange={exchange} post={summary}/>
        <AcceptanceLine acceptance={acceptance}/>
        if exchange.steps.last() is some(last) and last.act is :ruled_fair(reason) {
          <q class="muted" dir="auto">{reason.trim()}</q>
        }
      </div>
    } else if not exchange.steps.is_empty() {
      <Steps dispute_id={dispute_id} exchange={exchange}/>
      <ReturnMeter count={exchange.return_count}/>
    }
    if exchange.cut_short is some(cut_short) {
      <p class="alert cut-short">{explanation(cut_short)}</p>
    }
  </article>
}

table explanation(cut_short: CutShort) -> Str {
  :before_summary    => "The dispute ended before this point was said back or answered."
  :before_ruling     => "The dispute ended while waiting for the moderator's ruling."
  :before_acceptance => "The dispute ended before a summary of this point was accepted."
}

view Steps(dispute_id: Text, exchange: ShownExchange) {
  <ol class="steps">
    for i, step in exchange.steps key i {
      match step.act {
        :summarized(summary) => <li class={exchange.side.opposite().name}>
          <Byline name={step.author} deed="says it back" at={step.at}/>
          post = Post { place: place_of_step(i), text: summary }
          <PostWords dispute_id={dispute_id} exchange={exchange} post={post}/>
          if last_summary(exchange.steps[..i]) is some(earlier) {
            <Changes earlier={earlier.text} later={summary}/>
          }
        </li>
        :returned(correction) => <li class={exchange.side.name}>
          <Remark step={step} deed="returns it" text={correction}/>
        </li>
        :accepted => <li class={exchange.side.name}>
          <Byline name={step.author} deed="accepts it" at={step.at}/>
        </li>
        :ruled_fair(reason) => <li class="moderator">
          <Remark step={step} deed="rules it fair" text={reason}/>
        </li>
        :ruled_unfair(reason) => <li class="moderator">
          <Remark step={step} deed="asks for another try" text={reason}/>
        </li>
      }
    }
  </ol>
}

view Remark(step: ShownStep, deed: Str, text: Str) {
  <Byline name={step.author} deed={deed} at={step.at}/>
  <p class="words" dir="auto">{text.trim()}</p>
}

pub view Byline(name: Str, deed: Str, at: Moment) {
  <p class="byline">
    <span><strong class="voice">{name}</strong>" {deed}"</span>
    " · "
    <RelativeTime at={at} is_past={true}/>
  </p>
}

view Changes(earlier: Str, later: Str) {
  <details class="changes">
    <summary>"Compare with the last try"</summary>
    <diff_view.Prose
      before={prose_diff.from_text(earlier)}
      after={prose_diff.from_text(later)}
      whole_text={true}
    />
  </details>
}

view ReturnMeter(count: Int) {
  <p class="returns moderator">
    for i in 0..max_returns { <i class.used={i < count}></i> }
    "{count} of {max_returns} returns used"
  </p>
}
