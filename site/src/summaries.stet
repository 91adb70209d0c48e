// The whole dispute as just its accepted summaries.
import icons { Icon }
import ../../src/transcript { ShownExchange }
import ./acceptance_line { AcceptanceLine }

pub const none_accepted = "No summary was accepted."

pub fn missing_point_text(speaker: Str) -> Text {
  "{speaker}'s last point isn't here, because no summary of it was accepted."
}

pub view Summaries(exchanges: [ShownExchange], has_ended: Bool) {
  if exchanges.all(exchange => exchange.acceptance is none) {
    <div class="empty">
      <Icon name={icons.ear}/>
      <p>
        if has_ended { {none_accepted} } else { "No summary has been accepted yet." }
      </p>
    </div>
  } else {
    <p class="muted">"Each side's case, in the words of the person who disagrees with it."</p>
    <ol class="summaries">
      for exchange in exchanges {
        acceptance = exchange.acceptance else continue
        <li class={exchange.side.name}>
          <h2>
            <strong class="voice">"{exchange.speaker}'s point"</strong>
            ", as {exchange.listener} put it"
          </h2>
          <p class="words" dir="auto">{acceptance.summary.trim()}</p>
          <AcceptanceLine acceptance={acceptance}/>
        </li>
      }
    </ol>
  }
  if exchanges.last() is some(last) and last.cut_short is not none {
    <p class="alert cut-short">{missing_point_text(last.speaker)}</p>
  }
}
