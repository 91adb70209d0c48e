// The foot of an accepted summary: who accepted it, and how many readers it helped.
import icons { Icon }
import ../../src/marks
import ../../src/transcript { Acceptance, Marks }

pub fn acceptance_text(acceptance: Acceptance) -> Text {
  "{if acceptance.is_ruling { "Ruled fair" } else { "Accepted" }} by {acceptance.accepted_by}"
}

pub view AcceptanceLine(acceptance: Acceptance) {
  <div class="row">
    if acceptance.is_ruling {
      <p class="acceptance moderator voice">
        <Icon name={icons.scale}/>{acceptance_text(acceptance)}
      </p>
    } else {
      <p class="acceptance success">
        <Icon name={icons.check}/>{acceptance_text(acceptance)}
      </p>
    }
    <Helpfulness tally={acceptance.marks}/>
  </div>
}

view Helpfulness(tally: Marks) {
  <div class="row end">
    if tally.count > 0 {
      <small class="muted helped">"Helped " {tally.count.with_noun("reader", "readers")}</small>
    }
    if tally.may_mark or tally.is_mine {
      <button
        class="small ghost"
        aria-pressed={tally.is_mine}
        on.click={await Server.marks.set(tally.dispute_id, tally.number, not tally.is_mine)}
      >
        <Icon name={icons.lightbulb}/>"This helped me"
      </button>
    }
  </div>
}
