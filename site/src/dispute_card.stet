// Disputes at a glance, each of which links to its screen.
import widgets/relative_time { RelativeTime }
import ../../share/turns { Side }
import ../../src/overview { Overview, Stance }
import ./status { StatusLine }

pub view DisputeCards(disputes: [Overview], ...ul) {
  <ul class="cards" ...>
    for dispute in disputes { <DisputeCard dispute={dispute}/> }
  </ul>
}

view DisputeCard(dispute: Overview) {
  <li class="card">
    <h3 dir="auto"><a href="/disputes/{dispute.id}">{dispute.question}</a></h3>
    <div class="sides">
      <StanceLine side={:opener} stance={dispute.opener}/>
      <StanceLine side={:opponent} stance={dispute.opponent}/>
    </div>
    <div class="standing">
      <StatusLine status={dispute.status}/>
      <small class="muted">
        <span class="tally">
          {dispute.accepted_count.with_noun("summary", "summaries")} " accepted"
        </span>
        " · "
        <RelativeTime at={dispute.changed_at} is_past={true}/>
      </small>
    </div>
  </li>
}

view StanceLine(side: Side, stance: Stance) {
  <p class={side.name}>
    <strong class="voice">{stance.name}</strong>
    <span class.muted={stance.position is none} dir="auto">{stance.position else "Invited"}</span>
  </p>
}
