// One dispute, for its sides, its moderator and its readers.
import avatar { Avatar }
import drafts
import widgets/tabs
import ../../share/turns { Side }
import ../../src/notes
import ../../src/overview { Overview, Stance }
import ../../src/transcript { Transcript }
import ./draft_cards { AgreementCard, DraftCards }
import ./ending_buttons { EndingButtons }
import ./exchange_card { ExchangeCard }
import ./layout { MemberLayout }
import ./moderator_panel { ModeratorPanel }
import ./notes_form { NotesForm }
import ./presses
import ./status { StatusLine }
import ./summaries { Summaries }
import ./turn_panel { TurnPanel }

table Reading | label: Str {
  everything  | "Everything said"
  summaries   | "Accepted summaries"
}

// The reading is kept in the address, so that a link can lead straight to the summaries.
view DisputeScreen(
  id: Text,
  edit reading: Reading = :everything,
) at "/disputes/{id}" in MemberLayout {
  live dispute = await Server.transcript.read(id)
  live my_notes = await Server.notes.mine(id)

  <title>{@dispute.overview.question}</title>
  <main class="flow">
    <Heading overview={@dispute.overview}/>
    <div class="body">
      <Conversation dispute={@dispute} reading={edit @reading}/>
      <aside>
        <NotesForm dispute_id={id} saved={@my_notes}/>
        <ModeratorPanel dispute={@dispute}/>
        if not @dispute.allowed_outcomes.is_empty() {
          <EndingButtons
            seen={presses.ending(@dispute.version)}
            outcomes={@dispute.allowed_outcomes}
          />
        }
      </aside>
    </div>
  </main>
}

view Conversation(dispute: Transcript, edit reading: Reading) {
  <div class="conversation">
    <tabs.Tabs
      id="reading"
      aria-label="What to read"
      items={Reading.all}
      selected={@reading}
      on.select={@reading = value}
    >
      view label(choice) { {choice.label} }
    </tabs.Tabs>
    <tabs.Panel id="reading" class="conversation">
      if dispute.agreement is some(agreement) { <AgreementCard agreement={agreement}/> }
      if @reading is :summaries {
        <Summaries
          exchanges={dispute.exchanges}
          has_ended={dispute.overview.status is :ended(_, _)}
        />
      } else if dispute.exchanges.is_empty() {
        <p class="muted">"No point has been made."</p>
      } else {
        for exchange in dispute.exchanges {
          <ExchangeCard dispute_id={dispute.overview.id} exchange={exchange}/>
          <DraftCards drafts={exchange.drafts}/>
        }
      }
    </tabs.Panel>
    <TurnPanel
      dispute={dispute}
      is_folded={@reading is :summaries}
      on.unfold={@reading = :everything}
    />
    <drafts.UnsavedDrafts/>
  </div>
}

view Heading(overview: Overview) {
  <div class="heading">
    <h1 dir="auto">{overview.question}</h1>
    <div class="row muted">
      <span role="status"><StatusLine status={overview.status}/></span>
      if overview.status is :my_turn(_) { <a href="#turn">"Go to your turn"</a> }
      if overview.status is :ended(_, _) {
        <a href="/disputes/{overview.id}/record">"Record for the minutes"</a>
      }
      <span class="end wide-only">"Moderated by {overview.moderator}"</span>
    </div>
    <div class="stances">
      <StanceCard side={:opener} stance={overview.opener}/>
      <StanceCard side={:opponent} stance={overview.opponent}/>
    </div>
  </div>
}

view StanceCard(side: Side, stance: Stance) {
  <div class="stance {side.name}">
    <Avatar name={stance.name} class="wide-only"/>
    <div>
      <strong class="voice">{stance.name}</strong>
      if stance.position is some(position) {
        <p class="words" dir="auto">{position}</p>
      } else {
        <p class="muted">"Invited to take the other side"</p>
      }
    </div>
  </div>
}
