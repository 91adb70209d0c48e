// Who moderates a dispute, who did before them, and the way to hand it over.
import avatar { Avatar }
import widgets/dialog
import widgets/relative_time { RelativeTime }
import ../../src/group
import ../../src/moderators
import ../../src/transcript { Transcript }
import ./person_picker { PersonPicker }
import ./presses

pub view ModeratorPanel(dispute: Transcript) {
  var is_choosing = false

  <div id="moderator" class="stack moderator">
    <h2>"Moderator"</h2>
    <div class="row">
      <Avatar name={dispute.overview.moderator}/>
      <strong class="voice">{dispute.overview.moderator}</strong>
      if dispute.is_moderator_disabled { <span class="badge danger">"Account disabled"</span> }
      if dispute.may_hand_over {
        <button class="small end" on.click={@is_choosing = true}>"Hand over"</button>
      }
    </div>
    <small class="muted">
      "Steps in to rule after three returned summaries, and can be asked to write a fourth draft of an agreement."
    </small>
    for i, handover in dispute.handovers key i {
      <small class="muted">
        <span class="handover">
          "{handover.author} passed this from {handover.predecessor} to {handover.successor}"
        </span>
        " · "
        <RelativeTime at={handover.at} is_past={true}/>
      </small>
    }
  </div>
  if @is_choosing {
    <HandoverDialog dispute={dispute} on.close={@is_choosing = false}/>
  }
}

view HandoverDialog(dispute: Transcript, on.close) {
  live candidates = Server.group.candidates()
  live handover = presses.handing_over(dispute.version)
  live overview = dispute.overview
  live involved = [@overview.opener.name, @overview.opponent.name, @overview.moderator]
  live outsiders = (@candidates else []).filter(person => not @involved.has(person.name))

  <dialog.Dialog aria-label="Choose a new moderator" on.close={on.close()}>
    <form
      on.submit={
        await Server.moderators.hand_over(@handover.seen, form)
        on.close()
      }
    >
      <h2>"Choose a new moderator"</h2>
      <p class="muted">"Everyone will see who made this change."</p>
      <PersonPicker label="New moderator" name="to_id" people={@outsiders}/>
      <footer>
        <button type="button" on.click={on.close()}>"Cancel"</button>
        <button class="primary">"Make them moderator"</button>
      </footer>
    </form>
  </dialog.Dialog>
}
