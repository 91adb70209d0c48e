// The member's private notes on a dispute.
import drafts
import editing { Draft }
import widgets/toasts
import ../../share/words { NoteText }
import ../../src/notes

pub view NotesForm(dispute_id: Text, saved: NoteText) {
  var draft = Draft.of(saved)

  <form
    class="stack"
    edits={edit @draft}
    key={dispute_id}
    on.submit={
      await Server.notes.save(dispute_id, form)
      toasts.show("Your notes have been saved.", kind: :success)
    }
  >
    <h2>"Hold that thought"</h2>
    <textarea
      aria-label="Your notes"
      placeholder="Jot it down, and keep listening."
      dir="auto"
      style.max-height="12rem"
      value={edit @draft}
    ></textarea>
    <drafts.Autosave name="notes"/>
    <div class="row">
      <small class="muted">"Only you can see these."</small>
      <button class="small end">"Save notes"</button>
    </div>
  </form>
}
