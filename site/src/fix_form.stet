// The form in which an author fixes a typo. It's kept on the device until it has been saved.
import drafts
import editing { Draft }
import ../../share/posts { point_place }
import ../../share/words { Point, Summary, max_point, max_summary }
import ../../src/exchange { PostId }
import ../../src/fixes
import ./writing_box { WritingBox }

pub fn draft_name(id: PostId) -> Text { "fix {id.number}.{id.place}" }

pub view FixForm(id: PostId, text: Str, on.close) {
  if id.place == point_place {
    <PointFix id={id} saved={Point.of(text) else never} on.close={on.close()}/>
  } else {
    <SummaryFix id={id} saved={Summary.of(text) else never} on.close={on.close()}/>
  }
}

// Each kind of post needs a form of its own, since a draft's type can't be generic, and the draft
// and its Autosave have to be in the form's own view. All the rest is in FixBox and FixButtons.
view PointFix(id: PostId, saved: Point, on.close) {
  var draft = Draft.of(saved)

  <form
    edits={edit @draft}
    key={draft_name(id)}
    on.submit={
      await Server.fixes.point(id.dispute_id, id.number, form)
      await on.close()
    }
  >
    <FixBox noun="point" limit={max_point} typed={@draft.text()} value={edit @draft}/>
    <drafts.Autosave name={draft_name(id)}/>
    <FixButtons on.cancel={on.close()}/>
  </form>
}

view SummaryFix(id: PostId, saved: Summary, on.close) {
  var draft = Draft.of(saved)

  <form
    edits={edit @draft}
    key={draft_name(id)}
    on.submit={
      await Server.fixes.summary(id, form)
      await on.close()
    }
  >
    <FixBox noun="summary" limit={max_summary} typed={@draft.text()} value={edit @draft}/>
    <drafts.Autosave name={draft_name(id)}/>
    <FixButtons on.cancel={on.close()}/>
  </form>
}

view FixBox(noun: Str, limit: Int, typed: Str, ...WritingBox) {
  <WritingBox label="Fix your {noun}" typed={typed} limit={limit} required autofocus .../>
}

view FixButtons(on.cancel) {
  <div class="row">
    <button class="primary">"Save the fix"</button>
    <button
      type="button"
      on.click={
        form.reset()
        on.cancel()
      }
    >
      "Cancel"
    </button>
    <small class="muted">"The earlier wording stays readable."</small>
  </div>
}
