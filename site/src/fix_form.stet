// The form in which an author fixes a typo. It's kept on the device until it has been saved.
import drafts
import editing { Draft }
import ../../share/posts { point_place }
import ../../share/words { Point, Summary, max_point, max_summary }
import ../../src/exchange { PostId }
import ../../src/fixes
import ./writing_box { WritingBox }

pub fn draft_name(id: PostId) -> Text { "fix {id.number}.{id.place}" }

pub view FixForm(id: PostId, text: Str, on.close) {
  if id.place == point_place {
    <PointFix id={id} saved={Point.of(text) else never} on.close={on.close()}/>
  } else {
    <SummaryFix id={id} saved={Summary.of(text) else never} on.close={on.close()}/>
  }
}

view PointFix(id: PostId, saved: Point, on.close) {
  var draft = Draft.of(saved)

  <form
    edits={edit @draft}
    key={draft_name(id)}
    on.submit={
      await Server.fixes.point(id.dispute_id, id.number, form)
      await on.close()
    }
  >
    <WritingBox
      label="Fix your point"
      typed={@draft.text()}
      limit={max_point}
      value={edit @draft}
      required
      autofocus
    />
    <drafts.Autosave name={draft_name(id)}/>
    <Buttons
      on.click={
        form.reset()
        on.close()
      }
    />
  </form>
}

view SummaryFix(id: PostId, saved: Summary, on.close) {
  var draft = Draft.of(saved)

  <form
    edits={edit @draft}
    key={draft_name(id)}
    on.submit={
      await Server.fixes.summary(id, form)
      await on.close()
    }
  >
    <WritingBox
      label="Fix your summary"
      typed={@draft.text()}
      limit={max_summary}
      value={edit @draft}
      required
      autofocus
    />
    <drafts.Autosave name={draft_name(id)}/>
    <Buttons
      on.click={
        form.reset()
        on.close()
      }
    />
  </form>
}

// A handler goes to Cancel.
view Buttons(...button) {
  <div class="row">
    <button class="primary">"Save the fix"</button>
    <button type="button" ...>"Cancel"</button>
    <small class="muted">"The earlier wording stays readable."</small>
  </div>
}
