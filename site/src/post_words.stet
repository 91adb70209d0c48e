// The words of a point or a summary, as "Everything said" shows them.
import drafts
import icons { Icon }
import ../../share/posts { Post }
import ../../src/exchange { PostId }
import ../../src/fixes
import ../../src/transcript { ShownExchange }
import ./fix_form { FixForm, draft_name }

pub view PostWords(dispute_id: Text, exchange: ShownExchange, post: Post) {
  live id = PostId { dispute_id, number: exchange.number, place: post.place }
  live time_left = if exchange.fixable?.place == post.place {
    exchange.fixable?.time_left
  } else {
    none
  }

  // An open form outlasts the button, so that a late fix is told why it's refused.
  var is_fixing = @time_left is not none and drafts.exists(draft_name(@id))

  if @is_fixing {
    <FixForm id={@id} text={post.text} on.close={@is_fixing = false}/>
  } else {
    <p class="words" dir="auto">{post.text.trim()}</p>
    if @time_left is some(left) {
      <FixButton time_left={left} on.press={@is_fixing = true}/>
    }
  }
  if exchange.fixed_places.has(post.place) { <Fixed id={@id}/> }
}

view FixButton(time_left: Duration, on.press) {
  var is_over = false

  // Nothing is saved when the time runs out, so no new result would take the button away.
  task count_down {
    restart on time_left

    await sleep(time_left)
    @is_over = true
  }

  if not @is_over {
    <button class="fix" on.click={on.press()}><Icon name={icons.pencil}/>"Fix a typo"</button>
  }
}

// There's no limit to a post's fixes, so their wordings are only fetched for a reader who asks.
view Fixed(id: PostId) {
  var was_opened = false

  <details class="fixed" on.toggle={@was_opened = true}>
    <summary><span class="badge">"Fixed"</span>" Earlier wordings"</summary>
    if @was_opened { <EarlierWordings id={id}/> }
  </details>
}

view EarlierWordings(id: PostId) {
  live wordings = Server.fixes.earlier_wordings(id)

  <ol aria-label="Earlier wordings, oldest first" aria-busy={@wordings is none}>
    for i, wording in @wordings else [] key i {
      <li class="words muted" dir="auto">{wording.trim()}</li>
    }
  </ol>
}
