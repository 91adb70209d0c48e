// The words of a point or a summary, as "Everything said" shows them.
import ../../src/exchange { PostId }
import ../../src/fixes
import ../../src/transcript { ShownExchange }

pub view PostWords(dispute_id: Text, exchange: ShownExchange, place: Int, text: Str) {
  live id = PostId { dispute_id, number: exchange.number, place }

  <p class="words" dir="auto">{text.trim()}</p>
  if exchange.fixed_places.has(place) { <Fixed id={@id}/> }
}

// There's no limit to a post's fixes, so their wordings are only fetched for a reader who asks.
view Fixed(id: PostId) {
  var was_opened = false

  <details class="fixed" on.toggle={@was_opened = true}>
    <summary><span class="badge">"Fixed"</span>" "<span>"Earlier wordings"</span></summary>
    if @was_opened { <EarlierWordings id={id}/> }
  </details>
}

view EarlierWordings(id: PostId) {
  live wordings = Server.fixes.earlier_wordings(id)

  <ol aria-label="Earlier wordings, oldest first" aria-busy={@wordings is none}>
    for i, wording in @wordings else [] key i {
      <li class="words muted" dir="auto">{wording.trim()}</li>
    }
  </ol>
}
