// The lists of disputes on the first screen.
import text_search
import server/backend { User }
import ../share/words { Search }
import ./access
import ./overview { Overview, overview_of }
import ./state { State }

pub type Shelf = under_way | ended | agreed | mine

// `next` is what to pass as `before` for the following page, if there is one.
pub data DisputePage { items: List<Overview>, next: Text? }

const page_size = 20

// The one that has waited longest comes first.
export query my_turns(user: User, db: State) -> List<Overview> {
  access.open_dispute_ids(db, user)
    .map(id => overview_of(db, user, id, access.dispute(db, user, id)))
    .filter(overview => overview.status is :my_turn(_))
    .sorted_by(overview => overview.changed_at)
}

// The one that moved most recently comes first.
export query browse(
  user: User,
  db: State,
  shelf: Shelf,
  search: Search,
  before: Text?,
) -> DisputePage {
  page = access.disputes_by_activity(db, user).page(before else "", page_size, (id, dispute) => {
    is_on_shelf = match shelf {
      :under_way => dispute.ending is none
      :ended => dispute.ending is not none
      :agreed => dispute.ending?.outcome == :agreed
      :mine => dispute.has_part(user.id)
    }

    if not is_on_shelf { return none }

    overview = overview_of(db, user, id, dispute)
    if mentions(overview, search) { some(overview) } else { none }
  })

  DisputePage { items: page.items, next: page.next }
}

fn mentions(overview: Overview, search: Search) -> Bool {
  Overview { question, opener, opponent, .. } = overview
  [question, opener.name, opponent.name].any(text => text_search.contains(text, search.trim()))
}
