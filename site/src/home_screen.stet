// The first screen: what's waiting on this member, and then the whole group's disputes.
import icons { Icon }
import widgets/tabs
import ../../share/words { Search, max_headline }
import ../../src/lists { Shelf }
import ../../src/overview { Overview }
import ./dispute_card { DisputeCards }
import ./layout { MemberLayout }
import ./status { status_text }
import ./welcome { HowItWorks }

view HomeScreen(
  edit shelf: Shelf = :under_way,
  edit search: Search = "",
  edit before: Text? = none,
) at "/" in MemberLayout {
  live my_turns = await Server.lists.my_turns()
  live page = await Server.lists.browse(@shelf, @search, @before)

  <main class="flow">
    <header>
      <h1>"Disputes"</h1>
      <a class="button primary" href="/start"><Icon name={icons.plus}/>"Start a dispute"</a>
    </header>
    if not @my_turns.is_empty() {
      <h2>"Waiting on you"</h2>
      <MyTurns disputes={@my_turns}/>
    }
    <div class="toolbar">
      <tabs.Tabs
        id="shelf"
        aria-label="Which disputes"
        items={Shelf.all}
        selected={@shelf}
        on.select={(@shelf, @before) = (value, none)}
      >
        view label(choice) { {shelf_label(choice)} }
      </tabs.Tabs>
      <input
        type="search"
        aria-label="Search"
        placeholder="Search by question or name"
        maxlength={max_headline}
        value={edit @search}
        on.input={@before = none}
      />
    </div>
    <tabs.Panel id="shelf" class="stack">
      if @page.items.is_empty() {
        <div class="empty">
          <Icon name={icons.messages_square}/>
          <p>
            if @search.is_blank() {
              {when_empty(@shelf)}
            } else {
              "Nothing here matches that search."
            }
          </p>
        </div>
      } else {
        <DisputeCards id="listed" disputes={@page.items}/>
      }
      <div class="row">
        if @before is not none {
          <a href="/?shelf={@shelf.name}&search={@search}">"Most recent"</a>
        }
        if @page.next is some(next) {
          <a class="end" href="/?shelf={@shelf.name}&search={@search}&before={next}">
            "Older disputes"
          </a>
        }
      </div>
    </tabs.Panel>
    <h2>"How it works"</h2>
    <HowItWorks/>
  </main>
}

view MyTurns(disputes: [Overview]) {
  <ul id="my-turns">
    for dispute in disputes {
      <li>
        <a href="/disputes/{dispute.id}">
          <h3 dir="auto">{dispute.question}</h3>
          <span class="row">{status_text(dispute.status)}<Icon name={icons.arrow_right}/></span>
        </a>
      </li>
    }
  </ul>
}

table shelf_label(shelf: Shelf) -> Str {
  :under_way => "Under way"
  :ended     => "Ended"
  :agreed    => "Agreed"
  :mine      => "Mine"
}

table when_empty(shelf: Shelf) -> Str {
  :under_way => "Nobody is disagreeing just now. Is there a question that you'd like to talk through?"
  :ended     => "No dispute has ended yet."
  :agreed    => "No dispute has ended in an agreement yet."
  :mine      => "You haven't had a part in a dispute yet."
}
