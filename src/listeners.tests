import test_tabs { css }
import server/scenarios
import ./account { joined }
import ./main { play }
import ./marks
import ./moves
import ./scenes { Trio }

with scenarios, test_tabs

test "each figure is credited to the person who earned it" {
  play(() => {
    trio = Trio()
    (first, second, stuck) = (trio.begin(), trio.begin(), trio.begin())
    _ = trio.invite()

    first.return_summaries(3)
    trio.mo.send(Server.moves.rule(first.seen(), :unfair, "Not yet."))
    first.summarize("Try 4")
    trio.mo.send(Server.moves.rule(first.seen(), :fair, "Yes."))
    second.agree_on("You like bees.")
    trio.bo.send(Server.moves.rebut(second.seen(), "They sting."))
    trio.ann.send(Server.moves.summarize(second.seen(), "You fear stings."))
    trio.bo.send(Server.moves.accept(second.seen()))
    stuck.summarize("Undecided")

    for reader in [joined("di"), joined("ed")] {
      for (id, number) in [(first.id, 1), (second.id, 1), (second.id, 2)] {
        reader.send(Server.marks.set(id, number, true))
      }
    }

    // The columns are disputes, accepted summaries, first tries, marks and rulings.
    cells = trio.mo.open_tab("/listeners").texts(css("tbody td, tbody th"))
    expect cells.chunks(6).map(row => row.join(" "))
      == ["ann 3 1 1 2 0", "bo 3 2 1 4 0", "mo 0 0 0 0 2"]
  })
}

test "the table is empty until someone has taken a side" {
  play(() => {
    tab = Trio().invite().ann.open_tab("/")
    tab.click("Listeners")
    expect tab.is_visible("Members appear here once they've taken a side.")
  })
}
