// A summary that's fixed while it's on its judge's screen.
import test_tabs { BrowserTab, css }
import server/scenarios { wait }
import ./main { play }
import ./moves
import ./notes
import ./scenes { Debate, Trio }

with scenarios, test_tabs

const accept = "Yes, that's my point"

fn is_warned(tab: BrowserTab) -> Bool { tab.has_text(css("body"), "has changed since") }

test "a summary that's fixed while its speaker is saving notes isn't accepted at the first press" {
  play(() => {
    debate = Trio().begin()
    debate.summarize("You like bees.")
    ann = debate.tab_of(debate.ann)
    ann.type("Your notes", "Nearly there")
    ann.set_network(:late_request(1s))
    ann.click("Save notes")
    _ = debate.bo.send(debate.summary_fix(1, "You like bees.", "You hate children."))
    wait(2s)
    ann.click(accept)
    expect debate.transcript().exchanges[0].acceptance is none and is_warned(ann)
    expect debate.ann.send(Server.notes.mine(debate.id)) == "Nearly there"

    ann.click(accept)
    expect debate.transcript().exchanges[0].acceptance?.summary == "You hate children."
  })
}
