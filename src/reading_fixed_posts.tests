// What readers are shown of a post that has been fixed.
import test_tabs { css }
import server/scenarios { wait }
import ./account { joined }
import ./endings
import ./main { play }
import ./moves
import ./scenes { Trio, catch_up }

with scenarios, test_tabs

test "a reader sees a point's new wording, and can open the earlier ones, oldest first" {
  play(() => {
    debate = Trio().begin()
    rae = debate.tab_of(joined("rae"))
    posted_at = rae.attribute(css(".point time"), "datetime")
    expect posted_at is not none and not rae.screen().contains("Fixed")

    wait(4m)
    _ = debate.ann.send(debate.point_fix("Two hives cost $6000."))
    catch_up()
    expect rae.texts(css(".point > .words")) == ["Two hives cost $6000."]
    expect rae.texts(css(".point .badge")) == ["Fixed"] and rae.count(css(".fixed")) == 1
    expect not rae.screen().contains("harvest")

    rae.click(css(".fixed summary"))
    wait(5m)
    _ = debate.ann.send(debate.point_fix("Two hives cost $600."))
    debate.summarize("You like bees.")
    catch_up()
    expect rae.texts(css(".point > .words")) == ["Two hives cost $600."]
    expect rae.texts(css(".fixed li"))
      == ["Bees would double our harvest.", "Two hives cost $6000."]
    expect rae.attribute(css(".point time"), "datetime") == posted_at
  })
}

test "the accepted summaries and the record have a fixed summary, with no trace of the fix" {
  play(() => {
    debate = Trio().begin()
    debate.summarize("You want beers.")
    _ = debate.bo.send(debate.summary_fix(1, "You want beers.", "You want bees."))
    ann = debate.tab_of(debate.ann)
    expect ann.texts(css("#turn blockquote")) == ["You want bees."]
    ann.click("Yes, that's my point")
    debate.bo.send(Server.endings.end(debate.seen(), :persuaded))

    rae = debate.tab_of(joined("rae"))
    expect rae.texts(css(".accepted .badge")) == ["Fixed"]
    rae.click(css(".fixed summary"))
    expect rae.texts(css(".fixed li")) == ["You want beers."]
    for reading in ["Accepted summaries", "Record for the minutes"] {
      rae.click(reading)
      expect rae.is_visible("You want bees.")
      expect not rae.screen().contains("beers") and not rae.screen().contains("Fixed")
    }

    rae.click("Copy as text")
    copied = rae.copied() else panic("nothing was copied")
    expect copied.contains("You want bees.")
    expect not copied.contains("beers") and not copied.contains("Fixed")

    // The columns are disputes, accepted summaries, first tries, marks and rulings.
    rae.click("Listeners")
    expect rae.texts(css("tbody td, tbody th")).chunks(6).map(row => row.join(" "))
      == ["ann 1 0 0 0 0", "bo 1 1 1 0 0"]
  })
}

test "a summary that's fixed while it waits for the moderator is the one that they rule on" {
  play(() => {
    debate = Trio().begin()
    debate.return_summaries(3)
    debate.mo.send(Server.moves.rule(debate.seen(), :unfair, "Try again."))
    debate.summarize("You want hivs.")
    _ = debate.bo.send(debate.summary_fix(8, "You want hivs.", "You want hives."))
    expect debate.tab_of(debate.ann).is_visible("Waiting for mo to rule on the summary")

    mo = debate.tab_of(debate.mo)
    expect mo.is_visible("3 of 3 returns used")
    expect mo.texts(css(".steps > li:has(.fixed) > .words")) == ["You want hives."]
    expect mo.texts(css("#turn blockquote")) == ["You want hives."]
    mo.type("Your reason", "That has it.")
    mo.click("Rule it fair")
    mo.click(css(".accepted .fixed summary"))
    expect mo.texts(css(".accepted .fixed li")) == ["You want hivs."]
    mo.click("Accepted summaries")
    expect mo.texts(css(".summaries .words")) == ["You want hives."]
  })
}
