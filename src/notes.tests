import test_tabs { css }
import server/scenarios { TestClient, anonymous, wait }
import server/two_worlds
import ./account { signed_in }
import ./main { play }
import ./scenes { Trio, catch_up, refusal }

with scenarios

test "a thought that's held while listening becomes the rebuttal" with test_tabs {
  play(() => {
    debate = Trio().begin()
    tab = debate.tab_of(debate.bo)
    tab.type("Your notes", "But they sting!")
    tab.click("Save notes")
    expect debate.tab_of(debate.ann).value("Your notes") == ""

    debate.agree_on("You like bees.")
    catch_up()
    tab.click("Start from my notes")
    tab.click("Post your rebuttal")
    expect debate.transcript().exchanges[1].point == "But they sting!"
  })
}

test "notes belong to one dispute, and aren't overwritten from an outdated screen" {
  play(() => {
    trio = Trio()
    (bees, pond) = (trio.begin(), trio.invite("A pond?"))
    _ = trio.bo.send(Server.notes.save(bees.id, Edit.of("", "Stings")))
    expect trio.bo.send(Server.notes.save(bees.id, Edit.of("", "Cost"))) fails e
      and e.code == "changed_elsewhere"
    expect trio.bo.send(Server.notes.mine(bees.id)) == "Stings"
    expect trio.bo.send(Server.notes.mine(pond.id)) == ""
    expect refusal(trio.bo, Server.notes.save("x", Edit.of("", "Hm"))) == "There's no such dispute."
  })
}

test "nobody else can tell that a member has notes, not even an admin" {
  set_time_limit(5m)
  two_worlds.run(play, worlds => {
    debate = Trio().begin()
    outsiders: List<TestClient> = [debate.ann, debate.mo, signed_in("admin"), anonymous()]
    _ = worlds.secretly(
      owner: debate.bo,
      outsiders: outsiders,
      () => debate.bo.post_call(Server.notes.save(debate.id, Edit.of("", "But they sting!"))),
    )
    debate.try_drafts(outsiders)
    debate.try_fixes(outsiders)
  })
}
