// The example in README.md, step by step, in one browser.
import test_tabs { BrowserTab, css, open_tab }
import server/scenarios
import ./account { join_by_form, sign_in_by_form }
import ./main { play_with }
import ./scenes { press, write }

with scenarios, test_tabs

fn switch_to(tab: BrowserTab, name: Str) {
  tab.click("Sign out")
  sign_in_by_form(tab, name, "a-password")
}

fn take_turn_as(tab: BrowserTab, name: Str) {
  switch_to(tab, name)
  tab.click(css("#my-turns a"))
}

test "three people join, and go from a question to an accepted summary and a rebuttal" {
  set_time_limit(2m)
  play_with([], () => {
    tab = open_tab("/")
    for name in ["ann", "bo", "mo"] {
      if name != "ann" { tab.click("Sign out") }
      join_by_form(tab, name)
    }

    switch_to(tab, "ann")
    tab.click("Start a dispute")
    tab.type("The question", "Should we keep bees?")
    tab.type("Your position", "Yes, two hives")
    for (field, name) in [("The other side", "bo"), ("A moderator you both trust", "mo")] {
      tab.type(field, name)
      tab.click(css("[role=option]", text: name))
    }

    press(tab, "Send the invitation")
    take_turn_as(tab, "bo")
    write(tab, "Your position", "No, not near the school", "Take the other side")
    take_turn_as(tab, "ann")
    write(tab, "Your point", "Bees would double our harvest.", "Post your point")
    take_turn_as(tab, "bo")
    write(tab, "Your summary", "You like honey.", "Send summary")
    take_turn_as(tab, "ann")
    tab.click("Not quite")
    write(tab, "Your correction", "It's about the fruit.", "Return summary")
    take_turn_as(tab, "bo")
    write(tab, "Your summary", "You want more fruit.", "Send summary")
    take_turn_as(tab, "ann")
    press(tab, "Yes, that's my point")
    take_turn_as(tab, "bo")
    write(tab, "Your rebuttal", "Children could be stung.", "Post your rebuttal")

    take_turn_as(tab, "ann")
    expect tab.texts(css("#turn h2")) == ["Your turn to say the point back"]
    tab.click("Accepted summaries")
    expect tab.texts(css(".summaries :is(h2, p)"))
      == ["ann's point, as bo put it", "You want more fruit.", "Accepted by ann"]
  })
}
