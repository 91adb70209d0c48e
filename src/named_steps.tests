// Whom a next step names, when a side has changed their name.
import calls { Edit }
import test_tabs { BrowserTab, css }
import server/scenarios { TestClient, kill, start, wait }
import ../share/terms { NextStep, Terms }
import ../share/words { Line, UserName }
import ./account { joined }
import ./agreements
import ./main { play }
import ./moves
import ./scenes { Debate, Trio, catch_up }

with scenarios, test_tabs

fn rename(client: TestClient, name: UserName) {
  _ = client.send(Server.account.rename(Edit.of(client.send(Server.account.my_name()), name)))
  catch_up()
}

// Both views, the record and its copy have just these steps in the agreement.
fn expect_agreed_steps(debate: Debate, reader: TestClient, steps: [Text]) {
  tab = debate.tab_of(reader)
  for reading in ["Everything said", "Accepted summaries"] {
    tab.click(reading)
    expect tab.texts(css("#agreement li")) == steps
  }

  tab.click("Record for the minutes")
  expect tab.texts(css("#record .line")) == steps
  tab.click("Copy as text")
  copied = tab.copied() else panic("nothing was copied")
  expect copied.lines().filter_map(line => line.strip_prefix("- ").map(it => Text(it))) == steps
  tab.close()
}

test "a signed step keeps its taker's name, and gives their new one after it" {
  play(() => {
    (debate, rae) = (Trio().hear_both(), joined("rae"))
    debate.ann.send(Server.agreements.propose(debate.seen(), Terms {
      next_steps: [
        NextStep { text: "Pay $600 for the fence", taker: :opponent },
        NextStep { text: "Buy a hive", taker: :both },
      ],
    }))

    debate.bo.send(Server.agreements.sign(debate.seen()))
    rename(debate.bo, "The committee")
    if each(false, true) {
      kill()
      start([])
    }

    expect_agreed_steps(debate, rae, [
      "bo (now The committee): Pay $600 for the fence",
      "ann and bo (now The committee): Buy a hive",
    ])
    expect debate.tab_of(rae).texts(css(".accepted .byline"))
      == ["The committee says it back", "ann says it back"]

    rename(debate.bo, "bo")
    expect_agreed_steps(debate, rae, ["bo: Pay $600 for the fence", "ann and bo: Buy a hive"])
  })
}

test "a new name alone isn't an amendment, and the step that's signed has the old one" {
  play(() => {
    debate = Trio().hear_both()
    step = NextStep { text: "Pay $600 for the fence", taker: :opponent }
    debate.ann.send(Server.agreements.propose(debate.seen(), Terms { next_steps: [step] }))
    rename(debate.bo, "The committee")
    bo = debate.tab_of(debate.bo)
    bo.click("Amend")
    bo.click("Sign and send")
    expect bo.screen().contains("You haven't changed the draft.")
    bo.click("Cancel")
    bo.click("Sign")
    bo.click("Sign it")
    expect_agreed_steps(debate, debate.ann, ["bo (now The committee): Pay $600 for the fence"])
  })
}

test "the reader of an amendment is shown that its step now has another name" {
  play(() => {
    debate = Trio().hear_both()
    next_steps = [NextStep { text: "Pay", taker: :opponent }]
    debate.ann.send(Server.agreements.propose(debate.seen(), Terms { next_steps }))
    rename(debate.bo, "cy")
    debate.bo.send(Server.agreements.amend(debate.seen(), Terms { agreed: ["Bees"], next_steps }))
    ann = debate.tab_of(debate.ann)
    expect ann.texts(css("#turn .terms li")) == ["Bees", "cy: Pay"]
    expect ann.texts(css("#turn del")).join("").contains("bo (now")
  })
}

test "an amendment offers the sides' current names, while the draft that's signed keeps its own" {
  play(() => {
    debate = Trio().hear_both()
    debate.ann.send(Server.moves.rebut(debate.seen(), "A hedge would help."))
    debate.agree_on("You want a hedge.")
    next_steps = [NextStep { text: "Plant a hedge", taker: :opener }]
    debate.bo.send(Server.agreements.propose(debate.seen(), Terms { next_steps }))
    rename(debate.ann, "Ann Lee")

    ann = debate.tab_of(debate.ann)
    ann.click("Amend")
    expect ann.texts(css("#turn option"))
      == ["Who takes this step?", "Ann Lee", "bo", "Ann Lee and bo"]
    for button in ["Cancel", "Sign", "Sign it"] { ann.click(button) }
    expect ann.texts(css("#agreement .signatures")) == ["Signed by Ann Lee and bo"]
    expect_agreed_steps(debate, debate.ann, ["ann (now Ann Lee): Plant a hedge"])

    ann.click("Record for the minutes")
    ann.click("Copy as text")
    copied = ann.copied() else panic("nothing was copied")
    expect copied.lines().filter(line => line.starts_with("  "))
      == ["  You like bees.", "  You fear for the children.", "  You want a hedge."]
  })
}

// ## Against a plain model

type Name = ann | bo | cy | di
type Event = rename_opener(Name) | rename_opponent(Name) | send_draft

fn named(was: Name, now: Name) -> Text {
  if was == now { was.name } else { "{was.name} (now {now.name})" }
}

// What `send_draft`'s steps have to read, given the sides' names then and now.
fn steps_for(number: Int, was: (Name, Name), now: (Name, Name)) -> List<Text> {
  (opener, opponent) = (named(was.0, now.0), named(was.1, now.1))
  ["{opener}: Dig {number}", "{opponent}: Pay", "{opener} and {opponent}: Meet"]
}

fn send_draft(debate: Debate, number: Int) {
  terms = Terms {
    next_steps: [
      NextStep { text: Line.of("Dig {number}") else never, taker: :opener },
      NextStep { text: "Pay", taker: :opponent },
      NextStep { text: "Meet", taker: :both },
    ],
  }

  match number {
    1 => debate.ann.send(Server.agreements.propose(debate.seen(), terms))
    2 => debate.bo.send(Server.agreements.amend(debate.seen(), terms))
    3 => debate.ann.send(Server.agreements.amend(debate.seen(), terms))
    else => {
      debate.bo.send(Server.agreements.ask_moderator(debate.seen()))
      debate.mo.send(Server.agreements.write_draft(debate.seen(), terms))
    }
  }

  catch_up()
}

fn check_against_model(events: [Event]) {
  debate = Trio().hear_both()
  tabs = [debate.tab_of(debate.bo), debate.tab_of(debate.ann)]
  var names: (Name, Name) = (:ann, :bo), sent = List<(Name, Name)>(), steps = List<Text>()
  for event in events {
    match event {
      :rename_opener(name) => {
        names.0 = name
        rename(debate.ann, name.name)
      }
      :rename_opponent(name) => {
        names.1 = name
        rename(debate.bo, name.name)
      }
      :send_draft => {
        sent.push(names)
        send_draft(debate, sent.size)
      }
    }

    if sent.is_empty() { continue }
    steps.clear()
    for i, was in sent { steps.extend(steps_for(i + 1, was, names)) }
    for tab in tabs { expect tab.texts(css(".draft .terms li")) == steps }
    expect tabs[Int(sent.size == 2)].texts(css("#turn .terms li")) == steps[steps.size - 3..]
  }

  if sent.size != 2 { debate.bo.send(Server.agreements.sign(debate.seen())) }
  if sent.size % 2 == 0 { debate.ann.send(Server.agreements.sign(debate.seen())) }
  expect_agreed_steps(debate, debate.mo, steps[steps.size - 3..])
}

test "every draft names its takers as they were when it was sent, whoever is renamed and when" {
  set_time_limit(2m)
  count = each(1..=4)
  var events = List.filled(count, Event.send_draft)
  events.insert(each(0..=count), each(Event.rename_opener(:cy), :rename_opponent(:di)))
  play(() => check_against_model(events))
}

test "each of four drafts keeps its own names, even if the sides swap theirs" {
  play(() => check_against_model([
    :send_draft, :rename_opener(:cy), :send_draft, :rename_opponent(:ann), :send_draft,
    :rename_opener(:bo), :send_draft, :rename_opponent(:di),
  ]))
}
