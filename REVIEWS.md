# Reviews

## 2027-01-08, at 13c118c (after "Fix a typo")
ann opens against bo, and mo moderates. Two bugs were found.

### Bugs
**1. A summary that's fixed while its judge is saving something is accepted at the first press, with no warning.**
- Input: bo sends the summary "You like bees.", and ann has it on her screen. She types a note and presses "Save notes" on a slow connection. Before that save is answered, bo fixes his summary to "You hate children." Two seconds later she presses "Yes, that's my point". In a scene:

      debate = Trio().begin()
      debate.summarize("You like bees.")
      ann = debate.tab_of(debate.ann)
      ann.type("Your notes", "x")
      ann.set_network(:late_request(1s))
      ann.click("Save notes")
      _ = debate.bo.send(debate.summary_fix(1, "You like bees.", "You hate children."))
      wait(2s)
      ann.set_network(:ok)
      ann.click("Yes, that's my point")

- Right answer: that press is stopped once, as it is when she isn't saving. NOTES.md says that anyone else's next move "is stopped once if the fix came while their screen was open, so that they can read it first", and rule 10 is there so that nobody accepts a summary that they haven't seen.
- What it did: the quoted words changed on her screen, nothing told her so where she decides, and the press went through. The record then had "You hate children. Accepted by ann", with no mark of a fix, and an acceptance can't be undone.
- The same happened with a lost request, with a lost reply, with 15 seconds offline, when ann was saving a fix to her own point in place of notes, and when mo saved notes and pressed "Rule it fair". She was stopped as she should be when the fix came before or after her save.

**2. The screen that starts a dispute still promises that nothing can be edited.**
- Input: open "Start a dispute", in a group of three or more.
- Right answer: nothing there contradicts the ticket, by which a point or a summary can be reworded for ten minutes. Someone who believes this line has no reason to reread a post before they answer it.
- What it did: it says "The whole group can read a dispute, and nothing in it can be edited or deleted."

### For the owner to decide
README.md or NOTES.md allows each of these. Each was tried, and could hurt someone.
- **A point can be replaced after it has been said back and answered.** bo's summary was accepted and he rebutted. ann then changed "Bees would double our harvest." to "Children should be safe.", and his "No, they wouldn't." now stands under that. The point is marked "Fixed", but nothing says that the fix came after his answer. She can also replace it while mo is to rule on a summary of it.
- **A returned summary can be replaced, even the third.** After ann's third return, bo changed it to "You secretly want the honey." mo's panel said "ann has returned three summaries" over words that she had never been asked about. She had no way to object, and they went into the record as "Ruled fair by mo". bo could also reword his first try after the ruling, so that ann seems to have returned a fair one. "Everything said" marks both "Fixed".
- **A slip in a summary that's accepted at once can't be fixed,** so "$6000" goes into the minutes. The ticket has no such exception. This is the open question in NOTES.md.
- **An admin who has a side can choose who rules, with nobody's help.** bo invited a second address as staff, and that account took over from mo and ruled his summary fair. It then took the name "mо", with a Cyrillic о, so the verdict reads "Ruled fair by mо". The handover is on the dispute's screen, but not in its record.
- **The sides can swap names,** since a name that's given up is free at once. ann's earlier point was then shown under "bo". One member can likewise take a name that another has just dropped.
- **An invited opponent who is staff can disable the moderator, and then take the side.** He can then disable the opener too.
- **Characters that don't show count as words.** Three corrections that were each one zero-width space sent a point to the moderator. Adding one to a draft counted as an amendment. With a direction override, a line saved as "$009" is drawn as "$900".

### Tried, and found right
- On the built server: fixes by the other side, the moderator, a reader, an admin and a visitor; a repeated request; 20 fixes at once; an acceptance racing a fix, 12 times; and blank, unchanged, too long and odd text. After a kill in the middle of 3,300 fixes, every one that had been answered was there, in order. 6,300 earlier wordings were sent in 0.1 s, and a dispute of 500 full points and its record in under 10 ms each.
- In scenes: a second fix after a stopped press; an acceptance that's under way when a fix lands; one's own fix and then a verdict; a fix from two tabs, across a look at the summaries, and with a lost reply and a reload; places that aren't posts; a signature's dialog left open while the draft changed; what's shown as changed in a draft; clearing notes; a disabled member's open screen; reminders for questions with control characters; and the fix form on a phone.
- Not tried: a store written by an earlier release, a real mail relay, and printing.
