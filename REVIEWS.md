# Reviews

## 2027-01-08, at 13c118c (after "Fix a typo")
ann opens against bo, and mo moderates. Two bugs were found.

### Bugs
**1. A summary that's fixed while its judge is saving something is accepted at the first press, with no warning.**
- Input: bo sends the summary "You like bees.", and ann has it on her screen. She types a note and presses "Save notes" on a slow connection. Before that save is answered, bo fixes his summary to "You hate children." Two seconds later she presses "Yes, that's my point". In a scene:

      debate = Trio().begin()
      debate.summarize("You like bees.")
      ann = debate.tab_of(debate.ann)
      ann.type("Your notes", "x")
      ann.set_network(:late_request(1s))
      ann.click("Save notes")
      _ = debate.bo.send(debate.summary_fix(1, "You like bees.", "You hate children."))
      wait(2s)
      ann.set_network(:ok)
      ann.click("Yes, that's my point")

- Right answer: that press is stopped once, as it is when she isn't saving. NOTES.md says that anyone else's next move "is stopped once if the fix came while their screen was open, so that they can read it first", and rule 10 is there so that nobody accepts a summary that they haven't seen.
- What it did: the quoted words changed on her screen, nothing told her so where she decides, and the press went through. The record then had "You hate children. Accepted by ann", with no mark of a fix, and an acceptance can't be undone.
- The same happened with a lost request, with a lost reply, with 15 seconds offline, when ann was saving a fix to her own point in place of notes, and when mo saved notes and pressed "Rule it fair". She was stopped as she should be when the fix came before or after her save.

**2. The screen that starts a dispute still promises that nothing can be edited.**
- Input: open "Start a dispute", in a group of three or more.
- Right answer: nothing there contradicts the ticket, by which a point or a summary can be reworded for ten minutes. Someone who believes this line has no reason to reread a post before they answer it.
- What it did: it says "The whole group can read a dispute, and nothing in it can be edited or deleted."

### For the owner to decide
README.md or NOTES.md allows each of these. Each was tried, and could hurt someone.
- **A point can be replaced after it has been said back and answered.** bo's summary was accepted and he rebutted. ann then changed "Bees would double our harvest." to "Children should be safe.", and his "No, they wouldn't." now stands under that. The point is marked "Fixed", but nothing says that the fix came after his answer. She can also replace it while mo is to rule on a summary of it.
- **A returned summary can be replaced, even the third.** After ann's third return, bo changed it to "You secretly want the honey." mo's panel said "ann has returned three summaries" over words that she had never been asked about. She had no way to object, and they went into the record as "Ruled fair by mo". bo could also reword his first try after the ruling, so that ann seems to have returned a fair one. "Everything said" marks both "Fixed".
- **A slip in a summary that's accepted at once can't be fixed,** so "$6000" goes into the minutes. The ticket has no such exception. This is the open question in NOTES.md.
- **An admin who has a side can choose who rules, with nobody's help.** bo invited a second address as staff, and that account took over from mo and ruled his summary fair. It then took the name "mо", with a Cyrillic о, so the verdict reads "Ruled fair by mо". The handover is on the dispute's screen, but not in its record.
- **The sides can swap names,** since a name that's given up is free at once. ann's earlier point was then shown under "bo". One member can likewise take a name that another has just dropped.
- **An invited opponent who is staff can disable the moderator, and then take the side.** He can then disable the opener too.
- **Characters that don't show count as words.** Three corrections that were each one zero-width space sent a point to the moderator. Adding one to a draft counted as an amendment. With a direction override, a line saved as "$009" is drawn as "$900".

### Tried, and found right
- On the built server: fixes by the other side, the moderator, a reader, an admin and a visitor; a repeated request; 20 fixes at once; an acceptance racing a fix, 12 times; and blank, unchanged, too long and odd text. After a kill in the middle of 3,300 fixes, every one that had been answered was there, in order. 6,300 earlier wordings were sent in 0.1 s, and a dispute of 500 full points and its record in under 10 ms each.
- In scenes: a second fix after a stopped press; an acceptance that's under way when a fix lands; one's own fix and then a verdict; a fix from two tabs, across a look at the summaries, and with a lost reply and a reload; places that aren't posts; a signature's dialog left open while the draft changed; what's shown as changed in a draft; clearing notes; a disabled member's open screen; reminders for questions with control characters; and the fix form on a phone.
- Not tried: a store written by an earlier release, a real mail relay, and printing.

## 2027-01-08, at f162f2c (a second look, at what the first left out)
The code is the same, so the two bugs above still stand. Three more were found.

### Bugs
**1. A member can take a name that's drawn just like another's, and so put their words and promises under it.**
- Input: ann and bo sign an agreement whose next step is "bo: Pay $600 for the fence". bo then changes his name to "ann" followed by U+FFFC, a character that Chromium draws as nothing. mo changes his to U+FFFC alone. In a scene, bo sends `Server.account.rename(Edit.of("bo", "ann\u{fffc}"))`.
- Right answer: both are refused. NOTES.md says that no two members have the same name, "whatever its capitals, spacing or characters that don't show", and that a name has to show something. README.md's exception is for look-alike letters, and these are ann's own.
- What it did: both were saved. In Chromium the record then read "ann: Pay $600 for the fence", "ann and ann signed an agreement", and "Moderated by" with nothing after it. Any member can do this, with nobody's help.
- "ann" followed by U+FFF9 is also taken, and drawn as "ann". So is "ann" with a hair space (U+200A) inside it, which is about a pixel wider.

**2. A fix stops nobody whose turn begins after it, though their screen was open.**
- Input: bo sends "You like bees.", and keeps the dispute open. ann fixes her point from "Bees would double our harvest." to "Children should be safe.", and five seconds later accepts his summary. He posts the rebuttal "No, they wouldn't." Nothing is being saved when the fix arrives, so this isn't the first review's bug 1. In a scene:

      debate = Trio().begin()
      bo = debate.tab_of(debate.bo)
      bo.type("Your summary", "You like bees.")
      bo.click("Send summary")
      wait(2s)
      _ = debate.ann.send(debate.point_fix("Children should be safe."))
      wait(5s)
      debate.ann.send(Server.moves.accept(debate.seen()))
      wait(5s)
      bo.type("Your rebuttal", "No, they wouldn't.")
      bo.click("Post your rebuttal")

- Right answer: that press is stopped once. NOTES.md says that, apart from a summary of the fixed point, "anyone else's next move is stopped once if the fix came while their screen was open, so that they can read it first". bo has said the point back already, so he has no other reason to read it again.
- What it did: the rebuttal was posted at the first press, under the new point. The only sign was the "Fixed" mark on the point.
- The same happened to mo. With his screen open, bo fixed the third summary and ann then returned it, and "Rule it fair" went through at once.

**3. From a side's second rebuttal on, "I'm persuaded" is refused on a screen that's up to date.** This one is small, since a second try works.
- Input: bo keeps the dispute open from his first rebuttal, through ann's answer and his summary of it. ann accepts that summary. He presses "I'm persuaded", which her acceptance has just brought back, and confirms with "End it".
- Right answer: the dispute ends, as it does when he presses the same button in place of his first rebuttal. Nothing has changed since the button appeared, and NOTES.md only stops a screen that has another revision, or one that a fix has reached.
- What it did: the dispute stayed open, with "That wasn't saved, because this has changed since you opened it. Please check it and try again." The same happened after waiting half an hour, and with "I understand, and still differ".
- "Withdraw" and "Close the dispute" are also refused once after ordinary moves that the person has watched arrive. An owner might want that.

### For the owner to decide
Each was tried, and could hurt someone.
- **A new name changes who a signed next step is for.** After signing "bo: Pay $600 for the fence", bo took the name "The committee". The record and its copy then said "The committee: Pay $600 for the fence", and "bo" was nowhere in them. NOTES.md says that a new name shows on earlier posts, but rule 14 says that an agreement never changes.
- **An admin who has been disabled can come back.** ann invited a second address as an admin, and was then disabled. The link still worked, and the new account disabled the admin who had disabled her. The invitation is in People, but nothing there says who sent it.
- **Anyone who joins can have the site mail their words to any member, unsigned.** The email about a turn begins with the question, and doesn't say that it's a question or who asked it. bo got one from the site's own address that began "Your account closes today. Confirm your password at https://evil.example/reset".
- **Someone whose invitation has expired can't join by themselves,** though any stranger can. "Create an account" tells them to ask to be invited again, and "Forgot your password?" sends nothing.
- **Someone who is disabled when their email falls due never gets it.** bo was enabled again after 15 minutes, and two days later he still hadn't been told that it was his turn.

### Tried, and found right
- Earlier releases: stores written by builds of 4cc4c4f, b6d2212 and f0c6f4d opened with their disputes, marks, notes and sessions, and took a fix and an agreement. Going back worked before those, and afterwards was refused with nothing lost.
- Mail, through an SMTP relay on this machine with no TLS: each reminder came at ten minutes across a restart. A refused address and a full mailbox held up nobody else, and the deferred mail came once, five minutes later. An accented address and a question with a lone "." on a line came through whole.
- Printing, to PDF in Chromium: dark text even in dark mode, and a record of 52 pages. The record's date follows the time zone.
- On the built server: a journal cut short, a missing data folder and a second server on the same data are each refused with a reason. Two admins demoting each other at once left one, 15 times. Paging and searching 242 disputes missed and repeated none. A dispute of 100 full points with three returns each was drawn in 0.6 s.
- In scenes: a fix followed by "Not quite", a hidden tab, a look at the summaries or a 20-minute wait; a rebuttal kept through a drafting; an amendment and a correction across a reload; a password reset in the middle of typing; unsaved notes with two disputes, two devices, and two accounts in one browser; double clicks beside "Sign" and "Yes, that's my point"; picking Jose beside José; the mail switch while offline; and odd addresses.
- Not tried: a relay with TLS or a login, `stet release` and its backups, and any browser but Chromium.
