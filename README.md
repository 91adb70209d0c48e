# Say It Back First

A place for a group's disagreements, where you may answer someone only after they agree that you've summarized their point fairly. Two members take the sides, and a third rules if three summaries are returned. The sides can end it by signing an agreement. Everyone else reads along live, in full or as just the accepted summaries, and can print or copy a record once it has ended. An author has ten minutes to fix a typo in a point or a summary, until it has had a reply. Members also have private notes for an answer that's still locked, an email when it's their turn, and a table of who has listened well. NOTES.md has the rules.

    stet run --watch    # serves it at http://127.0.0.1:8081, with no settings, and prints its mail
    stet test           # runs the tests, which need Node 22.15 or later and Chromium
    stet prove          # proves the claims

To try it, join as three people, with the codes that it prints. An admin is optional, and comes from the settings below. Admins give out roles, and can demote or disable each other.

## Limits
- An admin who has a side can make a friend staff, or invite a second address of their own as staff. That account can then take over as moderator and rule. A group has to trust its admins. The handover is shown on the dispute's screen, but not in its record.
- An invited opponent who is staff can disable the moderator before taking the side, and a side who is staff can disable the other side.
- Disabling an admin doesn't end the invitations that they sent, and People doesn't say who sent one. They can come back through one to a second address, as an admin, so look over the open invitations when you disable someone.
- Look-alike letters, such as a Cyrillic А for A, make different names, so one member can still look like another. Names that an earlier release let in are kept, even if they read as another's or show nothing.
- A name that's given up is free at once, and a new name shows on earlier posts and signatures. So a member can take a name that another has just dropped, and two sides can swap theirs.
- Outside names, characters that don't show count as words. One is enough for a correction or an amendment, and one that overrides the direction of writing can have "$009" drawn as "$900".
- A slip in a summary can't be fixed once it's accepted, however soon that is, so it goes into the record. Posts that an earlier release let someone fix after a reply stay as they were fixed, and nothing says that the fix came after it.
- The email about a turn begins with the dispute's question, and doesn't say who wrote that. So anyone who joins can have the site mail their words, or a link, to a member.
- Someone who is disabled when that email falls due never gets it, even once they're enabled again.
- Someone whose invitation to the group has expired can't join with that address until staff invite them again.
- A dispute has no largest size. Accounts that work together can add thousands of points, tries or handovers, and each save in that dispute then holds up other saves for longer. Nor is there a limit to a post's fixes, and a reader who opens its earlier wordings is sent them all.
- Drafts that were sent before next steps kept their names show the sides' current names, so a new name still changes how those read, even in a signed agreement.
- An earlier release can't open data that has something it didn't know of, such as a draft, a fix or a draft's names, so going back takes a backup.
- For now, staff can't take words down. They can close the dispute and disable the author, but the words stay readable.

## What's proved
An *exchange* is one point and the tries at summarizing it. A *drafting* is the drafts of an agreement that take the place of one rebuttal. A dispute's *revision* is the number by which an outdated screen is known.

**No request or background job can break these rules,** which the store also checks at each save:
- Only a point's speaker accepts or returns its summary, until the third return. After that only the moderator decides.
- Only the listener writes a summary, and they never decide on it. There's no verdict without a summary.
- Only the one person whom an exchange waits on adds to it, and nobody does once its summary is accepted or its dispute has ended.
- A rebuttal comes from the last point's listener, and only after their summary was accepted and any drafting was set aside.
- A position, point, summary, verdict or ending is saved under its author's account, and is never removed, or changed except by a fix.
- A fix changes only the wording of a point or a summary. Only its author makes one, within ten minutes of posting, and never in a dispute that has ended.
- A point's words never change once a summary of it is saved, nor a summary's once it's accepted, returned or ruled on.
- Each wording that a fix replaces is kept, and is never changed or removed. No earlier wording is made up.
- Only the invited opponent declines, before taking a side. Only someone who has a side withdraws. Only the side whose rebuttal is unlocked can say that they're persuaded or still differ, and not during a drafting.
- Only the moderator, or staff who have no side, can close a dispute or replace its moderator.
- Each change of moderator adds one handover, which names who made it and both moderators. No other is ever added, and none is changed or removed.
- A proposal comes from the side whose rebuttal is unlocked, once each side has had a summary accepted. There's at most one for each rebuttal. Only the person whom the drafting waits on adds to it, and nobody does once it's set aside.
- A draft is saved under its author's account, with just their signature, or with none if they're the moderator. Only a side adds a signature, and only their own. A new draft is saved with the names that both sides have at that moment. No draft or signature is ever changed or removed, and nor are those names.
- The sides send up to three drafts. The moderator can only be asked at the third, and only then writes a fourth.
- A dispute ends in an agreement just when both sides have signed its last draft.
- Every change to a dispute, its exchanges or its drafts raises its revision.
- Only a reader marks a summary, and only one that's accepted.
- Nobody writes or removes another's notes, marks or choice about mail, and only staff set another's name.

**Moves.** A dispute waits on someone until it ends. A move goes through just when that person makes it, it's the move that's awaited, it brings the current revision, and its text isn't blank or too long. It's saved as typed, and the turn passes to the right person for the right task.

An ending other than an agreement goes through just when the person may choose it and brings the current revision. It's saved as chosen. A new dispute is saved as proposed, and waits on the opponent. A handover needs the current revision, and goes to the person who was named.

**Drafting.** Proposing, amending, asking the moderator, writing their draft, signing and setting aside each go through just when it's that person's turn, the revision is current, and the rules above allow it. An amendment also has to differ from the draft, and what counts as different is only tested. A draft is saved as it was sent, and the turn passes to the right person. Setting aside gives the rebuttal back to the side who had it. A draft's limits are part of its type.

**Fixes.** A fix goes through just when the rules above allow it, its wording is within the limits and differs from the saved one, and the author was editing the latest wording. It's saved as typed. It changes nobody's turn, and doesn't move an email that's due. It's only tested that a fix sends no email itself, that it leaves the lists in their order, and what each refusal says.

**Marks.** A reader's mark on an accepted summary goes through, and so does taking one back, whatever part they now have. It's saved as asked.

**Disabling.** Nobody disables the moderator of an open dispute in which they have a side, and that check refuses nobody else. An invited opponent can still do so before taking the side. Disabling or enabling someone changes no dispute, exchange or draft, and so no turn. The compiler checks that only one function does either.

**The saved history.** A dispute's points are numbered from 1 and come from each side in turn, and every one but the latest has an accepted summary. Every change is proved to keep that true. Rows that another release saved are checked when a new one starts.

**What a reader is sent** for a dispute has its current revision, and each of its exchanges once, in order, with the saved words under their authors' names. Each accepted exchange, and no other, comes with the last summary before its verdict, who gave that verdict, and whether it was a ruling. A point is marked as cut short just when its dispute has ended and no summary of it was accepted. Which sentence it then gets is only tested. The function with which the page picks the summary to ask about picks the last one too.

A post is marked as fixed just when it has an earlier wording, and a member who asks is sent every one. It's only tested that they're in order, that no others come with them, and who is offered the button and for how long.

Each draft comes once, in order, with the exchange that it followed, and has its saved words, names, author and signatures. What became of it is only tested. A member is sent a record just when the dispute has ended. The dispute and its record have an agreement just when it ended in one, and that's its last draft, word for word and with its saved names. The rest of a record is only tested.

**Notes.** Nobody learns anything about another member's notes, even from a refusal, by reading or saving notes, reading or listing disputes, or reading a record, a post's earlier wordings or the listeners' table. The compiler checks that only one function can open saved notes, and that one is proved to open only the caller's own.

That the sides and the moderator are three different people is part of a dispute's type.

## Where the proofs stop
- They take Stet's store and its sign-in on trust. A full disk can still refuse a valid move.
- They're about accounts, and one person may have several. The compiler checks that no job uses the store's way of acting as a member.
- They say nothing of a call that panics, which saves nothing. That a valid move doesn't panic is only tested.
- They end at a call's arguments and its result. That the page draws what it's sent, including the view of accepted summaries, the names in a next step, what changed in a draft, and a record's printout and plain text, and that it sends back what was typed with the revision that was on the screen, are only tested.
- A current revision doesn't show that someone has read the latest wording, since an open screen updates itself. So a verdict brings the revision at which that tab first asked for it, or last warned of a change. That the page does this is only tested.
- The proof about notes covers the calls in src/privacy.stet, and not how long they take.

## What's only tested
Everything else. That includes moves made at once, lost replies and restarts, when a new dispute or a handover is let through, how the question, the positions, whose turn it is, who is disabled, the count of returns, handovers and marks are shown, the lists, the listeners' figures, which names count as the same, that a name needs a letter or a digit, that an ending works at the first try, that staff can't rename someone who has joined, and mail. So is that someone who is disabled can use nothing, that no other call gives away a member's notes, and that no reply tells a visitor about a dispute or a member about another's email address. That a new name is nobody else's is also checked at each save.

## Finding your way
- src/exchange.stet, src/drafting.stet and src/dispute.stet are the heart of it: the stages, and whose turn it is.
- src/state.stet has the tables, and applies src/exchange_rules.stet, src/fix_rules.stet, src/drafting_rules.stet and src/dispute_rules.stet.
- src/moves.stet and src/agreements.stet have the moves, and src/fixes.stet the fixes. src/minutes.stet is a dispute's record, and src/listeners.stet is the listeners' table.
- src/history.stet, src/move_spec.stet, src/drafting_spec.stet, src/fix_spec.stet, src/transcript_spec.stet and src/privacy.stet say what's proved of the saved history, a move, a fix, what a reader is sent, and notes.
- src/access.stet says who may see and do what, and src/routes.stet lists the files that the page calls.
- src/people.stet disables and enables accounts, and keeps the copy of who is disabled that the queries read.
- site/src/presses.stet says which press is stopped by which change.
- site/src/app.stet lists the screens, and share/ has what both the page and the server use.

The page uses Stet's look, tabs, dialog, toasts, combobox, relative times, avatars, icons, data_table and diff_view. Disputes are listed as cards and not in a data_table, since each is read as a question with two sides, and has no columns to compare. The staff's list of accounts is the starter's. The ways to end a dispute aren't in a menu, so that "I'm persuaded" is in plain sight. A draft's lines aren't in a sortable, since they keep the order that they're written in, and each is a field in which a finger has to select text. A fix is typed in its post's place and not in a dialog, which a phone's keyboard would crowd. Earlier wordings are shown whole and not in a diff_view, so that each can be read as it was posted.

## Putting it online
Stet's pages are experimental. Anyone who can reach the server can join and read every dispute, unless share/joining.stet says otherwise.

For a hosting service, run `stet release --verify --target x86_64-linux-gnu` and then `stet deploy docker`, which adds a Dockerfile and out/backup. Ship everything in out/, and give it these settings. `stet doc DEPLOY BACKUPS` has the rest.
- HOST=0.0.0.0 serves other machines, and PORT is 8080 by default. HOSTS lists the names that people call it by, separated by commas, such as notes.example.com or a router's nas.lan or nas.fritz.box. The server refuses any other, apart from an address or a local name such as localhost.
- STET_BEHIND_PROXY=https says that a proxy in front of it handles TLS. With no proxy, as on a local network, set it to `none`. Passwords and cookies then travel unencrypted.
- DATA is the folder that it saves in, which has to be on a disk that lasts. After the first start, set DATA_THERE=1, so that it won't start empty if that disk is missing. Back it up with `out/backup --from FOLDER --to NEW_FOLDER`, and never with cp.
- ADMIN_EMAIL and ADMIN_PASSWORD add an admin. Use an address that's yours, since its mail can reset the password. If no admin can sign in, a new address adds another.
- SMTP is the mail relay's HOST:PORT, and SMTP_LOGIN is user:password@HOST if it needs a login. MAIL_FROM is the sender's address, and SITE_URL is where a mail's links lead.
