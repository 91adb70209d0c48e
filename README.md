# Say It Back First

This is a web app for a group's disagreements. You may answer someone only after they agree that you've summarized their point fairly.

Two members take the sides of a question, and a third is their moderator, who rules if three summaries of a point are returned. Everyone else reads along, in full or as just the accepted summaries. The sides can end a dispute by signing an agreement, and anyone can then print its record. NOTES.md has the rules in full, and AGENTS.md says where things are in the code.

## Try a dispute
Start the server. It needs no settings, and prints its mail in place of sending it.

    stet run --watch

Open http://127.0.0.1:8081 and press **Create an account**. Enter `ann@example.com`, the name `ann` and the password `a-password`, and press **Join**. Type in the code that the server prints, and press **Join** again. Then press **Sign out**, and join in the same way as `bo` and as `mo`.

Take these steps in order, signed in as the person on the left. A dispute that's waiting on you is at the top of your first screen. If you give each person a browser profile of their own, you can watch their screens change.

| Who | Does this |
|-|-|
| ann | Press **Start a dispute**. Ask `Should we keep bees?`, and give the position `Yes, two hives`. Choose bo as the other side and mo as the moderator, and press **Send the invitation**. |
| bo | Open the dispute, give the position `No, not near the school`, and press **Take the other side**. |
| ann | Write `Bees would double our harvest.` and press **Post your point**. |
| bo | You can't answer yet. Write `You like honey.` and press **Send summary**. |
| ann | Press **Not quite**, write `It's about the fruit.` and press **Return summary**. |
| bo | Change your summary to `You want more fruit.` and press **Send summary**. |
| ann | Press **Yes, that's my point**. |
| bo | Your rebuttal is unlocked. Write `Children could be stung.` and press **Post your rebuttal**. |

The roles have now swapped, and ann's screen says "Your turn to say the point back". Under **Accepted summaries**, anyone can read this:

    ann's point, as bo put it
    You want more fruit.
    Accepted by ann

Members can also fix a typo for ten minutes, keep private notes, mark a summary as helpful, get an email when it's their turn, and see who has listened well. An admin is optional, and comes from the settings under "Putting it online". Admins give out roles, and can demote or disable each other.

## What's proved
`stet prove` proves these for every input. An *exchange* is one point and the tries at summarizing it. A dispute's *revision* is a number that each change raises, so that an outdated screen can be refused.

**The brief's three rules.** No request or background job can break them, and the store also checks them at each save.
1. Only the person who made a point can accept or return its summary, until the third return. After that only the moderator decides.
2. Every exchange waits on exactly one person, and nobody else can add to it. Nobody can once its summary is accepted or its dispute has ended.
3. No rebuttal is posted before the summary that it depends on is accepted. It comes from the person who wrote that summary, and only once any drafts of an agreement have been set aside.

**The store's other rules** are proved and checked in the same way.
- Only the other side summarizes a point, and they never decide on their own summary.
- Whatever is said in a dispute is saved under its author's account, and is never removed. Only a fix changes it: an author can reword a point or a summary for ten minutes, until it has had a reply or the dispute ends. Every earlier wording is kept.
- Only the invited opponent declines, and only a side withdraws. Only the side whose rebuttal is unlocked can be persuaded, still differ or propose an agreement.
- Only the moderator, or staff who have no side, can close a dispute or replace its moderator. Each replacement is kept, with who made it.
- The sides send up to three drafts in turn, and the moderator a fourth only if asked. A side signs their own draft, nobody signs for another, and a moderator never signs. A dispute ends in an agreement just when both sides have signed its last draft, which keeps the names that they had when it was sent.
- Every change to a dispute raises its revision.
- Only an accepted summary is marked as helpful, and never by a side or the moderator. Nobody changes another's notes, marks or choice about mail, and only staff set another's name.

**What's allowed goes through,** and is saved as it was sent.
- A move goes through just when it's the awaited one, from the awaited person, with the current revision and a valid text. The turn then passes to the right person. The same goes for each step toward an agreement that its rules allow, and setting drafts aside gives the rebuttal back to the side who had it.
- An ending goes through just when the person may choose it and has the current revision.
- A fix goes through just when its author may make it, and it's a valid change to the latest wording. It changes nobody's turn, and doesn't move an email that's due.
- A reader can mark an accepted summary, and anyone can take their mark back.

**Readers are sent what was saved.**
- They get each exchange and draft once and in order, with its words, names and signatures.
- Each accepted exchange, and no other, comes with its last summary, who accepted it, and whether that was a ruling.
- A point is marked as cut short just when its dispute ended with no summary of it accepted. A post is marked as fixed just when it has earlier wordings, and a member who asks is sent them all.
- A dispute has a record just when it has ended. Both have an agreement just when it ended in one, and that's its last draft, word for word.

**These hold too.**
- The sides and the moderator are three different accounts, and the points come from each side in turn.
- Nobody disables the moderator of an open dispute in which they have a side. Disabling or enabling someone changes no dispute.
- Nobody learns anything about another member's notes, even from a refusal, by using their own notes, or by reading disputes, records or the listeners' table.

## Where the proofs stop
- They take Stet's store and its sign-in on trust. A full disk can still refuse a valid move.
- They're about accounts, and one person may have several. The compiler checks that no job uses the store's way of acting as a member.
- They say nothing of a call that panics, which saves nothing.
- They end at a call's arguments and its result, so they don't cover what the page draws or sends.
- A current revision doesn't show that someone has read the latest wording, since an open screen updates itself. So the page holds on to an earlier one, as site/src/presses.stet explains.
- The proof about notes covers the calls in src/privacy.stet, and not how long they take.

## What's only tested
Everything else is left to `stet test`, which needs Node 22.15 or later and Chromium.
- **The page.** Tests check that it draws what it's sent and sends back what was typed, and which presses a change stops. They follow the example above, and read back both views, the drafts and the record.
- **Faults.** Tests send moves at the same time, lose replies and restart the server. They also show that a valid move doesn't panic.
- **Refusals.** Tests check what each one says, when a new dispute or a handover is let through, and what counts as a change to a draft.
- **The rest of what's sent.** Tests cover the question, the positions, whose turn it is, who is disabled, the returns, handovers and marks, what became of a draft, why a point was cut short, the rest of a record, the lists and the listeners' figures.
- **Fixes.** Tests check who is offered the button and for how long, and that a post's earlier wordings come in order with no others. They also check that a fix sends no email and leaves the lists in their order.
- **Names.** Tests check which names count as the same, that one needs a letter or a digit, and that staff can't rename someone who has joined. The store also checks at each save that a new name is nobody else's.
- **Access.** Tests check that someone who is disabled can use nothing, that no other call gives away notes, and that no reply tells a visitor about a dispute, or a member about another's email address.
- **Mail.** Tests check who is sent each email, and when.

## Limits
- An admin who has a side can make a friend staff, or invite a second address of their own as staff. That account can then take over as moderator and rule. A group has to trust its admins. The handover is shown on the dispute's screen, but not in its record.
- An invited opponent who is staff can disable the moderator before taking the side, and a side who is staff can disable the other side.
- Disabling an admin doesn't end the invitations that they sent, and People doesn't say who sent one. They can come back through one to a second address, as an admin, so look over the open invitations when you disable someone.
- Look-alike letters, such as a Cyrillic А for A, make different names, so one member can still look like another. Names that an earlier release let in are kept, even if they read as another's or show nothing.
- A name that's given up is free at once, and a new name shows on earlier posts and signatures. So a member can take a name that another has just dropped, and two sides can swap theirs.
- Outside names, characters that don't show count as words. One is enough for a correction or an amendment, and one that overrides the direction of writing can have "$009" drawn as "$900".
- A slip in a summary can't be fixed once it's accepted, however soon that is, so it goes into the record. Posts that an earlier release let someone fix after a reply stay as they were fixed, and nothing says that the fix came after it.
- The email about a turn begins with the dispute's question, and doesn't say who wrote that. So anyone who joins can have the site mail their words, or a link, to a member.
- Someone who is disabled when that email falls due never gets it, even once they're enabled again.
- Someone whose invitation to the group has expired can't join with that address until staff invite them again.
- A dispute has no largest size. Accounts that work together can add thousands of points, tries or handovers, and each save in that dispute then holds up other saves for longer. Nor is there a limit to a post's fixes, and a reader who opens its earlier wordings is sent them all.
- Drafts that were sent before next steps kept their names show the sides' current names, so a new name still changes how those read, even in a signed agreement.
- An earlier release can't open data that has something it didn't know of, such as a draft, a fix or a draft's names, so going back takes a backup.
- For now, staff can't take words down. They can close the dispute and disable the author, but the words stay readable.

## The page's parts
The page uses Stet's look, tabs, dialog, toasts, combobox, relative times, avatars, icons, data_table and diff_view. Disputes are listed as cards and not in a data_table, since each is read as a question with two sides, and has no columns to compare. The staff's list of accounts is the starter's. The ways to end a dispute aren't in a menu, so that "I'm persuaded" is in plain sight. A draft's lines aren't in a sortable, since they keep the order that they're written in, and each is a field in which a finger has to select text. A fix is typed in its post's place and not in a dialog, which a phone's keyboard would crowd. Earlier wordings are shown whole and not in a diff_view, so that each can be read as it was posted.

## Putting it online
Stet's pages are experimental. Anyone who can reach the server can join and read every dispute, unless share/joining.stet says otherwise.

For a hosting service, run `stet release --verify --target x86_64-linux-gnu` and then `stet deploy docker`, which adds a Dockerfile and out/backup. Ship everything in out/, and give it these settings. `stet doc DEPLOY BACKUPS` has the rest.
- HOST=0.0.0.0 serves other machines, and PORT is 8080 by default. HOSTS lists the names that people call it by, separated by commas, such as notes.example.com or a router's nas.lan or nas.fritz.box. The server refuses any other, apart from an address or a local name such as localhost.
- STET_BEHIND_PROXY=https says that a proxy in front of it handles TLS. With no proxy, as on a local network, set it to `none`. Passwords and cookies then travel unencrypted.
- DATA is the folder that it saves in, which has to be on a disk that lasts. After the first start, set DATA_THERE=1, so that it won't start empty if that disk is missing. Back it up with `out/backup --from FOLDER --to NEW_FOLDER`, and never with cp.
- ADMIN_EMAIL and ADMIN_PASSWORD add an admin. Use an address that's yours, since its mail can reset the password. If no admin can sign in, a new address adds another.
- SMTP is the mail relay's HOST:PORT, and SMTP_LOGIN is user:password@HOST if it needs a login. MAIL_FROM is the sender's address, and SITE_URL is where a mail's links lead.
