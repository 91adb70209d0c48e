# Say It Back First

A place for a group's disagreements, where you may answer someone only after they agree that you've summarized their point fairly. Two members take the sides, and a third rules if three summaries are returned. Everyone else reads along live, in full or as just the accepted summaries. Members also have private notes for an answer that's still locked, an email when it's their turn, and a table of who has listened well. NOTES.md has the rules and the open questions.

    stet run --watch    # serves it at http://127.0.0.1:8081, with no settings, and prints its mail
    stet test           # runs the tests, which need Node 22.15 or later and Chromium
    stet prove          # proves the claims

To try it, join as three people, with the codes that it prints. An admin is optional, and comes from the settings below. Admins give out roles, and can demote or disable each other.

## What's proved
No mutation or job can break these rules, which the store also checks at each save:
- Only a point's speaker accepts or returns its summary, until the third return. After that only the moderator decides.
- Only the listener writes a summary, and they never decide on it. There's no verdict without a summary.
- Only the one person whom an exchange waits on adds to it, and nobody does once it's accepted or its dispute has ended.
- A rebuttal comes from the last point's listener, and only after their summary was accepted.
- A position, point, summary, verdict or ending is saved under its author's account, and is never changed or removed.
- Only the moderator, or staff who have no side, can replace the moderator.
- Nobody writes or removes another's notes or marks.

It's also proved that a dispute waits on someone until it ends, and that the check of whose turn it is lets that person through. That their move is then saved as they typed it is only tested. The proofs take Stet's store on trust.

That the sides and the moderator are three different people is part of a dispute's type. The compiler checks that only one function can open saved notes, and that one is proved to open only the caller's own.

## What's only tested
Everything else. That includes all that the page shows, outdated screens, moves made at once, lost replies and restarts, who may end a dispute and how, the history of handovers, who may mark a summary, the listeners' figures, names and mail. So is that no reply tells a visitor about a dispute, or a member about another's notes or email address.

## Finding your way
- src/exchange.stet and src/dispute.stet are the heart of it: the stages, and whose turn it is.
- src/state.stet has the tables, and applies src/exchange_rules.stet and src/dispute_rules.stet.
- src/access.stet says who may see and do what, and src/routes.stet lists the files that the page calls.
- site/src/app.stet lists the screens, and share/ has what both the page and the server use.

The page uses Stet's look, tabs, dialog, toasts, combobox, relative times, avatars, icons, data_table and diff_view. Disputes are listed as cards and not in a data_table, since each is read as a question with two sides, and has no columns to compare. The staff's list of accounts is the starter's. The ways to end a dispute aren't in a menu, so that "I'm persuaded" is in plain sight.

## Putting it online
Stet's pages are experimental. Anyone who can reach the server can join and read every dispute, unless share/joining.stet says otherwise.

For a hosting service, run `stet release --verify --target x86_64-linux-gnu` and then `stet deploy docker`, which adds a Dockerfile and out/backup. Ship everything in out/, and give it these settings. `stet doc DEPLOY BACKUPS` has the rest.
- HOST=0.0.0.0 serves other machines, and PORT is 8080 by default. HOSTS lists the names that people call it by, separated by commas, such as notes.example.com or a router's nas.lan or nas.fritz.box. The server refuses any other, apart from an address or a local name such as localhost.
- STET_BEHIND_PROXY=https says that a proxy in front of it handles TLS. With no proxy, as on a local network, set it to `none`. Passwords and cookies then travel unencrypted.
- DATA is the folder that it saves in, which has to be on a disk that lasts. After the first start, set DATA_THERE=1, so that it won't start empty if that disk is missing. Back it up with `out/backup --from FOLDER --to NEW_FOLDER`, and never with cp.
- ADMIN_EMAIL and ADMIN_PASSWORD add an admin. Use an address that's yours, since its mail can reset the password. If no admin can sign in, a new address adds another.
- SMTP is the mail relay's HOST:PORT, and SMTP_LOGIN is user:password@HOST if it needs a login. MAIL_FROM is the sender's address, and SITE_URL is where a mail's links lead.
