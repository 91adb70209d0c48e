# Notes

## Open questions about the spec
None.

## Rules that must always hold
An *exchange* is one point and the attempts to summarize it. Its *speaker* made the point, and its *listener* is the other side. A *drafting* is the drafts of an agreement that take the place of one rebuttal. A *fix* gives a point or a summary a new wording, and adds nothing to its exchange.

1. Only the person who made a point can accept or return its summary, until the third return. From then on only the moderator can.
2. Every exchange waits on exactly one person, and nobody else can add to it. It stops waiting when its summary is accepted or its dispute ends.
3. No rebuttal is posted before the summary that it depends on is accepted. The listener posts it, so the roles swap.
4. Only the listener writes a summary, and nobody accepts their own.
5. The two sides and the moderator are three different people.
6. Nobody's words are put in someone else's name, and nothing that has been posted is removed, or changed except by a fix. That includes handovers, drafts and signatures, which can't be fixed.
7. A dispute is ended only by someone who may end it in that way, and stays as it ended.
8. Neither side can replace the moderator, even if they're staff. Nobody disables the moderator of an open dispute in which they have a side. For that, the opener has a side from the start, and the opponent once they've taken it.
9. Nobody else can read or change your notes, not even an admin.
10. Every change to a dispute, its exchanges or its drafts raises its revision. A move, an ending or a handover from a screen with another revision is refused, so nobody accepts a summary or signs a draft that they haven't seen.
11. The view of accepted summaries has, for each accepted exchange and no other, the summary that the verdict was on and who gave it.
12. Disabling or enabling an account never changes whose turn it is, or anything that was posted.
13. In both views, a reader can tell when a dispute ended on a point that had no accepted summary.
14. An agreement is exactly one draft, word for word, that both sides signed themselves. It never changes afterwards. A moderator never signs.
15. An open dispute waits on exactly one person, and drafting never gives the rebuttal to the other side. Nobody rebuts, is persuaded or still differs until the drafting is set aside.
16. The accepted summaries and the record show no draft but a signed agreement. A record has none of the points' words, and nobody's notes or email address.
17. Only its author can fix a post, and every earlier wording stays readable.
18. A fix never changes whose turn it is.
19. Once a post has had a reply, its words never change.
20. Nobody's verdict lands on a wording that took the place of the one they were judging, without a warning first.
21. No change of name alters whom a next step named when it was sent. Only drafts from before names were kept are left out.

| Who | May see | May do |
|-|-|-|
| A visitor | Nothing of the group | Join or sign in |
| A member | Every dispute in full, the record of each that has ended, everyone's name and figures as a listener, and their own notes | Start a dispute, keep notes, and mark an accepted summary as helpful in a dispute that they have no part in |
| A side | The same | Take their turn, fix their own point or summary, or withdraw |
| A dispute's moderator | The same | Rule after the third return, write a draft or set the matter aside when asked, hand over to someone else, or close the dispute |
| Staff | Email addresses too | Invite, enable and disable members, but not disable their own moderator. Replace the moderator of, or close, a dispute in which they have no side |
| An admin | The same as staff | The same, and give out roles |

## Other rules
- **The group** is everyone with an account. Anyone who confirms an email address can join.
- **Starting.** The opener names the question, their position, an opponent and a moderator. The opponent states a position or declines, and then the opener makes the first point.
- A dispute has one named moderator, whom the opponent sees before taking a side. They aren't asked first, but can hand the dispute over.
- Someone who is disabled, or hasn't accepted their invitation to the group, can't be named as an opponent or a moderator.
- A member can have five unanswered invitations out at once, since each one sends mail. They can start 20 disputes in any 24 hours, counting those that have ended.
- **Turns.** A return needs a correction, and a ruling needs a reason. Any character but a space counts as one, even one that doesn't show. Returns are counted afresh for each point. A listener may send the same summary again.
- No turn has a deadline.
- **Rulings.** The moderator rules that the latest summary is fair, which accepts it, or that it isn't. In that case it's written again and goes straight back to the moderator. The choice never returns to the speaker, even if they've changed their mind.
- **Fixing.** The author of a point or a summary can fix it any number of times, until it has had a reply or ten minutes have passed since it was first posted. The new wording has the old one's limits, and has to differ from it, if only by a space. The post keeps its place and its time.
- A point has had a reply once a summary of it is sent, and a summary once it's accepted, returned or ruled on. The button then goes, and a fix is told "You can't fix a post once it has had a reply." Nothing in a dispute that has ended can be fixed either. A late fix, an ended dispute and an accepted summary each have their own refusal, which comes first. Fixes that an earlier release allowed after a reply stay.
- A fix uses no return, doesn't count among the listeners' figures, doesn't move its dispute in the lists, and neither sends nor puts off an email.
- "Everything said" marks a fixed post "Fixed", and any member can open its earlier wordings there, oldest first. The accepted summaries and the record have just the latest wording.
- A fix leaves what others are typing in their forms. Someone who is summarizing the fixed point can send as usual.
- Once a tab has asked someone for a verdict, a fix to that summary stops their next verdict there once, whatever else the tab is doing, and even if they've reloaded it or been to another screen. So does any other change to the dispute, such as a handover. A fix from before their turn began doesn't stop them.
- **Ending.** In place of a rebuttal, a side can say that they're persuaded or that they still differ. Either side can withdraw at any time, even just after a rebuttal or ahead of a ruling. No ending carries a message, since that would be an answer which nobody has to summarize.
- Each of those, declining and closing works at the first try, unless the screen is outdated or the dispute changes while "End this dispute?" is open.
- If a dispute has ended on a point that has no accepted summary, a line under that point says that it ended before any summary was written, or while waiting for a ruling, or else before one was accepted. The accepted summaries say whose point is missing, with none of its words or its summaries'.
- **Proposing.** In place of a rebuttal, a side can propose an agreement, once each side has had a summary accepted or ruled fair. A side who tries sooner is told "You both have to be said back first.", whoever's turn it is. While they can't propose, the button is off, with the reason beside it.
- A draft has one to ten lines, none blank, and a line may have line breaks in it. Each is under "We agree", "We still differ" or "Next steps", and keeps its order there. A next step is for one side or both. A heading with no lines isn't shown. A side who sends a draft signs it.
- A next step keeps the name that each taker had when its draft was sent. If theirs is now different in any way, that follows, as in "bo (now The committee): Pay $600 for the fence", wherever the draft is shown, printed or copied. An amendment or a moderator's draft has the names of its own time, so a comparison with the last draft shows a new one. Drafts from before names were kept show the current ones.
- **Answering.** The other side signs the draft, amends it or sets it aside, with no message. They're asked to confirm a signature. The second signature ends the dispute.
- An amendment is a new draft, which only its sender has signed, and its reader is shown what changed. It has to differ from the draft that it answers in more than spacing. Another order, heading or taker of a step is enough, and so is going back to an earlier draft. A new name alone isn't.
- Setting aside returns the turn to the side whose rebuttal was unlocked. Nobody can propose again until another summary is accepted, and drafts are then counted afresh.
- **The moderator's draft.** The third draft can't be amended, but its reader can ask the moderator, who writes a draft or sets the matter aside. The moderator starts from a copy of the third, and needn't change it. Their draft has no signature. It goes to the side who asked and then to the other, and each can only sign it or set it aside.
- A draft isn't a point, so it isn't summarized, marked or counted among the listeners' figures. Withdrawing or closing during a drafting leaves no agreement.
- **Reading.** "Everything said" has every draft in its place, with its author, who signed it and what became of it. A signed agreement comes first in both views. Its dispute is listed under "Agreed" as well as "Ended".
- **The record** of an ended dispute can be printed, or copied as plain text. It has the question, the sides and their positions, the last moderator, the ending and its date, any agreement, the accepted summaries, and any sentence about a missing last point. The date is the day in the reader's time zone. In the copy, whatever follows a line break in someone's words is indented, so that it can't pass for a part of the record.
- An ended dispute with no accepted summary says "No summary was accepted.", on its screen and in its record.
- **Handing over.** Each change of moderator is shown in the dispute, with who made it.
- **Disabling.** A side who is staff can disable the other side, and can enable their moderator.
- While a dispute waits on someone who is disabled, that's added wherever it says whom it waits for: on its screen, in the lists, and in the refusal of a move out of turn. Its screen also gives the way out. For a moderator, staff who have no side can name another. For a side or an invited opponent, the moderator can close the dispute, or the other side can withdraw.
- While a dispute is open, its Moderator panel marks a disabled moderator, whoever's turn it is.
- **Marks and notes** can still be changed after a dispute has ended. A reader who becomes its moderator keeps their marks, and can take them back, but can give no more while they moderate it.
- **Listeners.** The table has those who have had a side or given a ruling. An invitation counts once the other side is taken, and a summary that was ruled fair counts as accepted.
- **Mail.** Someone whose turn has waited for ten minutes gets one email about it, unless they've turned that off.
- **Names.** Names are compared by just their visible letters and digits, with accents, ignoring capitals. So "A nn" and "ann." are ann's, and "Ánn" isn't. A symbol that's another way to write letters, such as Ⓐ or ™, counts as those letters. Nobody can take another's name. A name needs at least one letter or digit, and can't have a character that overrides the direction of writing. Names that an earlier release let in are kept. A new name shows on earlier posts and signatures too, and everywhere else but in a next step.
- **Lengths,** in characters: a name 100, a question, a position or a search 160, a point 3,000, a summary 1,500, a correction or a reason 1,000, a line of a draft 300, and notes 3,000.
