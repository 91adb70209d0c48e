# Notes

## Rules that must always hold
An *exchange* is one point and the tries at summarizing it. Its *speaker* made the point, and its *listener* is the other side. A *post* is a point or a summary, and a *fix* gives one a new wording. A *verdict* accepts, returns or rules on a summary. A *drafting* is the drafts of an agreement that take the place of one rebuttal.

1. Only the speaker can accept or return a summary, until the third return. From then on only the moderator decides.
2. An open dispute waits on exactly one person, and nobody else can add to its exchange or its drafting. Nobody adds to an exchange once its summary is accepted. Neither a fix, nor disabling or enabling an account, changes whose turn it is.
3. No rebuttal is posted before the summary that it depends on is accepted. The listener posts it, so the roles swap, and a drafting never gives it to the other side. Nobody rebuts, is persuaded or still differs until a drafting is set aside.
4. Only the listener writes a summary, and nobody accepts their own.
5. The two sides and the moderator are three different people.
6. Nobody's words are put in someone else's name. Nothing that's said or done in a dispute, including a handover, a draft or a signature, is ever removed or changed. The one exception is that a post's author can fix it until it has had a reply, and every earlier wording then stays readable.
7. A dispute is ended only by someone who may end it in that way, and stays as it ended.
8. Neither side can replace the moderator, even if they're staff. Nobody disables the moderator of an open dispute in which they have a side. For that, the opener has a side from the start, and the opponent once they've taken it.
9. Nobody else can read or change your notes, not even an admin.
10. Nobody gives a verdict on a wording, or signs a draft, that has taken the place of the one they were reading, without a warning first. For that, every change to a dispute, its exchanges or its drafts raises its revision, and a move, an ending or a handover that brings another revision is refused.
11. The view of accepted summaries has, for each accepted exchange and no other, the summary that the verdict was on and who gave it. In both views, a reader can tell when a dispute ended on a point that had no accepted summary.
12. An agreement is exactly one draft, word for word, that both sides signed themselves, and it never changes. A moderator never signs. No change of name alters whom a next step named when it was sent, unless its draft is from before names were kept.
13. The accepted summaries and the record show no draft but a signed agreement. A record has none of the points' words, and nobody's notes or email address.

| Who | May see | May do |
|-|-|-|
| A visitor | Nothing of the group | Join, by confirming an email address, or sign in |
| A member | Every dispute in full, the record of each that has ended, everyone's name and figures as a listener, and their own notes | Start a dispute, keep notes, and mark an accepted summary as helpful in a dispute that they have no part in |
| A side | The same | Take their turn, fix their own point or summary, or withdraw |
| A dispute's moderator | The same | Rule after the third return, write a draft or set the matter aside when asked, hand over to someone else, or close the dispute |
| Staff | Email addresses too | Invite, enable and disable members, but not disable their own moderator. Replace the moderator of, or close, a dispute in which they have no side |
| An admin | The same as staff | The same, and give out roles |

## Other rules
### Starting and taking turns
- An invited opponent sees who the moderator is before they take a side or decline. The moderator isn't asked first.
- Someone who is disabled, or hasn't accepted their invitation to the group, can't be named as an opponent or a moderator.
- A member can have five unanswered invitations out at once, since each one sends mail. They can start 20 disputes in any 24 hours, counting those that have ended.
- A return needs a correction, and a ruling needs a reason. Returns are counted afresh for each point. A listener may send the same summary again.
- The moderator rules that the latest summary is fair, which accepts it, or that it isn't. In that case it's written again and goes straight back to the moderator.
- No turn has a deadline. Someone whose turn has waited for ten minutes gets one email about it, unless they've turned that off.

### Fixing
- A post can be fixed any number of times in the ten minutes after it was first posted. A change of one space is enough. The post keeps its place and its time, and the fix counts neither as a return nor among the listeners' figures. It sends no email, and doesn't move its dispute in the lists.
- The button goes once a post can't be fixed. A form that's still open is told the first of these that applies: that ten minutes have passed, that the dispute has ended, that the summary was accepted, or "You can't fix a post once it has had a reply."
- "Everything said" marks a fixed post "Fixed", and any member can open its earlier wordings there, oldest first. The accepted summaries and the record have just the latest wording. What others are typing stays in their forms.

### Presses that are stopped
A stopped press saves nothing, says that the dispute has changed, and keeps what was typed. The next one goes through.
- A verdict is stopped by any change since that tab first asked for it, whatever else the tab is doing, and even after a reload or a visit to another screen. Each tab stops it once.
- Any other turn is stopped by a change that arrives during that turn, and a handover by one that arrives while its dialog is open, unless it comes during a save of the person's own. But a summary of a point that has been fixed is only stopped on a screen that's behind.
- An ending other than an agreement is only stopped on a screen that's behind, or by a change while "End this dispute?" is open.
- A fix is only stopped by another fix to the same post, and its author is then shown the other wording.

### Ending
- An opponent can only decline before taking a side. Either side can withdraw at any time, even just after a rebuttal or ahead of a ruling. No ending carries a message, since that would be an answer which nobody has to summarize.
- If a dispute has ended on a point that has no accepted summary, a line under that point says that it ended before any summary was written, or while waiting for a ruling, or else before one was accepted. The accepted summaries say whose point is missing, with none of its words or its summaries'.
- An ended dispute with no accepted summary says "No summary was accepted.", on its screen and in its record.
- The record has the question, the sides and their positions, the last moderator, the ending and its date, any agreement, the accepted summaries, and any sentence about a missing last point. The date is the day in the reader's time zone. In the copy, whatever follows a line break in someone's words is indented, so that it can't pass for a part of the record.

### Agreements
- A side who proposes before each has had a summary accepted or ruled fair is told "You both have to be said back first.", whoever's turn it is. While they can't propose, the button is off, with the reason beside it.
- A draft has one to ten lines, none blank, and a line may have line breaks in it. Each is under "We agree", "We still differ" or "Next steps", and keeps its order there. A next step is for one side or both. A heading with no lines isn't shown. A draft isn't summarized, marked or counted among the listeners' figures.
- If a next step's taker now has a name that differs in any way, that follows the old one, as in "bo (now The committee): Pay $600 for the fence", wherever the draft is shown, printed or copied. Each draft has the names of its own time, so a comparison with the last draft shows a new one.
- The other side signs a draft, amends it or sets it aside, with no message. They're asked to confirm a signature.
- An amendment is a new draft, and its reader is shown what changed. It has to differ from the draft that it answers in more than spacing. Another order, heading or taker of a step is enough, and so is going back to an earlier draft. A new name alone isn't.
- After a drafting is set aside, nobody can propose until another summary is accepted, and drafts are then counted afresh.
- The third draft can't be amended, but its reader can ask the moderator, who starts from a copy of it and needn't change that. The moderator's draft goes to the side who asked and then to the other, and each can only sign it or set it aside.
- "Everything said" has every draft in its place, with its author, who signed it and what became of it. A signed agreement comes first in both views. Its dispute is listed under "Agreed" as well as "Ended".

### People
- Names are compared by just their visible letters and digits, with accents, ignoring capitals. So "A nn" and "ann." are ann's, and "Ánn" isn't. A symbol that's another way to write letters, such as Ⓐ or ™, counts as those letters. Nobody can take another's name. A name needs at least one letter or digit, and can't have a character that overrides the direction of writing.
- While a dispute waits on someone who is disabled, that's added wherever it says whom it waits for: on its screen, in the lists, and in the refusal of a move out of turn. Its screen also gives the way out. For a moderator, staff who have no side can name another. For a side or an invited opponent, the moderator can close the dispute, or the other side can withdraw.
- While a dispute is open, its Moderator panel marks a disabled moderator, whoever's turn it is. A side who is staff can enable them.
- Marks and notes can still be changed after a dispute has ended. A reader who becomes its moderator keeps their marks, but can give no more while they moderate it.
- The listeners' table has those who have had a side or given a ruling. An invitation counts once the other side is taken, and a summary that was ruled fair counts as accepted.

### Lengths
In characters, a name can have 100, a question, a position or a search 160, a point 3,000, a summary 1,500, a correction or a reason 1,000, a line of a draft 300, and notes 3,000.
