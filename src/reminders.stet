// The email that tells someone that it's their turn.
import error
import json { Json }
import smtp
import server/backend { Tx, User }
import server/jobs
import server/mail
import ./access
import ./mail_settings { Mailer }
import ./state { State, database }

// Two people who are both at their screens take their turns sooner than this, and get no mail.
const delay = 10m

export query is_on(user: User, db: State) -> Bool { wants_mail(db, user.id) }

export mutation switch(user: User, edit db: State, is_wanted: Bool) {
  db.wants_mail.put(user.id, is_wanted)
}

fn wants_mail(db: State, user_id: Str) -> Bool { db.wants_mail.get(user_id) else true }

// Call this when a new turn begins. It replaces the last turn's reminder.
pub fn schedule(edit db: State, dispute_id: Str, now: Moment) {
  db.reminders.put(dispute_id, now + delay)
}

data Reminder { dispute_id: Text, person_id: Text }
Reminder is Json { is_saved = true }

data Outbox {}

Outbox is jobs.Queue {
  name = "reminders"
  Value = Reminder
}

pub fn queue_when_due() {
  jobs.when_due(database, db => db.reminders.times(it => it.due), queue)
}

// A dispute owns its jobs, so that this can drop one that's left from an earlier turn.
fn queue(edit db: State, edit tx: Tx, dispute_id: Str) {
  db.reminders.remove(dispute_id)
  Outbox {}.remove_for(edit tx, dispute_id)
  turn = db.turn_in(dispute_id) else return
  Outbox {}.add(edit tx, dispute_id, Reminder { dispute_id, person_id: turn.person_id })
}

// Sends the queued mail until the server stops. account_mail logs what's wrong with the settings.
pub fn send_queued() {
  (mailer, site_url) = (mail_settings.mailer(), mail_settings.site_url()) catch _ { return }
  Outbox {}.run_calls(database, :one_peer, job => send(mailer, site_url, job.value))
}

// A try can come hours late, so each one checks that the mail is still true and still wanted.
fn send(mailer: Mailer, site_url: Href, reminder: Reminder) {
  member = database.members().get(reminder.person_id) else return
  if not access.is_active(member) { return }

  (subject, text) = compose(database.state(), site_url, reminder) else return
  address = smtp.Address.parse_international(member.name)
    else fail jobs.give_up(error.other("a member's address can't be mailed"))
  message = smtp.Mail {
    sender: smtp.Mailbox { name: "Say It Back First", address: mailer.sender },
    to: [smtp.Mailbox { name: "", address }],
    subject,
    text,
  }

  jobs.require_sent(mail.try_send_smtp(mailer.relay, "", message))
}

// Returns the subject and the text.
fn compose(db: State, site_url: Href, reminder: Reminder) -> (Text, Text)? {
  Reminder { dispute_id, person_id } = reminder
  (dispute, turn) = (try db.disputes.get(dispute_id), try db.turn_in(dispute_id))
  if turn.person_id != person_id or not wants_mail(db, person_id) { return none }
  if db.reminders.has(dispute_id) { return none }  // A later turn has begun, and gets its own mail.

  dispute_link: Href = "{site_url}/disputes/{dispute_id}"
  account_link: Href = "{site_url}/account"
  (
    "It's your turn to {turn.task.phrase}",
    "{dispute.question}\n\n{dispute_link}\n\nYou can turn these emails off at {account_link}\n",
  )
}
