import calls { Edit }
import server/access_test { Customer }
import server/scenarios { anonymous }
import server/two_worlds
import ../share/words { NoteText, Point }
import ./account { joined, signed_in }
import ./dispute { Outcome }
import ./disputes { NewDispute }
import ./endings
import ./main { play }
import ./minutes
import ./moves
import ./notes
import ./people { invited }
import ./scenes { Debate, Trio }
import ./transcript

// This fails if a user can see or change what's another's, or use what's only for staff. It finds
// each export by itself. What the whole group is meant to share is listed here.
test "each route keeps users apart" with scenarios {
  set_time_limit(5m)
  access_test.run(play, set_up_users, [
    :shared("/_calls/account/join"),
    :shared("/_calls/reset/*"),
    :shared("/_calls/agreements/*"),
    :shared("/_calls/disputes/*"),
    :shared("/_calls/endings/*"),
    :shared("/_calls/fixes/point"),
    :shared("/_calls/fixes/summary"),
    :shared("/_calls/group/*"),
    :shared("/_calls/listeners/all"),
    :shared("/_calls/lists/*"),
    :shared("/_calls/marks/*"),
    :shared("/_calls/moderators/*"),
    :shared("/_calls/moves/*"),
    // Any member may read a dispute. If that were `:shared`, a leaver wouldn't be tried on it.
    :grants_access("/_calls/disputes/start"),
    :shared_reply("/_calls/transcript/read"),
    :shared_reply("/_calls/minutes/read"),
    :shared_reply("/_calls/fixes/earlier_wordings"),
    :shared_input("/_calls/fixes/earlier_wordings", "dispute_id"),
    :shared_input("/_calls/notes/*", "dispute_id"),
  ])
}

// The test above lets a `:shared` route send anything. This one plays a scene twice, changing only
// a secret, and fails if any route then sends an outsider something different.
test "only staff can tell what a member's email address is" with scenarios {
  set_time_limit(5m)
  two_worlds.run(play, worlds => {
    (admin, trio, visitor) = (signed_in("admin"), Trio(), anonymous())
    _ = worlds.secretly_either(
      owner: admin,
      outsiders: [trio.ann, visitor],
      () => admin.post_call(Server.people.invite("Cy", "cyd@example.com", :member)),
      () => admin.post_call(Server.people.invite("Cy", "cyr@example.com", :member)),
    )
    trio.invite().try_drafts([trio.ann, visitor])
  })
}

test "a visitor can't tell that anything has been said" with scenarios {
  set_time_limit(5m)
  two_worlds.run(play, worlds => {
    (debate, visitor) = (Trio().begin(), anonymous())
    _ = worlds.secretly(
      owner: debate.bo,
      outsiders: [visitor],
      () => debate.bo.post_call(Server.moves.summarize(debate.seen(), "You like bees.")),
    )
    debate.try_drafts([visitor])
  })
}

// List what a lower role may use after `except`, so that a route that's added later is refused too.
const only_for_admins = """
  /_calls/people/* except /_calls/people/list /_calls/people/invite /_calls/people/withdraw
  /_calls/people/set_disabled
  """

const only_for_members = """
  /_calls/* except /_calls/account/join /_calls/account/sign_in /_calls/reset/* /_calls/session
  /_calls/sign_out
  """

// This is called for each of two users, on one server. If the test can't make an export work, it
// prints a line to add here, and a release waits for that.
fn set_up_users(name: Str) -> Customer {
  (user, signed_out, admin) = (joined(name), joined("old-{name}"), signed_in("admin"))
  expect signed_out.post("/_calls/sign_out", "").status() == 204
  ((clerk, clerk_id), (leaver, leaver_id)) =
    (invited("clerk-{name}", :staff), invited("left-{name}", :staff))
  (disabled, disabled_id) = invited("off-{name}", :staff)
  admin.send(Server.people.set_disabled(disabled_id, true))
  new_dispute = NewDispute {
    question: "Bees?",
    position: "Yes",
    opponent_id: leaver_id,
    moderator_id: clerk_id,
  }

  // These endings take an accepted summary, which the test can't reach by itself.
  for outcome in [Outcome.persuaded, :still_differ] {
    debate = Debate {
      id: user.send(Server.disputes.start(new_dispute)),
      ann: user,
      bo: leaver,
      mo: clerk,
    }

    leaver.send(Server.moves.take_side(debate.seen(), "No"))
    user.send(Server.moves.open(debate.seen(), Point.of("A point of {name}") else never))
    debate.summarize("You like beers.")
    _ = leaver.send(debate.summary_fix(1, "You like beers.", "You like bees."))
    user.send(Server.moves.accept(debate.seen()))
    leaver.send(Server.endings.end(debate.seen(), outcome))
    for reader in [user, leaver] { _ = reader.send(Server.minutes.read(debate.id)) }
  }

  dispute_id = user.send(Server.disputes.start(new_dispute))
  note = NoteText.of("A private thought of {name}") else never
  _ = user.send(Server.notes.save(dispute_id, Edit.of("", note)))
  _ = leaver.send(Server.transcript.read(dispute_id))
  _ = leaver.send(Server.notes.save(dispute_id, Edit.of("", "Stings")))

  Customer {
    people: [user],
    staff: [copy admin, copy clerk],  // They may see every user's data.
    staff_only: ["/_calls/people/*"],
    refused: [
      (signed_out, only_for_members),
      (disabled, only_for_members),
      (clerk, only_for_admins),
    ],
    leavers: [(leaver, admin.new_call(Server.people.set_disabled(leaver_id, true)))],
  }
}
