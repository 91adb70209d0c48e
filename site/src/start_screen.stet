// Where a member invites another to a dispute.
import router
import ../../src/disputes
import ../../src/group { Candidate }
import ./layout { Field, MemberLayout }
import ./person_picker { PersonPicker }

view StartScreen() at "/start" in MemberLayout {
  live candidates = await Server.group.candidates()
  live others = @candidates.filter(person => not person.is_me)

  <title>"Start a dispute"</title>
  <main class="flow narrow">
    <hgroup>
      <h1>"Start a dispute"</h1>
      <p>"Once the other side is taken, you'll make the first point."</p>
    </hgroup>
    if @others.size < 2 {
      <p class="alert">
        "A dispute takes three members: two sides and a moderator. Come back when the group has grown."
      </p>
    } else {
      <NewDisputeForm others={@others}/>
    }
  </main>
}

view NewDisputeForm(others: [Candidate]) {
  // allow(unchecked-edit): This only adds a dispute, and its fields start blank.
  <form
    class="card"
    key={1}
    on.submit={
      id = await Server.disputes.start(form)
      router.push("/disputes/{id}")
    }
  >
    <Field
      label="The question"
      name="question"
      placeholder="Should the garden keep bees?"
      required
      autocomplete="off"
    />
    <Field
      label="Your position"
      name="position"
      placeholder="Yes, starting with two hives"
      required
      autocomplete="off"
    />
    <PersonPicker label="The other side" name="opponent_id" people={others}/>
    <PersonPicker label="A moderator you both trust" name="moderator_id" people={others}/>
    <p class="muted">
      "The whole group can read a dispute, and nothing in it can be deleted. You can fix a point or a summary for ten minutes, until it has had a reply."
    </p>
    <button class="primary">"Send the invitation"</button>
  </form>
}
