// A user's own account.
import editing { Draft }
import widgets/toasts
import ../../share/words { UserName }
import ../../src/account
import ../../src/reminders
import ./layout { Field, MemberLayout }

view AccountScreen() at "/account" in MemberLayout {
  live is_staff = await Server.account.is_staff()
  live name = await Server.account.my_name()
  live wants_mail = await Server.reminders.is_on()
  var is_changed = false

  <title>"Your account"</title>
  <main class="flow narrow">
    <header>
      <h1>"Your account"</h1>
      if @is_staff { <a class="button" href="/people">"People"</a> }
    </header>
    <label>
      <input
        type="checkbox"
        role="switch"
        checked={@wants_mail}
        on.change={await Server.reminders.switch(checked)}
      />
      "Email me when it's my turn"
    </label>
    <NameForm name={@name}/>
    <form
      class="card"
      on.submit={
        @is_changed = false
        await Server.account.change_password(form)
        form.reset()
        @is_changed = true
      }
    >
      <Field
        label="Current password"
        name="old_password"
        type="password"
        required
        autocomplete="current-password"
      />
      <Field
        label="New password"
        name="new_password"
        type="password"
        required
        autocomplete="new-password"
      />
      <button class="primary">"Change password"</button>
      <p role="status">
        if @is_changed { "Your password has been changed." }
      </p>
    </form>
  </main>
}

view NameForm(name: UserName) {
  var draft = Draft.of(name)

  <form
    class="card"
    edits={edit @draft}
    key={1}
    on.submit={
      await Server.account.rename(form)
      toasts.show("Your name has been changed.", kind: :success)
    }
  >
    <Field label="Your name" value={edit @draft} required autocomplete="name"/>
    <button>"Change name"</button>
  </form>
}
