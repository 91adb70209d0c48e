// What a newcomer sees first.
import icons { Icon }
import ./sign_in { SignInForm }

pub view Welcome() {
  <main class="welcome">
    <div class="pitch">
      <p class="name"><Icon name={icons.messages_square}/>"Say It Back First"</p>
      <h1>"You may answer once they agree that you understood."</h1>
      <p class="muted">
        "Two members take opposite sides of a question, and the group reads along. Before either can reply, they have to put the other's point in words that the other accepts."
      </p>
    </div>
    <SignInForm/>
    <HowItWorks/>
  </main>
}

pub view HowItWorks() {
  <ol class="how" aria-label="How it works">
    <li class="opener"><strong>"Make a point"</strong>"One side says what they think, and why."</li>
    <li class="opponent">
      <strong>"Say it back"</strong>
      "The other summarizes it. The first accepts that, or returns it with a correction."
    </li>
    <li class="moderator">
      <strong>"Get unstuck"</strong>
      "If three summaries are returned, a moderator steps in to rule."
    </li>
    <li class="opponent">
      <strong>"Then answer"</strong>
      "An accepted summary unlocks the rebuttal, and the roles swap."
    </li>
  </ol>
}
