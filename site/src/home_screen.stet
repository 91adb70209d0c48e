// The first screen.
import ./layout { MemberLayout }
import ./welcome { HowItWorks }

view HomeScreen() at "/" in MemberLayout {
  <main class="flow">
    <h1>"Disputes"</h1>
    <HowItWorks/>
  </main>
}
