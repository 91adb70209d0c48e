// An ended dispute's record, to print or to copy.
import icons { Icon }
import locale
import widgets/toasts
import ../../src/minutes
import ./layout { MemberLayout }
import ./minutes_text { parts_of, plain_text }

view MinutesScreen(id: Text) at "/disputes/{id}/record" in MemberLayout {
  live record = await Server.minutes.read(id)
  live parts = parts_of(@record, locale.moment_date(@record.overview.changed_at, style: :long))

  fn copy_text() {
    if await Clipboard.write(plain_text(@parts)) {
      toasts.show("The record has been copied.", kind: :success)
    } else {
      toasts.show("Your browser wouldn't copy it. Select the text, and copy that.", kind: :error)
    }
  }

  <title>{@record.overview.question}</title>
  <main class="flow">
    <div class="row tools">
      <button class="primary" on.click={Window.print()}><Icon name={icons.printer}/>"Print"</button>
      <button on.click={await copy_text()}><Icon name={icons.clipboard}/>"Copy as text"</button>
      <a class="end" href="/disputes/{id}">"Back to the dispute"</a>
    </div>
    <article id="record">
      for i, (kind, text) in @parts key i {
        match kind {
          :question => <h1 dir="auto">{text}</h1>
          :heading => <h2>{text}</h2>
          :subheading => <h3>{text}</h3>
          :fact | :remark => <p class={kind.name}>{text}</p>
          :line | :summary => <p class="words {kind.name}" dir="auto">{text.trim()}</p>
        }
      }
    </article>
  </main>
}
