// How a dispute stands, in a few words.
import ../../src/overview { Status }

pub fn status_text(status: Status) -> Text {
  match status {
    :my_turn(task) => "Your turn to {task.phrase}"
    :waiting(name, task, false) => "Waiting for {name} to {task.phrase}"
    :waiting(name, task, true) =>
      "Waiting for {name} to {task.phrase} · {name}'s account is disabled"
    :ended(name, :declined) => "{name} declined"
    :ended(name, :persuaded) => "{name} was persuaded"
    :ended(name, :still_differ) => "{name} understands, and still differs"
    :ended(name, :withdrawn) => "{name} withdrew"
    :ended(name, :closed) => "Closed by {name}"
    :ended(names, :agreed) => "{names} signed an agreement"
  }
}

pub view StatusLine(status: Status) {
  <span
    class="status"
    class.warning={status is :my_turn(_)}
    class.primary={status is :waiting(_, _, false)}
    class.danger={status is :waiting(_, _, true)}
  >
    {status_text(status)}
  </span>
}
