// What the clerk's confirmations share.
import calls { CallError }
import page

// Keeps the `problem` with a confirmation's last press, for its Question to show. A handler clears
// that, and then hands over whatever its call fails with. It has to make the call itself, since
// only a form's own handler can read its fields.
pub helper confirming() {
  pub var problem: Text? = none

  pub fn clear() { @problem = none }

  pub fn explain(error: CallError) {
    @problem = if is_unconfirmed(error) { look_again } else { error.message }
  }
}

const look_again = "Something has changed, so nothing was saved. Look again."

// The change would do something other than what the clerk has confirmed.
pub fn is_unconfirmed(error: CallError) -> Bool { error.code == "unconfirmed" }

// A confirmation's heading, and the problem with its last press. The warning goes straight after
// this, and before any list. A long dialog would otherwise be at its foot, where its buttons are,
// so this scrolls to the top as it opens and with each problem.
pub view Question(confirmation: confirming, children: view()) {
  var id = page.uuid()

  task come_into_sight {
    restart on confirmation.problem

    Window.scroll_to("question-{@id}")
  }

  <h2 class="question" id="question-{@id}">children()</h2>
  if confirmation.problem is some(text) { <p class="alert warning" role="alert">{text}</p> }
}
