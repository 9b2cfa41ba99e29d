// What the clerk's confirmations share.
import page

pub const look_again = "Something has changed, so nothing was saved. Look again."

// A confirmation's heading, and the `problem` with its last press. The warning
// goes straight after this, and before any list. A long dialog would otherwise be at its foot,
// where its buttons are, so this scrolls to the top as it opens and with each problem.
pub view Question(problem: Text?, children: view()) {
  var id = page.uuid()

  task come_into_sight {
    restart on problem

    Window.scroll_to("question-{@id}")
  }

  <h2 class="question" id="question-{@id}">children()</h2>
  if problem is some(text) { <p class="alert warning" role="alert">{text}</p> }
}
