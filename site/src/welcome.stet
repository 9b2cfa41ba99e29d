// What people see before they're let in.
import icons { Icon }
import ./sign_in { SignInForm }

pub view Welcome() {
  <main class="welcome">
    <div class="stack">
      <p class="eyebrow">"The school board's meeting book"</p>
      <h1>"Meetings Without a Quorum"</h1>
      <p class="lead">
        "A majority of the board may only discuss a topic in public. Small private meetings can add up to a majority without anyone noticing, so book them here, and the one that would is caught in time."
      </p>
    </div>
    <SignInForm/>
  </main>
}

pub view Waiting() {
  // This brings the screen that they asked for as soon as they may see it.
  task live { await Server.follow_changes() }

  <main class="flow narrow waiting">
    <Icon name={icons.hourglass}/>
    <h1>"The clerk will let you in"</h1>
    <p class="lead">
      "You've joined. The clerk checks who each person is before they can request a meeting, and this page will open once that's done."
    </p>
    <p><button on.click={Server.sign_out("/")}>"Sign out"</button></p>
  </main>
}
