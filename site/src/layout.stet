// What the screens share.
import avatar { Avatar }
import icons { Icon }
import router
import widgets/dialog
import widgets/toasts
import ../../src/account
import ./sign_in { SignInAgain }

// Goes around every screen.
pub view Layout(children: view()) {
  <title>"Meetings Without a Quorum"</title>
  if Server.session_ended { <SignInAgain/> }

  // An invisible screen keeps its typing and its scroll position.
  <div class.signed-out={Server.session_ended}>
    children()
    <dialog.ConfirmDialog/>
    <toasts.ToastList/>
  </div>

  // The last title wins, and the screen's may be private.
  if Server.session_ended { <title>"Sign in again"</title> }
}

// Goes around the screens that need no account.
pub view Lobby(children: view()) in Layout { <main class="flow narrow">children()</main> }

// Goes around the screens that need an account.
pub view Shell(children: view()) in Layout {
  live me = await Server.account.me()

  task live { await Server.follow_changes() }

  <div class="shell">
    <header>
      <a class="brand" href="/"><Icon name={icons.waypoints}/>"Without a Quorum"</a>
      if @me.role is not :waiting { <MainNav is_clerk={@me.role is :clerk}/> }
      <div class="row">
        <a class="me" href="/account" aria-label="Your account">
          <Avatar name={@me.name}/>
          <span class="wide-only">{@me.name}</span>
        </a>
        <button class="ghost small" on.click={Server.sign_out("/")}>"Sign out"</button>
      </div>
    </header>
    <main class="flow">children()</main>
  </div>
}

view MainNav(is_clerk: Bool) {
  <nav>
    <NavLink href="/" sections={["", "topics"]} icon={icons.book_open}>"Topics"</NavLink>
    <NavLink href="/meetings" sections={["meetings", "request"]} icon={icons.calendar}>
      "Meetings"
    </NavLink>
    <NavLink href="/reports" sections={["reports", "report"]} icon={icons.message_square}>
      "Reports"
    </NavLink>
    <NavLink href="/board" sections={["board"]} icon={icons.landmark}>"Board"</NavLink>
    if is_clerk {
      <NavLink href="/people" sections={["people"]} icon={icons.users}>"People"</NavLink>
    }
  </nav>
}

// `sections` are the first segments of the addresses that the link stands for.
view NavLink(sections: [Str], icon: icons.Drawing, children: view(), ...a) {
  <a aria-current={if sections.has(router.segments().first() else "") { "page" }} ...>
    <Icon name={icon}/>
    children()
  </a>
}

// An input and its label. If what's typed is refused, Stet puts the reason after the label, inside
// the div.
pub view Field(label: Str, ...input) {<div><label>{label} <input .../></label></div>}
