// The dialogs on the People screen.
import editing { Draft }
import widgets/dialog { Dialog }
import widgets/toasts
import ../../src/people { Account }
import ./layout { Field }
import ./occasions { OccasionField }

pub view InviteDialog(on.close) {
  <Dialog aria-label="Invite someone" on.close={on.close()}>
    <form
      on.submit={
        await Server.people.invite(form)
        toasts.show("The invitation is on its way.", kind: :success)
        on.close()
      }
    >
      <h2>"Invite someone"</h2>
      <p class="muted">
        "They'll get a link to choose a password. You can seat them on the board straight away."
      </p>
      <Field label="Their name" name="name" required autocomplete="off" autofocus/>
      <Field label="Their email" name="email" type="email" required autocomplete="off"/>
      <OccasionField/>
      <footer>
        <button type="button" on.click={on.close()}>"Cancel"</button>
        <button class="primary">"Invite"</button>
      </footer>
    </form>
  </Dialog>
}

pub view RenameDialog(account: Account, on.close) {
  var draft = Draft.of(account.name)

  <Dialog aria-label="Rename" on.close={on.close()}>
    <form
      edits={edit @draft}
      key={account.id}
      on.submit={
        await Server.people.rename(account.id, form)
        on.close()
      }
    >
      <h2>"Rename {account.email}"</h2>
      <Field label="Name" value={edit @draft} required autofocus/>
      <OccasionField/>
      <footer>
        <button type="button" on.click={on.close()}>"Cancel"</button>
        <button class="primary">"Save"</button>
      </footer>
    </form>
  </Dialog>
}
