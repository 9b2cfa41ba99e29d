// The clerk's list of accounts. For anyone else the query is refused, and they get the error page.
import avatar { Avatar }
import fields
import icons { Icon }
import extra/data_table { DataTable }
import widgets/menus { MenuItem }
import ../../src/account
import ../../src/people { Account }
import ./layout { Shell }
import ./occasions { new_occasion }
import ./people_forms { InviteDialog, RenameDialog }

data Row { name: Text, email: Text, standing: Text, status: Text, account: Account }

Row is fields.Fields

fn Row.new(account: Account) -> Row {
  (standing, status) = (standing_of(account), status_label(account.status))
  Row { name: account.name, email: account.email, standing, status, account }
}

fn standing_of(account: Account) -> Str {
  match (account.role, account.is_on_board) {
    (:waiting, _) => "Not let in"
    (:clerk, true) => "Clerk and board member"
    (:clerk, false) => "Clerk"
    (:member, true) => "Board member"
    (:member, false) => "Parent"
  }
}

table status_label(status: people.Status) -> Str {
  :waiting  => "Waiting"
  :invited  => "Invited"
  :active   => "Active"
  :disabled => "Disabled"
}

view PeopleScreen() at "/people" in Shell {
  live accounts = await Server.people.list()
  live me = await Server.account.me()
  live waiting = @accounts.filter(it => it.status is :waiting)
  live rows = @accounts.filter(it => it.status is not :waiting).map(it => Row(it))
  live columns = [
    data_table.column("name", "Name"),
    data_table.column("email", "Email", cell_class: "email"),
    data_table.column("standing", "Role", filter: true),
    data_table.column("status", "Status", filter: true, cell_class: "card-top"),
    data_table.actions_column("Actions"),
  ]
  live table = data_table.table(@rows, row => row.account.id, @columns, default_sort: "name")
  var is_inviting = false
  var renaming_id: Text? = none

  <title>"People"</title>
  <header>
    <hgroup>
      <h1>"People"</h1>
      <p>"Chains are traced by person, so each person should have just one account."</p>
    </hgroup>
    <button class="primary" on.click={@is_inviting = true}>
      <Icon name={icons.user_plus}/>"Invite someone"
    </button>
  </header>
  if not @waiting.is_empty() {
    <div class="card stack">
      <h2>"Waiting to be let in"</h2>
      <ul class="list">
        for newcomer in @waiting {
          <Newcomer account={newcomer} on.rename={@renaming_id = newcomer.id}/>
        }
      </ul>
    </div>
  }
  <DataTable table={@table} label="People">
    view cell(row, field) {
      match field {
        "name" => <span class="person"><Avatar name={row.name}/><span>{row.name}</span></span>
        "actions" => <Actions
          account={row.account}
          is_me={row.account.id == @me.id}
          on.rename={@renaming_id = row.account.id}
        />
        else => "{@table.cell_text(row, field)}"
      }
    }
  </DataTable>
  if @is_inviting { <InviteDialog on.close={@is_inviting = false}/> }
  if @accounts.first_where(it => it.id == @renaming_id) is some(renamed) {
    <RenameDialog account={renamed} on.close={@renaming_id = none}/>
  }
}

view Newcomer(account: Account, on.rename) {
  var occasion = new_occasion()

  <li class="newcomer">
    <div>{account.name}<small>{account.email}</small></div>
    <div class="row">
      <button class="ghost" aria-label="Rename {account.email}" on.click={on.rename()}>
        "Rename"
      </button>
      <button
        class="ghost"
        aria-label="Turn away {account.email}"
        on.click={await Server.people.set_disabled(account.id, true, _occasion: @occasion)}
      >
        "Turn away"
      </button>
      <button aria-label="Let in {account.email}" on.click={await Server.people.let_in(account.id)}>
        "Let in"
      </button>
    </div>
  </li>
}

// Nothing here is awaited. A call that was would need an Occasion, as share/occasion.stet explains.
view Actions(account: Account, is_me: Bool, on.rename) {
  live is_clerk = account.role is :clerk
  live is_disabled = account.status is :disabled

  <menus.Menu class="ghost icon small" aria-label="Actions for {account.name}">
    view label() { <Icon name={icons.ellipsis}/> }
    <MenuItem on.click={on.rename()}>"Rename"</MenuItem>
    if not is_me {
      if account.role is not :waiting {
        <MenuItem on.click={Server.people.set_clerk(account.id, not @is_clerk)}>
          if @is_clerk { "Remove as clerk" } else { "Appoint as clerk" }
        </MenuItem>
      }
      <MenuItem on.click={Server.people.set_disabled(account.id, not @is_disabled)}>
        if @is_disabled { "Enable" } else { "Disable" }
      </MenuItem>
      if account.status is :invited {
        <MenuItem on.click={Server.people.invite(account.name, account.email)}>
          "Send a new link"
        </MenuItem>
        <MenuItem on.click={Server.people.withdraw(account.id)}>"Delete invitation"</MenuItem>
      }
    }
  </menus.Menu>
}
