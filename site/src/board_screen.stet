// Who sits on the board. The clerk changes that here.
import avatar { Avatar }
import calls { CallError }
import editing { Draft }
import icons { Icon }
import widgets/dialog { AlertDialog }
import ../../share/limits { majority_of }
import ../../src/account
import ../../src/board { Person, Roster }
import ../../src/oversight { Warning }
import ./confirmation { Question, confirming, is_unconfirmed }
import ./layout { Shell }
import ./name_list { names }
import ./occasions { OccasionField }
import ./people_picker { PeoplePicker }
import ./seats { RuleBanner }

view BoardScreen() at "/board" in Shell {
  live me = await Server.account.me()
  live roster = await Server.board.roster()
  live directory = await Server.board.directory()
  var is_editing = false

  <title>"The board"</title>
  <header>
    <hgroup>
      <h1>"The board"</h1>
      <p>"These are the people who count toward a majority."</p>
    </hgroup>
    if @me.role is :clerk and not @is_editing {
      <button class="primary" on.click={@is_editing = true}>
        <Icon name={icons.pencil}/>"Change the board"
      </button>
    }
  </header>
  if @is_editing {
    <BoardEditor roster={@roster} directory={@directory} on.close={@is_editing = false}/>
  }
  if @roster.members.is_empty() {
    <p class="empty">"The clerk hasn't listed the board yet."</p>
  } else {
    <RuleBanner size={@roster.members.size}/>
    <ul class="cards bench">
      for member in @roster.members {
        <li class="card"><Avatar name={member.name}/><h3>{member.name}</h3></li>
      }
    </ul>
  }
}

view BoardEditor(roster: Roster, directory: [Person], on.close) {
  var draft = Draft.of(roster.seats)
  live chosen = @draft.value() else []

  // This isn't live, so that the clerk confirms what they've read, and not what has just arrived.
  var warnings: List<Warning>? = none
  live confirmation = confirming()

  // A board member whose account is disabled isn't in the directory, but still has a seat.
  live people = roster.members + directory.filter(person => not person.is_on_board)

  // The form's own button saved nothing. If that's for want of a confirmation, this opens one.
  fn ask(error: CallError) {
    if not is_unconfirmed(error) { fail error }
    @confirmation.clear()
    @warnings = await Server.oversight.warnings(@chosen)
  }

  // The confirmation's button saved nothing, so this opens it again, and says why.
  fn ask_again(error: CallError, shown: List<Warning>) {
    // The form shows another clerk's board itself, and asks which to keep.
    if error.code == "changed_elsewhere" { fail error }
    @confirmation.explain(error)
    @warnings = if is_unconfirmed(error) { await Server.oversight.warnings(@chosen) } else { shown }
  }

  <form
    class="card"
    edits={edit @draft}
    key={1}
    on.submit={
      // This closes the confirmation, if that's where the press came from.
      confirmed = @warnings.take()
      await Server.board.set(confirmed else [], form) catch error {
        if confirmed is some(shown) { await ask_again(error, shown) } else { await ask(error) }
        return
      }

      on.close()
    }
  >
    <h2>"Who sits on the board?"</h2>
    <p class="muted">
      "List every member, even one who won't use this site. If someone is missing here, "
      <a href="/people">"invite them"</a>
      " first."
    </p>
    <PeoplePicker
      label="Board members"
      people={@people}
      chosen={@chosen}
      on.change={@draft.set(value)}
    />
    if not @chosen.is_empty() {
      <p role="status">"A majority would be {majority_of(@chosen.size)} of {@chosen.size}."</p>
    }
    <OccasionField/>
    <footer>
      <button type="button" on.click={on.close()}>"Cancel"</button>
      <button class="primary">"Save the board"</button>
    </footer>
    if @warnings is some(warnings) {
      <WarningsDialog warnings={warnings} confirmation={@confirmation} on.close={@warnings = none}/>
    }
  </form>
}

// Its button sends the form that it's drawn in.
view WarningsDialog(warnings: [Warning], confirmation: confirming, on.close) {
  <AlertDialog aria-label="Confirm the board" on.close={on.close()}>
    <div class="stack">
      <Question confirmation={confirmation}>"Save this board?"</Question>
      if warnings.is_empty() {
        <p>"No topic would become public only."</p>
      } else {
        <p>
          "A chain would hold a majority of this board on each topic below. Those topics would become "
          <strong>"public only"</strong>
          ", and take no more private meetings. That can't be undone."
        </p>
        <ul class="list" id="warnings">
          for warning in warnings {
            <li>
              <div>
                <strong>{warning.title}</strong>
                <small>"The majority: {names(warning.majority)}."</small>
                <small>
                  "{warning.upcoming.with_noun("meeting", "meetings")} would be called off."
                </small>
                if warning.lapsing > 0 {
                  <small>"{warning.lapsing.with_noun("report", "reports")} would lapse."</small>
                }
              </div>
            </li>
          }
        </ul>
      }
      <div class="row">
        <button type="button" class="end" autofocus on.click={on.close()}>"Go back"</button>
        <button class="danger">"Confirm and save"</button>
      </div>
    </div>
  </AlertDialog>
}
