// Who sits on the board. The clerk changes that here.
import avatar { Avatar }
import editing { Draft }
import icons { Icon }
import ../../share/limits { majority_of }
import ../../src/account
import ../../src/board { Person, Roster }
import ./layout { Shell }
import ./people_picker { PeoplePicker }
import ./seats { RuleBanner }

view BoardScreen() at "/board" in Shell {
  live me = await Server.account.me()
  live roster = await Server.board.roster()
  live directory = await Server.board.directory()
  var is_editing = false

  <title>"The board"</title>
  <header>
    <hgroup>
      <h1>"The board"</h1>
      <p>"These are the people who count toward a majority."</p>
    </hgroup>
    if @me.role is :clerk and not @is_editing {
      <button class="primary" on.click={@is_editing = true}>
        <Icon name={icons.pencil}/>"Change the board"
      </button>
    }
  </header>
  if @is_editing {
    <BoardEditor roster={@roster} directory={@directory} on.close={@is_editing = false}/>
  }
  if @roster.members.is_empty() {
    <p class="empty">"The clerk hasn't listed the board yet."</p>
  } else {
    <RuleBanner size={@roster.members.size}/>
    <ul class="cards bench">
      for member in @roster.members {
        <li class="card"><Avatar name={member.name}/><h3>{member.name}</h3></li>
      }
    </ul>
  }
}

view BoardEditor(roster: Roster, directory: [Person], on.close) {
  var draft = Draft.of(roster.seats)
  live chosen = @draft.value() else []

  // A board member whose account is disabled isn't in the directory, but still has a seat.
  live people = roster.members + directory.filter(person => not person.is_on_board)

  <form
    class="card"
    edits={edit @draft}
    key={1}
    on.submit={
      await Server.board.set(form)
      on.close()
    }
  >
    <h2>"Who sits on the board?"</h2>
    <p class="muted">
      "List every member, even one who won't use this site. If someone is missing here, "
      <a href="/people">"invite them"</a>
      " first."
    </p>
    <PeoplePicker
      label="Board members"
      people={@people}
      chosen={@chosen}
      on.change={@draft.set(value)}
    />
    if not @chosen.is_empty() {
      <p role="status">"A majority would be {majority_of(@chosen.size)} of {@chosen.size}."</p>
    }
    <footer>
      <button type="button" on.click={on.close()}>"Cancel"</button>
      <button class="primary">"Save the board"</button>
    </footer>
  </form>
}
