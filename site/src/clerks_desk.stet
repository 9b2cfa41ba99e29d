// What needs the clerk's attention, at the top of the first screen.
import icons { Icon }
import ../../src/people
import ../../src/reports

pub view ClerksDesk(has_board: Bool, has_topics: Bool) {
  live accounts = Server.people.list()
  live waiting_reports = Server.reports.waiting()

  if @waiting_reports is some(count) and count > 0 {
    <p class="alert primary">
      <Icon name={icons.message_square}/>
      <span>
        <a href="/reports">{count.with_noun("report is", "reports are")} " waiting"</a>
        " for you to enter or dismiss."
      </span>
    </p>
  }
  if @accounts is some(accounts) {
    waiting = accounts.count(account => account.status is :waiting)
    if waiting > 0 {
      <p class="alert primary">
        <Icon name={icons.user_check}/>
        <span>
          <a href="/people">{waiting.with_noun("person is", "people are")} " waiting"</a>
          " for you to let them in."
        </span>
      </p>
    }
    if not (has_board and has_topics) {
      <div class="card stack">
        <h2>"Set up the meeting book"</h2>
        <ol class="steps">
          <Step is_done={accounts.size > 1}>
            <a href="/people">"Invite the board members."</a>
            " Parents can ask to join by themselves."
          </Step>
          <Step is_done={has_board}>
            <a href="/board">"List who sits on the board."</a>
            " That decides what a majority is."
          </Step>
          <Step is_done={has_topics}>"Add a topic for each matter that's before the board."</Step>
        </ol>
      </div>
    }
  }
}

view Step(is_done: Bool, children: view()) {
  <li class.done={is_done}>
    <Icon name={if is_done { icons.circle_check } else { icons.circle }}/>
    <span>
      children() if is_done { <span class="sr-only">" Done."</span> }
    </span>
  </li>
}
