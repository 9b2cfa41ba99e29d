// The meetings that someone attends or requested. The clerk gets the whole book.
import icons { Icon }
import ../../src/account
import ../../src/meetings { ListedMeeting }
import ./layout { Shell }
import ./meeting_book { MeetingBook }
import ./meeting_card { MeetingList }

view MeetingsScreen() at "/meetings" in Shell {
  live me = await Server.account.me()
  live mine = await Server.meetings.mine()
  live is_clerk = @me.role is :clerk
  live heading = if @is_clerk { "The meeting book" } else { "Your meetings" }

  <title>{@heading}</title>
  <header>
    <hgroup>
      <h1>{@heading}</h1>
      <p>"Only the people in a meeting, and the clerk, can see it."</p>
    </hgroup>
    <a class="button primary" href="/request">
      <Icon name={icons.calendar_plus}/>"Request a meeting"
    </a>
  </header>
  if @is_clerk { <MeetingBook/> } else { <OwnMeetings mine={@mine}/> }
}

view OwnMeetings(mine: [ListedMeeting]) {
  live upcoming = mine.filter(it => it.status is :upcoming)
  live earlier = mine.filter(it => it.status is not :upcoming).reversed()

  <section>
    <h2>"Coming up"</h2>
    if @upcoming.is_empty() {
      <p class="empty">"You have no meetings coming up."</p>
    } else {
      <MeetingList meetings={@upcoming} id="upcoming"/>
    }
  </section>
  if not @earlier.is_empty() {
    <section>
      <h2>"Past and canceled"</h2>
      <MeetingList meetings={@earlier} id="earlier"/>
    </section>
  }
}
