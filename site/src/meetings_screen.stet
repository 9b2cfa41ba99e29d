// The meetings that someone attends or requested.
import icons { Icon }
import ../../src/meetings
import ./layout { Shell }
import ./meeting_card { MeetingList }

view MeetingsScreen() at "/meetings" in Shell {
  live mine = await Server.meetings.mine()
  live upcoming = @mine.filter(it => it.status is :upcoming)
  live earlier = @mine.filter(it => it.status is not :upcoming).reversed()

  <title>"Your meetings"</title>
  <header>
    <hgroup>
      <h1>"Your meetings"</h1>
      <p>"Only the people in a meeting, and the clerk, can see it."</p>
    </hgroup>
    <a class="button primary" href="/request">
      <Icon name={icons.calendar_plus}/>"Request a meeting"
    </a>
  </header>
  <section>
    <h2>"Coming up"</h2>
    if @upcoming.is_empty() {
      <p class="empty">"You have no meetings coming up."</p>
    } else {
      <MeetingList meetings={@upcoming} id="upcoming"/>
    }
  </section>
  if not @earlier.is_empty() {
    <section>
      <h2>"Past and canceled"</h2>
      <MeetingList meetings={@earlier} id="earlier"/>
    </section>
  }
}
