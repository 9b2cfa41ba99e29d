// The form for reporting a conversation that was never booked. It says nothing of majorities, which
// might put someone off reporting one.
import router
import widgets/toasts
import ../../share/limits { most_days_ago, most_people }
import ../../src/account { Me }
import ../../src/board { Person }
import ../../src/reports
import ../../src/topics { ListedTopic }
import ./layout { Shell }
import ./meeting_fields { AttendeesField, PlanFields, TopicField, as_attendees, attendee_list }
import ./topic_notices { PublicOnlyNotice }

view ReportScreen(topic: Text = "") at "/report" in Shell {
  live me = await Server.account.me()
  live listed = await Server.topics.list()
  live directory = await Server.board.directory()
  live open_topics = @listed.filter(it => it.closed is none)

  <title>"Report a conversation"</title>
  <hgroup>
    <h1>"Report a conversation"</h1>
    <p>"Tell the clerk of a talk that wasn't booked, such as a call or a chat at the gate."</p>
  </hgroup>
  if @open_topics.is_empty() {
    <p class="empty">"There are no open topics."</p>
  } else {
    <ReportForm me={@me} topics={@open_topics} first_topic_id={topic} directory={@directory}/>
  }
}

view ReportForm(me: Me, topics: [ListedTopic], first_topic_id: Str, directory: [Person]) {
  var topic_id: Text = if topics.any(it => it.id == first_topic_id) { first_topic_id } else { "" }
  live attendees = attendee_list(me, directory)

  // allow(unchecked-edit): this adds a report, and its named fields start blank.
  <form
    class="card narrow-form"
    on.submit={
      await Server.reports.send(@topic_id, as_attendees(@attendees.everyone), form)
      toasts.show("The report is waiting for the clerk.", kind: :success)
      router.push("/reports")
    }
  >
    <TopicField topics={topics} topic_id={edit @topic_id}/>
    if topics.first_where(it => it.id == @topic_id) is some(topic) {
      <PublicOnlyNotice topic={topic}/>
    }
    <AttendeesField attendees={@attendees} question="was there?">
      "Name everyone who took part, up to {most_people} people."
    </AttendeesField>
    <PlanFields purpose_label="What you discussed (optional)"/>
    <small>
      "It has to be in the past {most_days_ago} days. A report can't be edited or taken back."
    </small>
    <footer><button class="primary">"Send the report"</button></footer>
  </form>
}
