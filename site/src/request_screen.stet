// The form for requesting a meeting.
import router
import widgets/toasts
import ../../share/limits { hours_of_notice, majority_of, most_people }
import ../../src/account { Me }
import ../../src/board { Person }
import ../../src/requests { Attendees }
import ../../src/topics { ListedTopic }
import ./layout { Shell }
import ./meeting_fields { AttendeesField, PlanFields, TopicField, as_attendees, attendee_list }
import ./preview { ChainPreview }
import ./seats { RuleBanner, Seats }
import ./topic_notices { PublicOnlyNotice }

view RequestScreen(topic: Text = "") at "/request" in Shell {
  live me = await Server.account.me()
  live listed = await Server.topics.list()
  live roster = await Server.board.roster()
  live directory = await Server.board.directory()
  live open_topics = @listed.filter(it => it.closed is none)

  <title>"Request a meeting"</title>
  <h1>"Request a meeting"</h1>
  <RuleBanner size={@roster.members.size}/>
  if @open_topics.is_empty() {
    <p class="empty">
      "There are no open topics. Ask the clerk to add the one that you'd like to discuss."
    </p>
  } else if not @roster.members.is_empty() {
    <RequestForm
      me={@me}
      topics={@open_topics}
      first_topic_id={topic}
      directory={@directory}
      seats={@roster.seats}
    />
  }
}

view RequestForm(
  me: Me,
  topics: [ListedTopic],
  first_topic_id: Str,
  directory: [Person],
  seats: [Text],
) {
  var topic_id: Text = if topics.any(it => it.id == first_topic_id) { first_topic_id } else { "" }
  live attendees = attendee_list(me, directory)

  // The request that was refused, so that the refusal goes once the form asks for another.
  var refused: (Text, List<Text>)? = none

  <div class="request">
    // allow(unchecked-edit): this adds a meeting, and its named fields start blank.
    <form
      class="card"
      on.submit={
        asked = (copy @topic_id, copy @attendees.everyone)
        match await Server.requests.send(asked.0, as_attendees(asked.1), form) {
          :would_be_majority => @refused = asked
          :accepted => {
            toasts.show("The meeting is booked.", kind: :success)
            router.push("/meetings")
          }
        }
      }
    >
      <TopicField topics={topics} topic_id={edit @topic_id}/>
      <AttendeesField attendees={@attendees} question="will attend?">
        "Name everyone who will be there. A meeting has up to {most_people} people."
      </AttendeesField>
      <small>"Anyone but the clerk must give {hours_of_notice} hours' notice."</small>
      <PlanFields purpose_label="What you'd like to discuss (optional)"/>
      if @refused == some((@topic_id, @attendees.everyone)) { <Refused board_size={seats.size}/> }
      <footer><button class="primary">"Send the request"</button></footer>
    </form>
    if topics.first_where(it => it.id == @topic_id) is some(topic)
        and topic.public_only_since is not none {
      <aside><PublicOnlyNotice topic={topic}/></aside>
    } else if me.role is :clerk
        and @topic_id != ""
        and Attendees.of(@attendees.everyone) is some(people) {
      <aside class="card stack">
        <h2>"If it's booked"</h2>
        <ChainPreview topic_id={@topic_id} attendees={people} widest={640}/>
      </aside>
    } else {
      <HeadCount size={seats.size} count={@attendees.everyone.count(id => seats.has(id))}/>
    }
  </div>
}

view Refused(board_size: Size) {
  <div class="alert danger" role="alert">
    <div>
      <strong>"This meeting can't be held in private."</strong>
      <p>
        "It would bring a majority of the board ({majority_of(board_size)} or more of {board_size}) into one chain of meetings on this topic. You can ask for a meeting with other people, or raise the topic at a public meeting. The clerk can see this request."
      </p>
    </div>
  </div>
}

// This counts only the people who are named. Whom they've already met is private.
view HeadCount(size: Size, count: Int) {
  <aside class="card stack head-count">
    <h2>"In this meeting"</h2>
    <Seats size={size} taken={count}/>
    <p role="status">
      <strong>"{count} of {size} board members. "</strong>
      if count >= majority_of(size) {
        "That's a majority, so it would be refused."
      } else {
        "Everyone's other meetings on the topic are counted too when you send the request."
      }
    </p>
  </aside>
}
