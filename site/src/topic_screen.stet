// One topic. The clerk sees its chains, and a member sees their own meetings on it.
import icons { Icon }
import locale
import ../../src/account
import ../../src/meetings
import ../../src/topics
import ./cause_section { CauseSection }
import ./chains_section { ChainsSection }
import ./layout { Shell }
import ./meeting_card { MeetingList }
import ./refusals_section { RefusalsSection }
import ./topic_forms { CloseTopicDialog, EditTopicDialog }
import ./topic_notices { ClosedNotice, PublicOnlyNotice }

type Form = editing | closing

view TopicScreen(id: Text) at "/topics/{id}" in Shell {
  live me = await Server.account.me()
  live topic = await Server.topics.one(id)
  live mine = await Server.meetings.mine()
  live mine_here = @mine.filter(it => it.booking.topic_id == id)
  live takes_meetings = @topic.closed is none and @topic.public_only_since is none
  var open_form: Form? = none

  <title>{@topic.details.title}</title>
  <header>
    <hgroup>
      <h1>{@topic.details.title}</h1>
      <p>"Opened {locale.moment_date(@topic.opened_at, :long)}"</p>
    </hgroup>
    if @topic.closed is none {
      <div class="row">
        if @me.role is :clerk {
          <button class="ghost" on.click={@open_form = :editing}>"Edit"</button>
          <button on.click={@open_form = :closing}><Icon name={icons.gavel}/>"Close topic"</button>
        }
        if @takes_meetings {
          <a class="button" href="/report?topic={id}">"Report a conversation"</a>
          <a class="button primary" href="/request?topic={id}">
            <Icon name={icons.calendar_plus}/>"Request a meeting"
          </a>
        }
      </div>
    }
  </header>
  if not @topic.details.summary.is_blank() { <p class="prose">{@topic.details.summary}</p> }
  <PublicOnlyNotice topic={@topic}/>
  if @topic.closed is some(closed) { <ClosedNotice closed={closed}/> }
  if @me.role is :clerk {
    <CauseSection topic_id={id}/>
    <ChainsSection topic_id={id} takes_meetings={@takes_meetings}/>
    <RefusalsSection topic_id={id} takes_meetings={@takes_meetings}/>
  } else {
    <section>
      <h2>"Your meetings on this topic"</h2>
      if @mine_here.is_empty() { <p class="empty">"You have none."</p> }
      <MeetingList meetings={@mine_here}/>
    </section>
  }
  match @open_form {
    some(:editing) => <EditTopicDialog topic={@topic} on.close={@open_form = none}/>
    some(:closing) => <CloseTopicDialog id={id} on.close={@open_form = none}/>
    none => {}
  }
}
