// The first screen: every topic.
import icons { Icon }
import locale
import ../../src/account
import ../../src/board
import ../../src/meetings
import ../../src/oversight { Standing }
import ../../src/topics { ListedTopic }
import ./chains_section { Room }
import ./clerks_desk { ClerksDesk }
import ./layout { Shell }
import ./name_list { names }
import ./seats { RuleBanner, Seats }
import ./topic_forms { NewTopicDialog }

view TopicsScreen() at "/" in Shell {
  live me = await Server.account.me()
  live listed = await Server.topics.list()
  live roster = await Server.board.roster()
  live mine = await Server.meetings.mine()
  live open_topics = @listed.filter(topic => topic.closed is none)
  live closed_topics = @listed.filter(topic => topic.closed is not none)
  var is_adding = false

  <title>"Topics"</title>
  <header>
    <hgroup>
      <h1>"Topics"</h1>
      <p>"What's before the board. Every private meeting is booked under one of these."</p>
    </hgroup>
    if @me.role is :clerk {
      <button class="primary" on.click={@is_adding = true}>
        <Icon name={icons.plus}/>"Add a topic"
      </button>
    } else {
      <a class="button primary" href="/request">
        <Icon name={icons.calendar_plus}/>"Request a meeting"
      </a>
    }
  </header>
  if @me.role is :clerk {
    <ClerksDesk has_board={not @roster.members.is_empty()} has_topics={not @listed.is_empty()}/>
  }
  if @me.role is not :clerk or not @roster.members.is_empty() {
    <RuleBanner size={@roster.members.size}/>
  }
  if @open_topics.is_empty() { <p class="empty">"There are no open topics."</p> }
  <ul class="cards" id="open">
    if @me.role is :clerk {
      <ClerksCards topics={@open_topics}/>
    } else {
      for topic in @open_topics {
        <TopicCard topic={topic}>
          <OwnMeetings meetings={@mine.filter(it => it.booking.topic_id == topic.id)}/>
        </TopicCard>
      }
    }
  </ul>
  if not @closed_topics.is_empty() {
    <section>
      <h2>"Closed"</h2>
      <ul class="list" id="closed">
        for topic in @closed_topics { <ClosedRow topic={topic}/> }
      </ul>
    </section>
  }
  if @is_adding { <NewTopicDialog on.close={@is_adding = false}/> }
}

view TopicCard(topic: ListedTopic, children: view()) {
  <li class="card topic">
    <h3><a href="/topics/{topic.id}">{topic.details.title}</a></h3>
    if topic.public_only_since is some(since) {
      <p class="status warning public-only">"Public only since {locale.moment_date(since)}"</p>
    }
    <p class="summary">{topic.details.summary}</p>
    <div class="standing">children()</div>
  </li>
}

view ClerksCards(topics: [ListedTopic]) {
  live standings = Server.oversight.standings()

  for topic in topics {
    <TopicCard topic={topic}>
      if @standings?.first_where(it => it.topic_id == topic.id) is some(standing) {
        <FullestChain topic={topic} standing={standing}/>
      }
    </TopicCard>
  }
}

view FullestChain(topic: ListedTopic, standing: Standing) {
  takes_meetings = topic.public_only_since is none
  board_size = standing.board_size

  if board_size > 0 {
    <div class="row">
      <Seats size={board_size} taken={standing.fullest}/>
      <span class="row end">
        if standing.refusals > 0 {
          <span class="badge danger refused">"{standing.refusals} refused"</span>
        }
        if takes_meetings { <Room board_size={board_size} taken={standing.fullest}/> }
      </span>
    </div>
  }
  <p class="muted">
    if standing.meetings == 0 {
      if takes_meetings {
        "No private meetings yet"
      } else if topic.was_breached {
        "No meetings besides the breach"
      } else {
        "No private meetings were held"
      }
    } else {
      "{standing.meetings.with_noun("meeting", "meetings")} in {standing.chains.with_noun("chain", "chains")}. "
      "The fullest has {standing.fullest} of {board_size}."
    }
  </p>
  if not standing.majority.is_empty() {
    <div class="muted majority">"The majority: {names(standing.majority)}."</div>
  }
}

view OwnMeetings(meetings: [meetings.ListedMeeting]) {
  <p class="muted">
    if meetings.first_where(it => it.status is :upcoming) is some(next) {
      <span class="status primary">
        "Your next meeting is on {locale.moment_date(next.booking.plan.starts, :month_and_day)}"
      </span>
    } else if meetings.any(it => it.status is :held) {
      "You've had {meetings.count(it => it.status is :held).with_noun("meeting", "meetings")} on this"
    } else {
      "You have no meetings on this"
    }
  </p>
}

view ClosedRow(topic: ListedTopic) {
  closed = topic.closed else return

  <li>
    <div><a href="/topics/{topic.id}">{topic.details.title}</a><small>{closed.outcome}</small></div>
    <span class="muted end">{locale.moment_date(closed.at)}</span>
  </li>
}
