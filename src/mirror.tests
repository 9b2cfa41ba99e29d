// Sends the model's actions to the real server, and checks that it shows what the model holds.
import calls { Edit, Seen }
import server/scenarios { TestClient, wait }
import ./board { Person }
import ./causes
import ./changes
import ./entering { CalledOff, Effect }
import ./meetings { Booking }
import ./model { Action, Booked, Foreseen, Model, Outcome, Warned, everyone, first_clerk, up_to }
import ./oversight { Standing, Warning }
import ./people
import ./reports
import ./requests
import ./state { Plan }
import ./topics { ClosingEffect }
import ./helpers/accounts { change_email, signed_in }
import ./helpers/book { own_meetings, titled }
import ./helpers/town { Town, town }

// The ids of the topics, the booked meetings and the reports are in the model's order.
pub data Mirror {
  town: Town,
  began: Moment,
  clients: Map<Int, TestClient>,
  topic_ids: List<Text>,
  meeting_ids: List<Text> = [],
  report_keys: List<(Text, Text)> = [],
  new_mailboxes: Map<Int, Text> = Map(),
}

pub fn Mirror.new() -> Mirror {
  here = town()
  Mirror {
    began: Moment.checked_from_ms(Clock.now().ms()) else never,  // A change's time is in whole ms.
    clients: Map.of([first_clerk], who => (who, copy here.clerk)),
    topic_ids: [here.buses, here.lunches],
    town: here,
  }
}

// People only accept their invitations once they're needed, which keeps a short scene short.
pub fn Mirror.sign_in(edit self, who: Int) {
  if not @clients.has(who) { @clients[who] = @town.join(everyone[who]) }
}

// The model has no addresses, since they should make no difference.
pub fn Mirror.change_address(edit self, who: Int, mailbox: Str) {
  @sign_in(who)
  change_email(@client(who), mailbox)
  @new_mailboxes[who] = mailbox
  @clients[who] = signed_in(mailbox)
}

pub fn Mirror.wait_until(edit self, hour: Int) {
  wait(@began + 1h * hour - Clock.now(), jumps: 2)

  // A session ends after 30 days.
  @town.clerk = signed_in("clerk")
  for who in @clients.keys() {
    @clients[who] = if who == first_clerk {
      @town.clerk
    } else {
      signed_in(@new_mailboxes.get(who) else everyone[who].lower_ascii())
    }
  }
}

fn Mirror.client(self, who: Int) -> TestClient { @clients.get(who) else panic("not signed in") }

fn Mirror.ids(self, people: [Int]) -> List<Text> {
  people.map(who => copy (@town.ids.get(everyone[who]) else never))
}

fn Mirror.plan(self, hour: Int) -> Plan {
  Plan { starts: @began + 1h * hour, place: "Library", purpose: "" }
}

fn Mirror.booking(self, id: Str, meeting: Booked) -> Booking {
  Booking {
    id,
    topic_id: @topic_ids[meeting.topic],
    plan: @plan(meeting.hour),
    attendees: @ids(meeting.people),
  }
}

fn Mirror.board_members(self, people: [Int]) -> List<Person> {
  people
    .map(who => Person { id: @ids([who])[0], name: everyone[who], is_on_board: true })
    .sorted_by(it => it.name[..])
}

fn Mirror.warning(self, warned: Warned) -> Warning {
  Warning {
    topic_id: @topic_ids[warned.topic],
    title: title_of(warned.topic),
    majority: @board_members(warned.majority),
    upcoming: warned.upcoming,
    lapsing: warned.lapsing,
  }
}

fn Mirror.effect(self, foreseen: Foreseen) -> Effect {
  called_off = foreseen.called_off.map(((position, hour, people)) => CalledOff {
    id: @meeting_ids[position],
    starts: @plan(hour).starts,
    people: people
      .map(((who, is_on_board)) => Person { id: @ids([who])[0], name: everyone[who], is_on_board })
      .sorted_by(it => (not it.is_on_board, it.name[..])),
  })

  Effect(foreseen.breach_by.map(people => @board_members(people)), called_off, foreseen.lapsing)
}

fn title_of(topic: Int) -> Text {
  match topic {
    0 => "Bus routes"
    1 => "School lunches"
    else => "Topic {topic}"
  }
}

// ## Acting

// This makes just one call. A refusal has to be the mutation's own, and not a rule's 500.
pub fn Mirror.perform(self, by: Int, action: Action) -> Outcome {
  @send(@client(by), action) catch error {
    expect error.kind is :forbidden | :not_found | :invalid
    :refused
  }
}

fn Mirror.send(self, client: TestClient, action: Action) -> Outcome {
  match action {
    :request(topic, people, hour) => {
      answer = client.send(Server.requests.send(@topic_ids[topic], @ids(people), @plan(hour)))
      if answer is :would_be_majority { return :majority }
    }
    :change(position, seen, change) => {
      booking = @booking(@meeting_ids[position], seen)
      match change {
        :move(hour) => {
          moved = Edit.of(booking.plan, @plan(hour))
          _ = client.send(Server.changes.move(booking.topic_id, booking.id, moved))
        }
        :cancel => client.send(Server.changes.cancel(Seen.of(booking)))
        :bow_out => client.send(Server.changes.bow_out(Seen.of(booking)))
      }
    }
    :put_back(position, seen) => {
      answer = client.send(Server.changes.put_back(Seen.of(@booking(@meeting_ids[position], seen))))
      if answer is :would_be_majority { return :majority }
    }
    :seat(seen, board, confirmed) => {
      warnings = confirmed.map(it => @warning(it))
      _ = client.send(Server.board.set(warnings, Edit.of(@ids(seen), @ids(board))))
    }
    :report(topic, people, hour) =>
      client.send(Server.reports.send(@topic_ids[topic], @ids(people), @plan(hour)))
    :enter(position, seen) => {
      (topic_id, id) = @report_keys[position]
      client.send(Server.entering.enter(topic_id, id, @effect(seen).digest))
    }
    :dismiss(position) => {
      (topic_id, id) = @report_keys[position]
      client.send(Server.reports.dismiss(topic_id, id, "Not so"))
    }
    :close(topic, upcoming, lapsing) => {
      effect = ClosingEffect { id: @topic_ids[topic], title: title_of(topic), upcoming, lapsing }
      client.send(Server.topics.close(Seen.of(effect), ""))
    }
    :add_topic => _ = client.send(Server.topics.add(titled(title_of(@topic_ids.size))))
    :set_clerk(who, is_clerk) => client.send(Server.people.set_clerk(@ids([who])[0], is_clerk))
  }

  :done
}

pub fn Mirror.previews_majority(self, topic: Int, people: [Int]) -> Bool {
  @town.clerk.send(Server.oversight.preview(@topic_ids[topic], @ids(people))).is_majority
}

pub fn Mirror.check_warnings(self, model: Model, board: [Int]) {
  expect @town.clerk.send(Server.oversight.warnings(@ids(board)))
    == model.warnings(board).map(it => @warning(it))
}

pub fn Mirror.check_effect(self, model: Model, position: Int) {
  (topic_id, id) = @report_keys[position]
  expect @town.clerk.send(Server.entering.effect(topic_id, id)) == @effect(model.foresee(position))
}

// ## Looking

// All that the clerk is shown. Meetings are in the order of `Model.meetings`.
pub data Picture {
  board: List<Text>,
  book: List<BookLine>,
  reports: List<BookLine>,
  topics: List<TopicPicture>,
  public_only: List<Text>,
  standings: List<Standing>,
}

pub data BookLine { booking: Booking, status: Text, requester: Text, put_back_by: Text? = none }

pub data TopicPicture {
  board_size: Int,
  counts: List<Int>,
  chains: List<(List<Text>, Int)>,  // each one's people, and how many meetings it has
  unlinked: List<Text>,
  refusals: List<(Text, List<Text>)>,  // who asked, and for whom
  majority: List<Person>,
}

// This also learns the ids of any new topics, meetings and reports.
pub fn Mirror.look(edit self) -> Picture {
  clerk = copy @town.clerk
  book = clerk.send(Server.oversight.book())
    .sorted_by(it => (it.entered_late is not none, it.booking.id[..]))
  @meeting_ids = book.filter(it => it.entered_late is none).map(it => copy it.booking.id)
  reported = clerk.send(Server.reports.list())
  @report_keys = reported.map(it => (copy it.topic_id, copy it.id))
  listed = clerk.send(Server.topics.list()).sorted_by(it => it.id[..])
  @topic_ids = listed.map(it => copy it.id)
  Picture {
    board: clerk.send(Server.board.roster()).seats,
    book: book.map(it => BookLine {
      booking: it.booking,
      status: it.status.name,
      requester: it.requested_by,
      put_back_by: it.put_back?.by,
    }),
    reports: reported.map(it => BookLine {
      booking: Booking {
        id: it.id,
        topic_id: it.topic_id,
        plan: it.plan,
        attendees: ids_of(it.people),
      },
      status: if it.is_breach { "breach" } else { it.status.name },
      requester: it.reported_by,
    }),
    topics: @topic_ids.map(id => look_at_topic(clerk, id)),
    public_only: listed.filter(it => it.public_only_since is not none).map(it => copy it.id),
    standings: clerk.send(Server.oversight.standings()),
  }
}

fn look_at_topic(clerk: TestClient, id: Str) -> TopicPicture {
  shown = clerk.send(Server.oversight.chains(id))
  refusals = clerk.send(Server.oversight.refusals(id))
  TopicPicture {
    board_size: shown.board_size,
    counts: shown.chains.map(it => it.board_members),
    chains: shown.chains.map(it => (ids_of(it.people), Int(it.meetings.size))).sorted(),
    unlinked: ids_of(shown.unlinked),
    refusals: refusals.map(it => (copy it.requested_by, ids_of(it.people))).sorted(),
    majority: clerk.send(Server.causes.of_topic(id))?.majority else [],
  }
}

fn ids_of(people: [Person]) -> List<Text> { people.map(it => copy it.id).sorted() }

// A meeting that was entered late has its report's id.
fn Mirror.with_ids(self, model: Model) -> List<(Text, Booked)> {
  entered = up_to(model.reports.size).filter(i => model.reports[i].fate is :entered)
  up_to(model.booked.size).map(i => (copy @meeting_ids[i], copy model.booked[i]))
    + entered.map(i => (copy @report_keys[i].1, copy model.reports[i].meeting))
}

// What `look` should return, if the server holds what this model does.
pub fn Mirror.picture_of(self, model: Model) -> Picture {
  topics = up_to(model.topics.size)
  Picture {
    board: @ids(model.board),
    book: @with_ids(model).map(((id, meeting)) => BookLine {
      booking: @booking(id, meeting),
      status: model.status(meeting),
      requester: everyone[meeting.requester],
      put_back_by: meeting.put_back_by.map(who => Text(everyone[who])),
    }),
    reports: up_to(model.reports.size).map(i => {
      booking = @booking(@report_keys[i].1, model.reports[i].meeting)
      BookLine {
        booking: Booking { ..booking, attendees: booking.attendees.sorted() },
        status: model.fate_of(model.reports[i]),
        requester: everyone[model.reports[i].meeting.requester],
      }
    }),
    topics: topics.map(topic => @picture_of_topic(model, topic)),
    public_only: model.public_only.keys().sorted().map(topic => copy @topic_ids[topic]),
    standings: topics.filter(topic => model.topics[topic] is none).map(topic => Standing {
      topic_id: @topic_ids[topic],
      board_size: model.seats_on(topic).size,
      chains: model.chains(topic).size,
      meetings: model.counted_on(topic).size,
      fullest: model.counts(topic).first() else 0,
      refusals: model.refused.count(it => it.0 == topic),
      majority: @board_members(model.majorities.get(topic) else []),
    }),
  }
}

fn Mirror.picture_of_topic(self, model: Model, topic: Int) -> TopicPicture {
  (seats, chains, counted) = (model.seats_on(topic), model.chains(topic), model.counted_on(topic))
  refused = model.refused.filter(it => it.0 == topic)
  TopicPicture {
    board_size: seats.size,
    counts: model.counts(topic),
    chains: chains
      .map(people => (@ids(people).sorted(), counted.count(it => people.has(it.people[0]))))
      .sorted(),
    unlinked: @ids(seats.filter(who => not chains.any(people => people.has(who)))).sorted(),
    refusals: refused.map(it => (Text(everyone[it.1]), @ids(it.2).sorted())).sorted(),
    majority: @board_members(model.majorities.get(topic) else []),
  }
}

// Someone sees the meetings that they're in, and a clerk those that they requested too.
pub fn Mirror.check_own_meetings(self, model: Model, who: Int) {
  theirs = @with_ids(model).filter(((_, meeting)) => {
    meeting.people.has(who) or (meeting.requester == who and model.clerks.has(who))
  })

  expect own_meetings(@client(who)).map(it => (copy it.booking.id, it.may_put_back)).sorted()
    == theirs.map(it => (copy it.0, model.offers_put_back(who, it.1))).sorted()
}

// Someone sees the reports that they're in. A clerk sees them all, and which was a breach.
pub fn Mirror.check_own_reports(self, model: Model, who: Int) {
  is_clerk = model.clerks.has(who)
  theirs =
    up_to(model.reports.size).filter(i => is_clerk or model.reports[i].meeting.people.has(who))
  expect @client(who).send(Server.reports.list()).map(it => (copy it.id, it.is_breach))
    == theirs.map(i => (copy @report_keys[i].1, is_clerk and model.reports[i].fate is :breach))
}
