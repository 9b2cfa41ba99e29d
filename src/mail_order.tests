// Mail has no date or details, so its order is all that its reader has to go by.
import calls { Seen }
import tasks
import server/scenarios {
  Behavior, PeerResponse, TestClient, anonymous, becomes_true, checkpoint, kill, power_loss,
  send_sigterm, set_peer, set_peer_behavior, start, wait,
}
import ./changes
import ./main { play }
import ./reports
import ./reset
import ./helpers/book { first_booking, own_meetings }
import ./helpers/mailbag { Mail, watch_mail }
import ./helpers/town { Town, next_week, town }

with scenarios

const canceled = "One of your meetings has been canceled"
const put_back = "One of your meetings has been put back"

// Pat has booked a meeting with Ann and Bob, and they've been told.
fn town_with_a_meeting() -> (Town, TestClient) {
  here = town()
  pat = here.join("Pat")
  expect here.ask(pat, "Pat Ann Bob", hours: 24 * 30) is :accepted
  wait(1m)
  (here, pat)
}

// Cancels the meeting or puts it back, and returns the subject of the mail about that.
fn switch(pat: TestClient) -> Text {
  seen = Seen.of(first_booking(pat))
  if own_meetings(pat)[0].status is :upcoming {
    pat.send(Server.changes.cancel(seen))
    return canceled
  }

  expect pat.send(Server.changes.put_back(seen)) is :accepted
  put_back
}

fn answer_mail_to(name: Str, code: Int) {
  behavior = Behavior { response: :status(code), path: "{name}@example.com" }
  set_peer_behavior("smtp", behavior, optional: true)
}

fn mend_the_relay() { set_peer("smtp", :ok) }

test "a mail that's put off still comes before the next, and holds up nobody else's" {
  (begins_canceled, restarts) = (each(false, true), each(false, true))
  play(() => {
    (_, pat) = town_with_a_meeting()
    if begins_canceled { _ = switch(pat) }
    wait(1m)
    mail = watch_mail()
    answer_mail_to("ann", 451)
    first = switch(pat)
    wait(1s)
    expect mail.subjects_to("ann").is_empty() and mail.subjects_to("bob") == [first]
    mend_the_relay()
    wait(9s)
    if restarts {
      kill()
      start([])
    }

    second = switch(pat)
    wait(1s)
    expect mail.subjects_to("bob") == [first, second]
    wait(10m)
    expect mail.subjects_to("ann") == [first, second]
  })
}

test "a link to reset a password doesn't wait behind a mail that's put off" {
  play(() => {
    here = town()
    di = here.join("Di")
    wait(1m)
    mail = watch_mail()
    answer_mail_to("di", 451)
    here.book("Di Pat", hours: next_week)
    wait(1s)
    mend_the_relay()
    here.clerk.send(Server.changes.cancel(Seen.of(first_booking(di))))
    anonymous().send(Server.reset.send_link("di@example.com"))
    wait(1s)
    [link] = mail.subjects_to("di") else panic("just the link has come")
    anonymous().send(Server.reset.set_password(mail.code_for("di"), "another-password"))
    wait(10m)
    expect mail.subjects_to("di") == [link, "You've been named in a meeting", canceled]
  })
}

test "a mail that's refused for good is dropped, and holds up nothing" {
  play(() => {
    (_, pat) = town_with_a_meeting()
    mail = watch_mail()
    answer_mail_to("ann", 552)
    _ = switch(pat)
    wait(10s)
    mend_the_relay()
    _ = switch(pat)
    wait(1s)
    expect mail.subjects_to("ann") == [put_back]
    wait(10m)
    expect mail.subjects_to("ann") == [put_back]
  })
}

test "a mail that's put off for three days is dropped, and the next still goes" {
  set_time_limit(2m)
  play(() => {
    (_, pat) = town_with_a_meeting()
    (mail, log) = (watch_mail(), checkpoint())
    answer_mail_to("ann", 451)
    _ = switch(pat)
    _ = switch(pat)
    wait(71h, jumps: 10)
    expect not log.was_logged("gave up on")
    expect becomes_true(2h, () => log.was_logged("gave up on"))
    mend_the_relay()
    wait(15m)
    expect mail.subjects_to("ann") == [put_back]
  })
}

test "changes that arrive together are mailed in the order that they were saved" {
  play(() => {
    (here, pat) = town_with_a_meeting()
    (seen, mail) = (Seen.of(first_booking(pat)), watch_mail())
    statuses = simulate(only: [], () => tasks.map_index(4, i => {
      sender = if i < 2 { copy pat } else { copy here.clerk }
      if i % 2 == 0 {
        return sender.post_call(Server.changes.cancel(seen)).status()
      }

      sender.post_call(Server.changes.put_back(seen)).status()
    }))

    wait(1m)
    saved = statuses.count(status => status == 200)
    expect saved > 0
    in_order: List<Text> = [canceled, put_back, canceled, put_back]
    expect mail.subjects_to("ann") == in_order[..saved]
  })
}

// ## Whatever the relay and the server do

type Relay = sound | puts_off_ann | refuses_ann | puts_off_everyone | down | stalls | hangs_up
type Pause = moment | seconds | minutes
type Restart = killed | power_cut | stopped

// Each step sets the relay, makes a change that Ann and Bob are told of, and lets time pass.
data Step { relay: Relay, change: Change, pause: Pause, restart: Restart? }
type Change = cancel_or_put_back | book | report_or_dismiss
type Steps = List<Step> where it.size <= 8

fn set_relay(relay: Relay) {
  mend_the_relay()
  match relay {
    :sound => {}
    :puts_off_ann => answer_mail_to("ann", 451)
    :refuses_ann => answer_mail_to("ann", 552)
    :puts_off_everyone => set_peer("smtp", :status(451), optional: true)
    :down => set_peer("smtp", :down, optional: true)
    :stalls => set_peer("smtp", :stall, optional: true)
    :hangs_up => set_peer("smtp", :drop, optional: true)
  }
}

// Returns the subject of the mail about it.
fn make(here: Town, pat: TestClient, change: Change) -> Text {
  match change {
    :cancel_or_put_back => switch(pat)
    :book => {
      expect here.ask(pat, "Pat Ann Bob", hours: 24 * 31) is :accepted
      "You've been named in a meeting"
    }
    :report_or_dismiss => {
      waiting = pat.send(Server.reports.list()).first_where(it => it.status is :waiting) else {
        _ = here.report(pat, "Pat Ann Bob")
        return "A conversation has been reported"
      }

      here.clerk.send(Server.reports.dismiss(here.buses, waiting.id, "Not so"))
      "A report has been dismissed"
    }
  }
}

// A mail may be sent again if its answer was lost, but only before the next one is.
fn without_repeats(got: [Mail]) -> List<Text> {
  var subjects = List<Text>(), last_id = ""
  for sent in got {
    if sent.id != last_id { subjects.push(sent.subject) }
    last_id = sent.id
  }

  subjects
}

fn is_in_order_among(got: [Text], told: [Text]) -> Bool {
  var found = 0
  for subject in told {
    if got.get(found) == subject { found += 1 }
  }

  found == got.size
}

test "each person is sent every change's mail in order, unless it's refused" (steps: Steps) {
  set_time_limit(5m)
  play(() => {
    (here, pat) = town_with_a_meeting()
    mail = watch_mail()
    var told = List<Text>()
    for step in steps {
      set_relay(step.relay)
      told.push(make(here, pat, step.change))
      match step.pause {
        :moment => wait(1ms)
        :seconds => wait(10s)
        :minutes => wait(4m)
      }

      match step.restart else continue {
        :killed => kill()
        :power_cut => power_loss()
        :stopped => send_sigterm()
      }

      start([])
    }

    mend_the_relay()
    wait(25m)
    expect without_repeats(mail.to("bob")) == told
    if steps.any(step => step.relay is :refuses_ann) {
      expect is_in_order_among(without_repeats(mail.to("ann")), told)
    } else {
      expect without_repeats(mail.to("ann")) == told
    }
  })
}

test "a crash at any point in sending them keeps the order" {
  set_time_limit(5m)
  play(() => {
    (here, pat) = town_with_a_meeting()
    mail = watch_mail()
    set_relay(:puts_off_everyone)
    told = Change.all.map(change => make(here, pat, change))
    wait(290s)
    mend_the_relay()
    simulate(only: [:crash, :power_loss], () => wait(2m))
    wait(15m)
    expect without_repeats(mail.to("ann")) == told
  })
}
