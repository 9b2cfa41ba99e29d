// The buttons that change a meeting, for whoever may use them.
import calls
import editing { Draft }
import widgets/dialog
import widgets/dialog { Dialog }
import widgets/toasts
import ../../share/limits { fewest_people, hours_of_notice }
import ../../src/changes
import ../../src/meetings { Booking, ListedMeeting }
import ./layout { Field }
import ./occasions { OccasionField, occasion_of }

pub view MeetingActions(meeting: ListedMeeting, on.move) {
  live decision = calls.deciding_on(meeting.booking)

  fn cancel() {
    detail = "It will stop counting toward a chain, so the conversation mustn't take place."
    if await dialog.confirm(
      "Cancel this meeting?",
      detail: detail,
      accept: "Yes, cancel it",
      decline: "Keep it",
      is_destructive: true,
    ) {
      await Server.changes.cancel(@decision.seen, _occasion: occasion_of(meeting))
      toasts.show("The meeting is canceled.")
    }
  }

  fn bow_out() {
    detail = if meeting.people.size == fewest_people {
      "That would leave one person, so the meeting will be canceled."
    } else {
      "The others will meet without you, and you can't rejoin."
    }

    if await dialog.confirm(
      "Bow out of this meeting?",
      detail: detail,
      accept: "Bow out",
      decline: "Stay",
      is_destructive: true,
    ) {
      await Server.changes.bow_out(@decision.seen)
      toasts.show("You've bowed out.")
    }
  }

  if meeting.may_manage or meeting.may_bow_out {
    <div class="row actions">
      if meeting.may_manage {
        <button class="small" on.click={on.move()}>"Change"</button>
        <button class="small" on.click={await cancel()}>"Cancel meeting"</button>
      }
      if meeting.may_bow_out {
        <button class="small" on.click={await bow_out()}>"I can't attend"</button>
      }
    </div>
  }
  if meeting.may_put_back { <PutBackButton meeting={meeting}/> }
}

view PutBackButton(meeting: ListedMeeting) {
  live decision = calls.deciding_on(meeting.booking)
  var is_refused = false

  fn put_back() {
    @is_refused = false
    match await Server.changes.put_back(@decision.seen, _occasion: occasion_of(meeting)) {
      :would_be_majority => @is_refused = true
      :accepted => toasts.show("The meeting is back on.", kind: :success)
    }
  }

  <div class="row actions">
    <button class="small" on.click={await put_back()}>"Put it back"</button>
  </div>
  if @is_refused {
    <p class="alert danger" role="alert" style.flex-basis="100%">
      "This meeting stays canceled. It would now bring a majority of the board into one chain of meetings on this topic. The clerk can see this request."
    </p>
  }
}

pub view MoveDialog(booking: Booking, on.close) {
  var draft = Draft.of(booking.plan)

  <Dialog aria-label="Change the meeting" on.close={on.close()}>
    <form
      edits={edit @draft}
      key={booking.id}
      on.submit={
        await Server.changes.move(booking.topic_id, booking.id, form)
        on.close()
      }
    >
      <h2>"Change the meeting"</h2>
      <p class="muted">
        "To add someone, cancel this meeting and request a new one. "
        "Only the clerk can bring it forward to less than {hours_of_notice} hours away."
      </p>
      <Field label="When" type="datetime-local" value={edit @draft.starts} required/>
      <Field label="Where" value={edit @draft.place} required/>
      <div>
        <label>
          "What you'd like to discuss (optional)" <textarea value={edit @draft.purpose}></textarea>
        </label>
      </div>
      <OccasionField/>
      <footer>
        <button type="button" on.click={on.close()}>"Leave it as it is"</button>
        <button class="primary">"Save"</button>
      </footer>
    </form>
  </Dialog>
}
