// The clerk's buttons for a waiting report.
import locale
import widgets/dialog { AlertDialog, Dialog }
import widgets/toasts
import ../../src/entering { Effect }
import ../../src/reports { ListedReport }
import ./confirmation { Question, confirming, is_unconfirmed }
import ./name_list { names }

pub view ReportActions(report: ListedReport) {
  var is_dismissing = false

  // This isn't live, so that the clerk confirms what they've read, and not what has just arrived.
  var effect: Effect? = none
  live confirmation = confirming()

  fn show_effect() {
    @effect = await Server.entering.effect(report.topic_id, report.id)
    @confirmation.clear()
  }

  fn enter(confirmed: Text) {
    await Server.entering.enter(report.topic_id, report.id, confirmed) catch error {
      if is_unconfirmed(error) { await show_effect() }
      fail error
    }

    toasts.show("The report is entered.", kind: :success)
    @effect = none
  }

  <div class="row actions">
    <button class="small" on.click={await show_effect()}>"Enter"</button>
    <button class="small" on.click={@is_dismissing = true}>"Dismiss"</button>
  </div>
  if @is_dismissing {
    <DismissDialog report={report} on.close={@is_dismissing = false}/>
  }
  if @effect is some(effect) {
    <AlertDialog aria-label="Enter the report" on.close={@effect = none}>
      <form
        on.submit={
          @confirmation.clear()
          await enter(effect.digest) catch error { @confirmation.explain(error) }
        }
      >
        <Question confirmation={@confirmation}>
          "Enter the conversation of {names(report.people)}?"
        </Question>
        <EffectSummary effect={effect}/>
        <footer>
          <button type="button" autofocus on.click={@effect = none}>"Go back"</button>
          <button class="danger">"Confirm and enter"</button>
        </footer>
      </form>
    </AlertDialog>
  }
}

view EffectSummary(effect: Effect) {
  <div class="stack" id="effect">
    if effect.breach_by is some(majority) {
      <p>
        <strong>"This is a breach by {names(majority)}. "</strong>
        "With the meetings that have begun, it makes a majority. The topic would become public only. That can't be undone."
      </p>
    } else {
      <p>
        <strong>"It would become a held meeting. "</strong>
        "With the meetings that have begun, it makes no majority. Entering it can't be undone."
      </p>
    }
    if effect.lapsing > 0 {
      <p>"{effect.lapsing.with_noun("other report", "other reports")} would lapse."</p>
    }
    if effect.called_off.is_empty() {
      <p>"No meeting would be called off."</p>
    } else {
      <p>"{effect.called_off.size.with_noun("meeting", "meetings")} would be called off:"</p>
      <ul class="list">
        for meeting in effect.called_off {
          <li>
            <div>{names(meeting.people)}<small>{locale.date_time(meeting.starts)}</small></div>
          </li>
        }
      </ul>
    }
  </div>
}

view DismissDialog(report: ListedReport, on.close) {
  live confirmation = confirming()

  <Dialog aria-label="Dismiss the report" on.close={on.close()}>
    <form
      on.submit={
        @confirmation.clear()
        await Server.reports.dismiss(report.topic_id, report.id, form) catch error {
          return @confirmation.explain(error)
        }
        toasts.show("The report is dismissed.")
        on.close()
      }
    >
      <Question confirmation={@confirmation}>"Dismiss this report?"</Question>
      <p>"It can't be entered afterward. {names(report.people)} will see your reason."</p>
      <div>
        <label>"Reason" <textarea name="reason" rows="2" required autofocus></textarea></label>
      </div>
      <footer>
        <button type="button" on.click={on.close()}>"Go back"</button>
        <button class="danger">"Dismiss it for good"</button>
      </footer>
    </form>
  </Dialog>
}
