// The clerk's buttons for a waiting report.
import locale
import widgets/dialog { AlertDialog, Dialog }
import widgets/toasts
import ../../src/entering { Effect }
import ../../src/reports { ListedReport }
import ./chains_section { names }

pub view ReportActions(report: ListedReport) {
  var is_dismissing = false

  // This isn't live, so that the clerk confirms what they've read, and not what has just arrived.
  var effect: Effect? = none
  var has_changed = false

  fn show_effect(is_again: Bool) {
    @effect = await Server.entering.effect(report.topic_id, report.id)
    @has_changed = is_again
  }

  fn enter(confirmed: Text) {
    await Server.entering.enter(report.topic_id, report.id, confirmed) catch error {
      if error.code != "unconfirmed" { fail error }
      await show_effect(true)
      return
    }

    toasts.show("The report is entered.", kind: :success)
    @effect = none
  }

  <div class="row actions">
    <button class="small" on.click={await show_effect(false)}>"Enter"</button>
    <button class="small" on.click={@is_dismissing = true}>"Dismiss"</button>
  </div>
  if @is_dismissing {
    <DismissDialog report={report} on.close={@is_dismissing = false}/>
  }
  if @effect is some(effect) {
    <AlertDialog aria-label="Enter the report" on.close={@effect = none}>
      <form on.submit={await enter(effect.digest)}>
        <h2>"Enter the conversation of {names(report.people)}?"</h2>
        if @has_changed {
          <p class="alert warning" role="alert">
            "Something has changed, so nothing was saved. Look again."
          </p>
        }
        <EffectSummary effect={effect}/>
        <footer>
          <button type="button" autofocus on.click={@effect = none}>"Go back"</button>
          <button class="danger">"Confirm and enter"</button>
        </footer>
      </form>
    </AlertDialog>
  }
}

view EffectSummary(effect: Effect) {
  <div class="stack" id="effect">
    if effect.breach_by is some(majority) {
      <p>
        <strong>"This is a breach by {names(majority)}. "</strong>
        "With the meetings that have begun, it makes a majority. The topic would become public only."
      </p>
    } else {
      <p>
        <strong>"It would become a held meeting. "</strong>
        "With the meetings that have begun, it makes no majority."
      </p>
    }
    if effect.lapsing > 0 {
      <p>"{effect.lapsing.with_noun("other report", "other reports")} would lapse."</p>
    }
    if effect.called_off.is_empty() {
      <p>"No meeting would be called off."</p>
    } else {
      <p>"{effect.called_off.size.with_noun("meeting", "meetings")} would be called off:"</p>
      <ul class="list">
        for meeting in effect.called_off {
          <li>
            <div>{names(meeting.people)}<small>{locale.date_time(meeting.starts)}</small></div>
          </li>
        }
      </ul>
    }
  </div>
  <p class="muted">"This can't be undone."</p>
}

view DismissDialog(report: ListedReport, on.close) {
  <Dialog aria-label="Dismiss the report" on.close={on.close()}>
    <form
      on.submit={
        await Server.reports.dismiss(report.topic_id, report.id, form)
        toasts.show("The report is dismissed.")
        on.close()
      }
    >
      <h2>"Dismiss this report?"</h2>
      <p>"It can't be entered afterward. {names(report.people)} will see your reason."</p>
      <div>
        <label>"Reason" <textarea name="reason" rows="2" required autofocus></textarea></label>
      </div>
      <footer>
        <button type="button" on.click={on.close()}>"Go back"</button>
        <button class="danger">"Dismiss it for good"</button>
      </footer>
    </form>
  </Dialog>
}
