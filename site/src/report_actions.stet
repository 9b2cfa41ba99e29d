// The clerk's buttons for a waiting report.
import widgets/dialog { Dialog }
import widgets/toasts
import ../../src/reports { ListedReport }
import ./chains_section { names }

pub view ReportActions(report: ListedReport) {
  var is_dismissing = false

  <div class="row actions">
    <button class="small" on.click={@is_dismissing = true}>"Dismiss"</button>
  </div>
  if @is_dismissing {
    <DismissDialog report={report} on.close={@is_dismissing = false}/>
  }
}

view DismissDialog(report: ListedReport, on.close) {
  <Dialog aria-label="Dismiss the report" on.close={on.close()}>
    <form
      on.submit={
        await Server.reports.dismiss(report.topic_id, report.id, form)
        toasts.show("The report is dismissed.")
        on.close()
      }
    >
      <h2>"Dismiss this report?"</h2>
      <p>"It can't be entered afterward. {names(report.people)} will see your reason."</p>
      <div>
        <label>"Reason" <textarea name="reason" rows="2" required autofocus></textarea></label>
      </div>
      <footer>
        <button type="button" on.click={on.close()}>"Go back"</button>
        <button class="danger">"Dismiss it for good"</button>
      </footer>
    </form>
  </Dialog>
}
