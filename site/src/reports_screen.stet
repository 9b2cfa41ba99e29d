// The reports that someone is in. The clerk gets them all.
import icons { Icon }
import ../../src/account
import ../../src/reports
import ./layout { Shell }
import ./report_card { ReportCards }

view ReportsScreen() at "/reports" in Shell {
  live me = await Server.account.me()
  live listed = await Server.reports.list()
  live waiting = @listed.filter(it => it.status is :waiting)
  live earlier = @listed.filter(it => it.status is not :waiting).reversed()

  <title>"Reports"</title>
  <header>
    <hgroup>
      <h1>"Reports"</h1>
      <p>
        "Conversations that were never booked. Only the people in one, and the clerk, can see it."
      </p>
    </hgroup>
    <a class="button primary" href="/report">
      <Icon name={icons.message_square_plus}/>"Report a conversation"
    </a>
  </header>
  <section>
    <h2>"Waiting for the clerk"</h2>
    if @waiting.is_empty() {
      <p class="empty">"No reports are waiting."</p>
    } else {
      <ReportCards reports={@waiting} is_clerk={@me.role is :clerk} id="waiting"/>
    }
  </section>
  if not @earlier.is_empty() {
    <section>
      <h2>"Earlier"</h2>
      <ReportCards reports={@earlier} is_clerk={@me.role is :clerk} id="earlier"/>
    </section>
  }
}
