// A report in a list.
import locale
import ../../src/reports { ListedReport, Status }
import ./meeting_card { Card, CardList }
import ./report_actions { ReportActions }

table status_label(status: Status) -> Str {
  :waiting   => "Waiting"
  :lapsed    => "Lapsed"
  :dismissed => "Dismissed"
  :entered   => "Entered"
}

pub view ReportCards(reports: [ListedReport], is_clerk: Bool, ...CardList) {
  <CardList ...>
    for report in reports {
      <Card
        topic_id={report.topic_id}
        topic={report.topic}
        plan={report.plan}
        people={report.people}
        status={if report.is_breach { "Entered as a breach" } else { status_label(report.status) }}
        is_pending={report.status is :waiting}
        history={history(report)}
      >
        if is_clerk and report.status is :waiting { <ReportActions report={report}/> }
      </Card>
    }
  </CardList>
}

fn history(report: ListedReport) -> Text {
  reported = "Reported by {report.reported_by} on {locale.moment_date(report.reported_at)}."
  "{reported} {outcome(report)}"
}

fn outcome(report: ListedReport) -> Text {
  if report.status is :lapsed {
    return "Its topic stopped taking meetings before it was entered."
  }

  decided = report.decided else return "It doesn't count unless the clerk enters it."
  told = "{status_label(report.status)} by {decided.by} on {locale.moment_date(decided.at)}"
  if decided.reason is some(reason) { "{told}: “{reason}”" } else { "{told}." }
}
