// A report in a list.
import locale
import ../../src/reports { ListedReport, Status }
import ./meeting_card { Card, CardList }

table status_label(status: Status) -> Str {
  :waiting => "Waiting"
  :lapsed  => "Lapsed"
}

pub view ReportCards(reports: [ListedReport], ...CardList) {
  <CardList ...>
    for report in reports {
      <Card
        topic_id={report.topic_id}
        topic={report.topic}
        plan={report.plan}
        people={report.people}
        status={status_label(report.status)}
        is_pending={report.status is :waiting}
        history={history(report)}
      ></Card>
    }
  </CardList>
}

fn history(report: ListedReport) -> Text {
  outcome = match report.status {
    :waiting => "It doesn't count unless the clerk enters it."
    :lapsed => "Its topic stopped taking meetings before it was entered."
  }

  "Reported by {report.reported_by} on {locale.moment_date(report.reported_at)}. {outcome}"
}
