// The clerk's table of every meeting, on every topic.
import fields
import locale
import extra/data_table { DataTable }
import widgets/dialog { Dialog }
import ../../src/meetings { ListedMeeting }
import ../../src/oversight
import ./meeting_card { MeetingList, label_of, status_label }

data Row { id: Text, starts: Moment, topic: Text, people: Text, place: Text, status: Text }

Row is fields.Fields

fn Row.new(meeting: ListedMeeting) -> Row {
  Row {
    id: meeting.booking.id,
    starts: meeting.booking.plan.starts,
    topic: meeting.topic,
    people: meeting.people.map(person => copy person.name).join(", "),
    place: meeting.booking.plan.place,
    status: label_of(meeting),
  }
}

pub view MeetingBook() {
  live book = Server.oversight.book()
  live rows = @book.map(all => all.map(meeting => Row(meeting)))
  live columns = [
    data_table.column("starts", "When"),
    data_table.column("topic", "Topic", filter: true, cell_class: "wrap"),
    data_table.column("people", "Who", sortable: false, cell_class: "wrap"),
    data_table.column("place", "Where", cell_class: "wrap"),
    data_table.column("status", "Status", filter: true, cell_class: "card-top"),
  ]
  live table = data_table.table(@rows, row => row.id, @columns, default_sort: "-starts")
  var open_id: Text? = none

  <DataTable table={@table} label="Meetings" empty="No meetings have been booked yet.">
    view cell(row, field) {
      match field {
        "starts" => <button class="link" on.click={@open_id = row.id}>
          {locale.date_time(row.starts)}
        </button>
        "status" => <span class="badge" class.primary={row.status == status_label(:upcoming)}>
          {row.status}
        </span>
        else => "{@table.cell_text(row, field)}"
      }
    }
  </DataTable>
  if @book?.first_where(meeting => meeting.booking.id == @open_id) is some(meeting) {
    <Dialog class="meeting-dialog" aria-label="Meeting" on.close={@open_id = none}>
      <div class="stack">
        <MeetingList meetings={[meeting]}/>
        <div class="row">
          <button class="end" autofocus on.click={@open_id = none}>"Done"</button>
        </div>
      </div>
    </Dialog>
  }
}
