// The clerk's list of the requests that were refused on a topic.
import locale
import widgets/dialog { Dialog }
import ../../src/oversight { ShownRefusal }
import ./meeting_card { PeopleChips }
import ./preview { ChainPreview }

pub view RefusalsSection(topic_id: Text, takes_meetings: Bool) {
  live refusals = Server.oversight.refusals(topic_id)

  if @refusals is some(refusals) and not refusals.is_empty() {
    <section>
      <hgroup>
        <h2>"Refused requests"</h2>
        <p>
          "Each would have made a majority. Several are a sign that the topic belongs on a public agenda."
        </p>
      </hgroup>
      <ul class="list" id="refusals">
        for refusal in refusals {
          <RefusalRow topic_id={topic_id} refusal={refusal} takes_meetings={takes_meetings}/>
        }
      </ul>
    </section>
  }
}

view RefusalRow(topic_id: Text, refusal: ShownRefusal, takes_meetings: Bool) {
  var is_explaining = false

  <li>
    <div>
      <PeopleChips people={refusal.people}/>
      <small>"Requested by {refusal.requested_by}, {locale.date_time(refusal.at)}"</small>
    </div>
    if takes_meetings {
      <button class="small" on.click={@is_explaining = true}>"Show the chain"</button>
    }
    if @is_explaining {
      <Dialog
        class="wide-dialog"
        aria-label="The chain that it would form"
        on.close={@is_explaining = false}
      >
        <div class="stack">
          <h2>"If this meeting were requested today"</h2>
          <ChainPreview topic_id={topic_id} attendees={refusal.attendees} widest={1260}/>
          <div class="row">
            <button class="end" autofocus on.click={@is_explaining = false}>"Done"</button>
          </div>
        </div>
      </Dialog>
    }
  </li>
}
