// Tells the clerk who made the majority on a topic that's public only.
import locale
import ../../src/causes { Breach }
import ./chain_diagram { ChainDiagram, Ticket }
import ./name_list { names }
import ./report_card { ReportCards }

pub view CauseSection(topic_id: Text) {
  live cause = Server.causes.of_topic(topic_id)

  if @cause is some(some(cause)) {
    <section id="cause">
      <h2>
        if cause.breach is none { "Why it's public only" } else { "The breach" }
      </h2>
      <p>
        <strong>"The majority: {names(cause.majority)}. "</strong>
        if cause.breach is none {
          "That was {cause.majority.size} of the new board's {cause.board_size}, counting meetings that were still to come. The chains below have just the meetings that were held, and go by the board from before."
        } else {
          "That was {cause.majority.size} of the board's {cause.board_size} when this conversation was entered. It's in none of the chains below."
        }
      </p>
      if cause.breach is some(breach) { <BreachPicture breach={breach}/> }
    </section>
  }
}

view BreachPicture(breach: Breach) {
  live report = breach.report
  live conversation = Ticket {
    id: @report.id,
    label: locale.moment_date(@report.plan.starts, :month_and_day),
    stage: :breach,
    attendees: @report.people.map(person => copy person.id),
  }

  <div class="card">
    <ChainDiagram
      people={breach.chain.people}
      tickets={breach.chain.meetings.map(it => Ticket(it)) + [@conversation]}
    />
  </div>
  <ReportCards reports={[@report]} is_clerk={true}/>
}
