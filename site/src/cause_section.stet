// Tells the clerk who made the majority on a topic that's public only.
import ../../src/causes
import ./chains_section { names }

pub view CauseSection(topic_id: Text) {
  live cause = Server.causes.of_topic(topic_id)

  if @cause is some(some(cause)) {
    <section id="cause">
      <h2>"Why it's public only"</h2>
      <p>
        <strong>"The majority: {names(cause.majority)}. "</strong>
        "That was {cause.majority.size} of the new board's {cause.board_size}, counting meetings that were still to come. The chains below have just the meetings that were held, and go by the board from before."
      </p>
    </section>
  }
}
