// Shows the clerk the chain that a meeting would form, if it were booked now.
import ../../src/oversight
import ../../src/requests { Attendees }
import ./chain_diagram { ChainDiagram, Ticket }
import ./name_list { names }
import ./seats { Seats }

pub view ChainPreview(topic_id: Text, attendees: Attendees, widest: Int) {
  live preview = Server.oversight.preview(topic_id, attendees)

  if @preview is some(preview) {
    chain = preview.chain
    on_board = chain.people.filter(person => person.is_on_board)
    stage: chain_diagram.Stage = if preview.is_majority { :refused } else { :proposed }
    proposed = Ticket { id: "proposed", label: "This one", stage, attendees }

    <div class="stack preview">
      <Seats size={preview.board_size} taken={chain.board_members}/>
      <p role="status">
        <strong>
          "Its chain would hold {chain.board_members} of {preview.board_size} board members"
          if preview.is_majority { ", which is a majority" }
        </strong>
        if on_board.is_empty() { "." } else { ": {names(on_board)}." }
      </p>
      <ChainDiagram
        people={chain.people}
        tickets={chain.meetings.map(it => Ticket(it)) + [proposed]}
        widest={widest}
      />
    </div>
  } else {
    <div class="skeleton" style.height="12rem"></div>
  }
}
