// The clerk's view of a topic's chains.
import ../../share/limits { majority_of }
import ../../src/oversight { ShownChain }
import ./chain_diagram { ChainDiagram, Legend, Ticket }
import ./meeting_actions { MoveDialog }
import ./meeting_card { MeetingCards }
import ./name_list { names }
import ./seats { Seats }

pub view ChainsSection(topic_id: Text, takes_meetings: Bool) {
  live found = Server.oversight.chains(topic_id)

  // The dialog isn't in a chain's card, which may be replaced whenever anyone books a meeting.
  var moving_id: Text? = none

  if @found is some(found) {
    <section>
      <header>
        <h2>"Chains"</h2>
        if not found.chains.is_empty() { <Legend/> }
      </header>
      if found.chains.is_empty() {
        <p class="empty">"No private meetings count on this topic."</p>
      }
      for chain in found.chains key chain.meetings[0].booking.id {
        <ChainCard
          chain={chain}
          board_size={found.board_size}
          takes_meetings={takes_meetings}
          on.move={@moving_id = value}
        />
      }
      if not found.chains.is_empty() and not found.unlinked.is_empty() {
        <p class="muted unlinked">"In no chain: {names(found.unlinked)}."</p>
      }
    </section>
    meetings = found.chains.flat_map(chain => chain.meetings)
    if meetings.first_where(it => it.booking.id == @moving_id) is some(meeting) {
      <MoveDialog booking={meeting.booking} on.close={@moving_id = none}/>
    }
  } else {
    <div class="skeleton" style.height="14rem"></div>
  }
}

view ChainCard(chain: ShownChain, board_size: Size, takes_meetings: Bool, on.move: Text) {
  live on_board = chain.people.filter(person => person.is_on_board)

  <article class="card stack chain">
    <div class="row">
      <h3>
        if @on_board.is_empty() { "No board members" } else { {names(@on_board)} }
      </h3>
      <div class="row end">
        <span class="count">"{chain.board_members} of {board_size}"</span>
        <Seats size={board_size} taken={chain.board_members}/>
        if takes_meetings {
          <Room board_size={board_size} taken={chain.board_members}/>
        }
      </div>
    </div>
    <ChainDiagram people={chain.people} tickets={chain.meetings.map(it => Ticket(it))}/>
    <details>
      <summary>{chain.meetings.size.with_noun("meeting", "meetings")}</summary>
      <MeetingCards meetings={chain.meetings} on.move={on.move(value)}/>
    </details>
  </article>
}

// How many more board members a chain can take.
pub view Room(board_size: Size, taken: Int) {
  room = majority_of(board_size) - 1 - taken

  if room == 0 {
    <span class="badge warning room">"At the limit"</span>
  } else {
    <span class="badge room">"Room for {room} more"</span>
  }
}
