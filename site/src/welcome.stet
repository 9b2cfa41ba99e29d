// What people see before they're let in.
import icons { Icon }
import ../../src/board { Person }
import ./chain_diagram { ChainPicture, Ticket }
import ./sign_in { SignInForm }

pub view Welcome() {
  <main class="welcome">
    <div class="stack">
      <p class="eyebrow">"The school board's meeting book"</p>
      <h1>"Meetings Without a Quorum"</h1>
      <p class="lead">
        "A majority of the board may only discuss a topic in public. Small private meetings can add up to a majority without anyone noticing, so book them here, and the one that would is caught in time."
      </p>
    </div>
    <SignInForm/>
    <Example/>
  </main>
}

// A made-up chain, which shows the idea.
view Example() {
  people = [
    Person { id: "a", name: "Alma Reyes", is_on_board: true },
    Person { id: "p", name: "Pat Novak", is_on_board: false },
    Person { id: "b", name: "Ben Okafor", is_on_board: true },
    Person { id: "c", name: "Carol Kim", is_on_board: true },
  ]

  tickets = [
    Ticket { id: "1", label: "Monday", stage: :held, attendees: ["a", "p"] },
    Ticket { id: "2", label: "Tuesday", stage: :held, attendees: ["p", "b"] },
    Ticket { id: "3", label: "Refused", stage: :refused, attendees: ["b", "c"] },
  ]

  <figure class="card">
    <ChainPicture people={people} tickets={tickets}/>
    <figcaption>
      "Alma, Ben and Carol sit on a board of five, and Pat is a parent. Only two people ever meet, but the third meeting would link a majority."
    </figcaption>
  </figure>
}

pub view Waiting() {
  <div class="notice">
    <Icon name={icons.hourglass}/>
    <h1>"The clerk will let you in"</h1>
    <p class="lead">
      "The clerk checks who each person is before they can request a meeting. You'll get an email when that's done."
    </p>
  </div>
}
