// The board drawn as a row of seats.
import ../../share/limits { majority_of }

// `taken` seats are filled in, and a line marks where a majority begins.
pub view Seats(size: Size, taken: Int) {
  live majority = majority_of(size)

  <span
    class="seats"
    class.at-limit={taken == @majority - 1}
    class.over={taken >= @majority}
    role="img"
    aria-label="{taken} of {size} board members, where {@majority} would be a majority"
  >
    for seat in 1..=size {
      <span class="seat" class.taken={seat <= taken} class.tips={seat == @majority}></span>
    }
  </span>
}

// Says what the limit is for a board of this size.
pub view RuleBanner(size: Size) {
  live majority = majority_of(size)

  if size == 0 {
    <p class="alert warning">
      <span>
        "No meetings can be requested until the clerk has listed "
        <a href="/board">"the board"</a> "."
      </span>
    </p>
  } else {
    <div class="rule">
      <Seats size={size} taken={@majority - 1}/>
      <p>
        <strong>"A majority of this board is {@majority} of {size}. "</strong>
        "Meetings on one topic that share any person form a chain, and a chain may hold at most {(@majority - 1).with_noun("board member", "board members")}."
      </p>
    </div>
  }
}
