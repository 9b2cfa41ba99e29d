// Where an Occasion comes from. share/occasion.stet says what it's for, and which calls need one.
import page
import ../../share/occasion { Occasion }
import ../../src/meetings { ListedMeeting }

// A form or a newcomer's row goes once its change is made, and is drawn anew for the next. So it
// keeps one of these in a var.
pub fn new_occasion() -> Occasion { page.uuid() }

// Does that for a form, and passes it with the form's other fields.
pub view OccasionField() {
  var occasion = new_occasion()

  <input type="hidden" name="occasion" value={@occasion}/>
}

// A meeting's card can stay through any number of cancellations and put-backs, so this goes by the
// meeting. Either is a new decision each time that it has been put back.
pub fn occasion_of(meeting: ListedMeeting) -> Occasion {
  if meeting.put_back is some(last) { "{last.at}" } else { "" }
}
