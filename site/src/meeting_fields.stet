// The fields that a request and a report have in common.
import calls
import ../../share/limits { fewest_people, most_people }
import ../../src/account { Me }
import ../../src/board { Person }
import ../../src/requests { Attendees }
import ../../src/topics { ListedTopic }
import ./layout { Field }
import ./people_picker { PeoplePicker }

pub view TopicField(topics: [ListedTopic], edit topic_id: Text) {
  // The chosen topic may be closed while the form is open.
  task forget_closed_topic {
    restart on topics

    if not topics.any(it => it.id == @topic_id) { @topic_id = "" }
  }

  <label>
    "Topic"
    <select value={edit @topic_id} required>
      <option value="">"Choose a topic"</option>
      for topic in topics { <option value={topic.id}>{topic.details.title}</option> }
    </select>
  </label>
}

// Who is in a request or a report. A member is always in their own, but the clerk may be sending it
// for others.
pub helper attendee_list(me: Me, directory: [Person]) {
  // This is a var so that a change of role doesn't add or drop the sender while the form is open.
  pub var includes_me = me.role is not :clerk
  pub var chosen: List<Text> = []
  pub live choices = directory.filter(person => not @includes_me or person.id != me.id)
  pub live everyone: List<Text> = if @includes_me { @chosen + [me.id] } else { @chosen }

  pub fn choose(ids: List<Text>) { @chosen = ids }
}

// `question` is the end of its label, as in "will attend?", and its children are a hint.
pub view AttendeesField(attendees: attendee_list, question: Str, children: view()) {
  live label = if attendees.includes_me { "Who else {question}" } else { "Who {question}" }

  <fieldset name="attendees" class="bare">
    <legend>{@label}</legend>
    <PeoplePicker
      label={@label}
      people={attendees.choices}
      chosen={attendees.chosen}
      on.change={attendees.choose(value)}
    />
    <small>children()</small>
  </fieldset>
}

// A form reads these as a Plan.
pub view PlanFields(purpose_label: Str) {
  <div class="columns pair">
    <Field label="When" name="starts" type="datetime-local" required/>
    <Field label="Where" name="place" required placeholder="A room, or “By phone”"/>
  </div>
  <div><label>{purpose_label} <textarea name="purpose" rows="3"></textarea></label></div>
}

pub fn as_attendees(ids: List<Text>) -> Attendees {
  Attendees.of(ids) else fail calls.invalid(
    "A meeting needs from {fewest_people} to {most_people} people.",
    field: "attendees",
  )
}
