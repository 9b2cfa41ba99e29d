// The fields that a request and a report have in common.
import calls
import ../../share/limits { fewest_people, most_people }
import ../../src/requests { Attendees }
import ../../src/topics { ListedTopic }
import ./layout { Field }

pub view TopicField(topics: [ListedTopic], edit topic_id: Text) {
  // The chosen topic may be closed while the form is open.
  task forget_closed_topic {
    restart on topics

    if not topics.any(it => it.id == @topic_id) { @topic_id = "" }
  }

  <label>
    "Topic"
    <select value={edit @topic_id} required>
      <option value="">"Choose a topic"</option>
      for topic in topics { <option value={topic.id}>{topic.details.title}</option> }
    </select>
  </label>
}

// A form reads these as a Plan.
pub view PlanFields(purpose_label: Str) {
  <div class="columns pair">
    <Field label="When" name="starts" type="datetime-local" required/>
    <Field label="Where" name="place" required placeholder="A room, or “By phone”"/>
  </div>
  <div><label>{purpose_label} <textarea name="purpose" rows="3"></textarea></label></div>
}

pub fn as_attendees(ids: List<Text>) -> Attendees {
  Attendees.of(ids) else fail calls.invalid(
    "A meeting needs from {fewest_people} to {most_people} people.",
    field: "attendees",
  )
}
