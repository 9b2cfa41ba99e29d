// The clerk's dialogs for adding, editing and closing a topic.
import calls
import editing { Draft }
import widgets/dialog { Dialog }
import widgets/toasts
import ../../src/topics { ClosingEffect, Details, ListedTopic }
import ./confirmation { Question, confirming }
import ./layout { Field }
import ./occasions { OccasionField }

pub view NewTopicDialog(on.close) {
  var draft = Draft<Details>.blank()

  <Dialog aria-label="Add a topic" on.close={on.close()}>
    <form
      edits={edit @draft}
      key={1}
      on.submit={
        _ = await Server.topics.add(form)
        on.close()
      }
    >
      <h2>"Add a topic"</h2>
      <p class="muted">"Meetings only link within a topic, so list each matter just once."</p>
      <TopicFields details={edit @draft}/>
      <OccasionField/>
      <footer>
        <button type="button" on.click={on.close()}>"Cancel"</button>
        <button class="primary">"Add topic"</button>
      </footer>
    </form>
  </Dialog>
}

pub view EditTopicDialog(topic: ListedTopic, on.close) {
  var draft = Draft.of(topic.details)
  live is_public_only = topic.public_only_since is not none

  <Dialog aria-label="Edit the topic" on.close={on.close()}>
    <form
      edits={edit @draft}
      key={topic.id}
      on.submit={
        await Server.topics.update(topic.id, form)
        on.close()
      }
    >
      <h2>"Edit the topic"</h2>
      if @is_public_only {
        <p class="muted">"It's public only, so it keeps its title."</p>
      }
      <TopicFields details={edit @draft} is_title_fixed={@is_public_only}/>
      <OccasionField/>
      <footer>
        <button type="button" on.click={on.close()}>"Cancel"</button>
        <button class="primary">"Save"</button>
      </footer>
    </form>
  </Dialog>
}

view TopicFields(edit details: Draft<Details>, is_title_fixed: Bool = false) {
  <Field label="Title" value={edit @details.title} readonly={is_title_fixed} required autofocus/>
  <div>
    <label>"Summary (optional)" <textarea rows="3" value={edit @details.summary}></textarea></label>
  </div>
}

pub view CloseTopicDialog(id: Text, on.close) {
  live effect = Server.topics.closing_effect(id)

  if @effect is some(effect) {
    <Dialog aria-label="Close the topic" on.close={on.close()}>
      <CloseForm effect={effect} on.close={on.close()}/>
    </Dialog>
  }
}

view CloseForm(effect: ClosingEffect, on.close) {
  live decision = calls.deciding_on(effect)
  live confirmation = confirming()

  <form
    on.submit={
      @confirmation.clear()
      await Server.topics.close(@decision.seen, form) catch error {
        return @confirmation.explain(error)
      }
      toasts.show("The topic is closed.", kind: :success)
      on.close()
    }
  >
    <Question confirmation={@confirmation}>"Close “{effect.title}”?"</Question>
    <p>
      "Its meetings will stop counting, and stay in the book as a record. It can't be reopened."
    </p>
    if effect.upcoming > 0 {
      <p class="alert warning">
        "{effect.upcoming.with_noun("upcoming meeting", "upcoming meetings")} will be called off."
      </p>
    }
    if effect.lapsing > 0 {
      <p class="alert warning">
        "{effect.lapsing.with_noun("waiting report", "waiting reports")} will lapse."
      </p>
    }
    <div>
      <label>
        "How it was settled (optional)"
        <textarea
          name="outcome"
          rows="2"
          placeholder="Approved 5–2 at the March public meeting"
        ></textarea>
      </label>
    </div>
    <footer>
      <button type="button" on.click={on.close()}>"Keep it open"</button>
      <button class="danger">"Close it for good"</button>
    </footer>
  </form>
}
