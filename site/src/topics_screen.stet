// The first screen: every topic.
import ../../src/account
import ../../src/topics
import ./layout { Field, Shell }

view TopicsScreen() at "/" in Shell {
  live me = await Server.account.me()
  live listed = await Server.topics.list()

  <title>"Topics"</title>
  <h1>"Topics"</h1>
  <ul class="list">
    for topic in @listed { <li><h3>{topic.details.title}</h3></li> }
  </ul>
  if @me.role is :clerk {
    <form
      on.submit={
        _ = await Server.topics.add(form)
        form.reset()
      }
    >
      <Field label="Title" name="title" required/>
      <Field label="Summary" name="summary"/>
      <button class="primary">"Add topic"</button>
    </form>
  }
}
