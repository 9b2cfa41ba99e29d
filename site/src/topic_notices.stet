// Notices that a topic takes no more meetings.
import icons { Icon }
import locale
import ../../src/topics { Closed, ListedTopic }

pub view PublicOnlyNotice(topic: ListedTopic) {
  since = topic.public_only_since else return

  <p class="alert warning public-only">
    <Icon name={icons.megaphone}/>
    <span>
      <strong>"Public only since {locale.moment_date(since, :long)}. "</strong>
      if topic.was_breached {
        "An unbooked conversation brought a majority of the board into one chain on this topic."
      } else {
        "The board changed, and a chain of meetings on this topic would have held a majority of the new one."
      }
    </span>
  </p>
}

pub view ClosedNotice(closed: Closed) {
  <p class="alert">
    <Icon name={icons.gavel}/>
    <span>
      <strong>"The clerk closed this topic on {locale.moment_date(closed.at, :long)}. "</strong>
      {closed.outcome}
    </span>
  </p>
}
