# Notes

No question about the spec is open.

## Rules that always hold
A *chain* is any meetings on one topic that are linked by sharing a person, directly or through other meetings. A *majority* is more than half of the sitting members, so an empty seat doesn't count. A topic *takes meetings* until it's closed or becomes *public only*. A *put-back* makes a canceled meeting upcoming again. A *report* tells of a conversation that was never booked, and an *entry* is the clerk's accepting it into the book. It's a *breach* if it makes a majority with the meetings that have begun.

1. **No majority.** No chain on a topic that takes meetings holds a majority of today's board, even when requests, put-backs, entries and changes of board arrive together. A board member counts once in a chain. Anyone else links meetings, but doesn't count.
2. **Refusals.** A request or a put-back that would make a majority is refused, even the clerk's, and no other is refused as one. The refusal is saved for the clerk, so that nobody can map the chains unseen.
3. **An empty board.** While the board is empty, no meeting is booked, put back or entered, no report is taken, and the clerk isn't shown what an entry would do.
4. **The past.** A meeting that has begun is never changed, canceled or removed. It counts as it was booked until its topic is closed, even if someone didn't turn up. Only an entry adds a meeting in the past.
5. **Topics.** Only the clerk adds, edits or closes a topic, or changes the board. A closed topic stays closed, and its meetings stay as they are. Its record has the date that it was closed, and the board of that day.
6. **Public only.** No chain keeps a board from being saved. A topic only becomes public only when the clerk saves a board of which a chain there really would hold a majority, or enters a real breach. It stays so, its title is fixed, and its meetings then never change or grow in number.
7. **In one's own name.** Nobody requests a meeting or reports a conversation in someone else's name, and nobody but the clerk does so for one that they aren't in.
8. **Moving and canceling.** Only whoever requested a meeting, or the clerk, can move or cancel it. Anyone else in it can only take themselves out. Nobody is added to a meeting, and its requester doesn't leave it. One that's called off stays as it is.
9. **Putting back.** A canceled meeting only changes by being put back, and only the clerk, or the requester who canceled it, does that. It comes back as it was, changes no other meeting, and never makes a second one. A meeting of two that its guest ended stays canceled, even if that guest is a clerk who used the clerk's Cancel button.
10. **Notice.** Only the clerk can book a meeting, put one back, or bring one forward, to less than 24 hours away, so that its guests have time to bow out. Exactly 24 is enough for anyone.
11. **The day's limit.** A member sends at most 100 requests, moves, put-backs and reports in a day, which ends at midnight UTC. Those refused as a majority count. Canceling and bowing out don't, and the clerk has no limit.
12. **Reports.** Only the clerk enters or dismisses a report, once and for good, and only while its topic takes meetings. Until it's entered, it changes no chain and makes no request a majority. No report is edited or removed.
13. **Entries.** Unless it's really a breach, an entry leaves the topic taking meetings, and calls off only those that would make a majority.
14. **Privacy.** Only the clerk and the people in a meeting or a report can see it. Only the clerk sees chains, refused requests, breaches, and who made a majority.
15. **Addresses.** Nobody, not even the clerk, changes someone else's email address.
16. **Forms.** No form saves fewer people than it shows.
17. **Mail.** Each person is sent the mails about meetings and reports in the order of the changes, also across a restart.

## Other rules
README.md gives more: who may do what, what a request or a report needs, and the known limits.

### People
- No two people who have been let in share a name, and no two open topics share a title. Case, spacing and most invisible characters don't tell them apart. U+2800 and U+202E can, and so can a look-alike letter from another alphabet.
- A clerk whom ADMIN_EMAIL adds is called "Board Clerk", with a number if that has been used.
- Inviting an address again sends a new link, and is refused if it's under another name.
- Someone who has been invited can be seated and named before they accept. Their invitation can't be deleted while they have a seat, or once they've been named in a meeting or a report.
- People change their own address with their password and a code that's mailed to the new one. They stay signed in, and signing in, resets and mail then go by the new address. The old one is told of the change, but not what the new one is.
- Another account's address is refused, even if its invitation hasn't been accepted. That's only said once its code has been entered, since addresses are private.
- Someone who leaves the board stops counting, but still links meetings. Someone who joins it counts in the meetings that they've already had.
- A disabled person can't be named in a new meeting or report, but still counts in their other meetings, and keeps their seat until the clerk changes the board. A report that already names them can be entered.
- Someone who is no longer a clerk can't see or change the meetings that they booked for others, or see the reports that they made for others.

### Meetings
- A meeting needn't have a board member, since two parents can link two chains.
- A meeting counts from when it's booked. The order of meetings' dates makes no difference to a chain.
- A majority is looked for last. A request or a put-back that's turned down for anything else is told why, leaves no refusal, sends no mail, and doesn't count toward the day's limit.
- If a refused request is repeated, the clerk sees just the latest.
- A canceled meeting stops counting, and so does someone's place in a meeting that they bow out of. If just one person would be left, the meeting is canceled.
- A meeting can be put back as often as needed, and anyone who had bowed out stays out. Its card says who last put it back, and when, even once it's canceled again. Whoever has the right sees the button until the meeting's time comes or its topic stops taking meetings. Any other obstacle is explained when it's pressed.

### Topics and the board
- The clerk may retitle a topic that takes meetings, and no record is kept. It keeps its chains. A new topic starts with none, even under the title of an earlier one.
- Closing a topic, or making it public only, calls off its meetings that haven't begun. Its chains are then shown with the board that sat until it stopped taking meetings.
- If a new board would make a majority on any topics, the clerk first has to confirm each topic, who makes its majority, how many meetings would be called off, and how many reports would lapse. Meetings that are still to come count toward that majority.
- A topic that's public only is among the open topics until it's closed, and its summary can be edited. Every member sees that it's public only, since when, and whether a change of board or an unbooked conversation was the cause. The clerk also sees who made the majority, unless it became public only before that was kept.

### Reports
- A report's time may be before its topic was added. Two reports of one conversation aren't merged, so the clerk dismisses one.
- A dismissal needs a reason, of up to 600 characters like any note, which the people in the report see.
- A waiting report lapses when its topic stops taking meetings, and nobody is mailed about that. The clerk is told beforehand how many would.
- Before entering a report, the clerk confirms whether it's a breach of today's board and by whom, each meeting that would be called off, and how many other reports would lapse.
- A report that isn't a breach becomes a held meeting, marked as entered late, with who reported it, who entered it and when. The topic's upcoming meetings are then taken in the order that they were booked, which moving one or putting it back doesn't change. Each that would make a majority with the held ones and those kept so far is called off for good. Its card says that a late entry was the cause, but not whose.
- A breach joins no chain. The clerk sees it apart from the chains, with the board of that day. The people in it see only that it was entered.

### Forms
- While a field for people holds anything but spaces that hasn't been picked, even a whole name, its form saves nothing, says what wasn't picked, and keeps all that was filled in.
- If anything that the clerk confirms of a board or an entry has changed by then, nothing is saved, and it's shown again.
- However long it is, the confirmation of an entry, a board, a closing or a dismissal opens with its heading and warning in sight, on a phone too. If a press saves nothing, it goes back to its top, and gives the reason above the warning. But if another clerk has saved a board meanwhile, the board's confirmation closes, and the form says so.
- If a change's replies are lost, pressing again in the same form or on the same card saves it only once. A form that's opened afresh is a new change, and so is canceling or putting back a meeting that has been put back since.

### Mail
- The people in a meeting get an email when someone else books, moves, cancels, puts back or calls it off, and a newcomer gets one when they're let in. A change that calls off several of someone's meetings sends them just one.
- Nobody is mailed about a save that changes nothing, and a disabled person isn't mailed.
- The people in a report, and the clerks, get one when someone else reports, enters or dismisses it.
- Each of those has a link, and not the topic, the time or the place.
- One that the relay puts off holds up that person's later ones, and nobody else's. Codes and links for accounts don't wait behind it.
