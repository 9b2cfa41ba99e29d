# Notes

## Open questions
The brief and the tickets don't settle these, so each has the answer that the app gives today.

- **May a meeting be put back if it would now make a majority?** No, not even by the clerk. The ticket doesn't list this, but rule 1 outranks it. It's refused as a request would be, so it's saved for the clerk and counts toward the day's limit. Otherwise a member could use the button to map the chains unseen.
- **May a member put back a meeting that's less than 24 hours away?** No, only the clerk may. The ticket only asks that its time be ahead, but rule 12 is taken to cover it. Nobody can bow out of a canceled meeting, so one that was put back at the last moment would count against people who had been told not to hold it.
- **What if the guest who ended a meeting of two is a clerk?** It stays canceled, whether they bowed out or used the clerk's Cancel button. The book has never recorded which.

## Rules that always hold
A *chain* is any meetings on one topic that are linked by sharing a person, directly or through other meetings. A *majority* is more than half of the sitting members, so an empty seat doesn't count. A topic *takes meetings* until it's closed or becomes *public only*. A *put-back* makes a canceled meeting upcoming again. A *report* tells of a conversation that was never booked, and is a *breach* if it makes a majority with the meetings that have begun.

1. No chain on a topic that takes meetings holds a majority of today's board, even when requests, put-backs, entries of reports and changes of board arrive together.
2. A board member counts once in a chain, however many of its meetings they attend. Anyone else links meetings, but doesn't count.
3. A request or a put-back is only turned down as a majority if it really would make one.
4. A meeting that has begun is never changed, canceled or removed. It counts as it was booked until its topic is closed, even if someone didn't turn up. Nobody books in the past, so a conversation that has happened only gets in when the clerk enters a report of it.
5. Only the clerk adds, edits or closes a topic, or changes the board.
6. A closed topic stays closed, and its meetings stay as they are. Its record has the date that it was closed, and the board of that day.
7. Nobody requests a meeting or reports a conversation in someone else's name, and nobody but the clerk does so for one that they aren't in.
8. Only whoever requested a meeting, or the clerk, can move or cancel it. Anyone else in it can only take themselves out. Nobody is added to a meeting, and its requester doesn't leave it. One that's called off stays as it is, and a canceled one only changes by being put back.
9. Only the clerk and the people in a meeting or a report can see it. Only the clerk sees chains, refused requests, breaches, and who made a majority.
10. A member sends at most 100 requests, moves, put-backs and reports in a day, which ends at midnight UTC. Those refused as a majority count. Canceling and bowing out don't, and the clerk has no limit.
11. No chain keeps a board from being saved. A topic only becomes public only when the clerk saves a board of which a chain there really would hold a majority, or enters a real breach. It stays so, its title is fixed, and its meetings then never change or grow in number.
12. Only the clerk can book a meeting, put one back, or bring one forward, to less than 24 hours away. Exactly 24 is enough for anyone.
13. Nobody, not even the clerk, changes someone else's email address.
14. Only the clerk enters or dismisses a report, once and for good, and only while its topic takes meetings. Until it's entered, it changes no chain and makes no request a majority. No report is edited or removed.
15. An entry changes no meeting that has begun. Unless it's really a breach, it leaves the topic taking meetings, and calls off only those that would make a majority.
16. Only the clerk, or the requester who canceled it, puts a meeting back. A meeting of two that its guest ended stays canceled.
17. Putting a meeting back changes no other meeting, and never makes a second one.
18. No form saves fewer people than it shows.
19. Nobody is sent a mail about a meeting after one about a later change to it.
20. While the board is empty, no meeting is booked, put back or entered.

## Who may do what
| Person | May see | May do |
|-|-|-|
| A visitor | The sign-in page | Ask to join |
| Someone who has asked to join | That they're waiting | Change their password and their email address |
| A parent or a board member | The topics, the board, everyone's name, and their own meetings and reports | Request a meeting, move or cancel one that they requested, put it back if they canceled it, bow out of any other, and report a conversation |
| The clerk | All of that, and every meeting, report, chain, breach, refused request and email address | Keep the topics and the board, let people in, invite, rename and disable them, appoint another clerk, request, move, cancel, put back or report a meeting for others, and enter or dismiss a report |

## Other rules
- The book trusts the server's clock. If that's set back, a meeting that was held is upcoming again, and can be canceled.
- The clerk may retitle a topic that takes meetings, and no record is kept. It keeps its chains, and a new topic under the old title starts with none.
- The clerk lets each person in, since someone with two accounts could carry a conversation between chains unseen.
- No two people who have been let in share a name, and no two open topics share a title. Case, spacing and invisible characters don't tell them apart, but a look-alike letter from another alphabet does.
- People change their own address with their password and a code that's mailed to the new one. They keep their name, role, seat and meetings, and stay signed in. Signing in, resets and mail then go by the new address. The old one is told of the change, but not what the new one is.
- Another account's address is refused, even if its invitation hasn't been accepted. That's only said once its code has been entered, since addresses are private.
- A clerk whom ADMIN_EMAIL adds is called "Board Clerk", with a number if that has been used.
- A meeting has 2 to 6 people, and starts in the next 366 days. It needn't have a board member, since two parents can link two chains.
- While a field for people holds anything but spaces that hasn't been picked, its form saves nothing, says what wasn't picked, and keeps all that was filled in. Someone is picked by a click on their name in the list, or by Enter while it's highlighted there. Nobody is picked by typing alone, even their whole name.
- A request with too little notice is turned down before any chain is looked at, and says that the clerk can book it. It isn't saved as a refusal, and doesn't count toward the day's limit. A meeting that's less than 24 hours away can still be put off, or have its place or purpose changed.
- No meeting can be requested or reported until the clerk has listed the board. While it's empty, nobody puts a meeting back, and the clerk neither enters a report nor sees what that would do. They're told that the board has to be listed first. That leaves no refusal, sends no mail, and doesn't count toward the day's limit.
- Someone who is no longer a clerk can't see, move, cancel or put back the meetings that they booked for others, or see the reports that they made for others.
- A request that's allowed is booked at once, and counts from then on. The order of meetings' dates makes no difference to a chain.
- A canceled meeting stops counting, and so does someone's place in a meeting that they bow out of. If just one person would be left, the meeting is canceled.
- A canceled meeting can be put back as often as needed, if its time is still ahead, its topic takes meetings, and nobody in it is disabled. It keeps its topic, requester, time, place, purpose and people, and anyone who had bowed out stays out. Its card says who last put it back, and when, even once it's canceled again. If it can't be put back, it stays canceled, and the sender is told why.
- Whoever has the right to put a meeting back sees the button until its time comes or its topic stops taking meetings. An empty board, a disabled person, short notice, the day's limit or a majority doesn't hide it, and is explained when it's pressed. A majority is looked for last, and the others leave no refusal and don't count toward the limit.
- A refusal tells a parent or a board member that there would be a majority, but not who has met whom. The clerk sees each refusal, and the latest if one is repeated.
- Closing a topic calls off its meetings that haven't begun. Unless it was public only, its chains are then shown with the board as it was that day. A new topic may have the same title, and starts with no chains.
- If a new board would make a majority on any topics, the clerk first has to confirm each topic, who makes its majority, how many meetings would be called off, and how many reports would lapse. If any of that has changed by then, nothing is saved, and it's shown again. Meetings that are still to come count toward that majority.
- Confirming saves the board, makes just those topics public only, and calls off their meetings that haven't begun. Each person in those gets one email.
- A topic that's public only turns down every request, even the clerk's. Its chains are shown with the board from before the change, also once it's closed. Until then it's among the open topics, and its summary can still be edited. Every member sees that it's public only, since when, and whether a change of board or an unbooked conversation was the cause. The clerk also sees who made the majority, unless it became public only before that was kept.
- A report has what a request has, under the same rules for the topic and the people. Its time is from 366 days ago up to this moment, and may be before its topic was added. Someone who is disabled has to be enabled to be named in one. The reply is the same whatever the chains are. Two reports of one conversation aren't merged, so the clerk dismisses one.
- A dismissal needs a reason, of up to 600 characters like any note, which the people in the report see. A waiting report holds up no election or closing. It lapses when its topic stops taking meetings, and nobody is mailed about that. The clerk is told beforehand how many would.
- Before entering a report, the clerk confirms whether it's a breach of today's board and by whom, each meeting that would be called off, and how many other reports would lapse. If any of that has changed by then, nothing is saved, and it's shown again. A report can be entered even if someone in it has since been disabled.
- A report that isn't a breach becomes a held meeting, marked as entered late, with who reported it, who entered it and when. The topic's upcoming meetings are then taken in the order that they were booked, which moving one or putting it back doesn't change. Each that would make a majority with the held ones and those kept so far is called off for good. Its people each get one email, and its card says that a late entry was the cause, but not whose.
- A breach joins no chain, and makes its topic public only just as a change of board does. The clerk sees it apart from the chains, with the board of that day. The people in it see only that it was entered.
- However long it is, the confirmation of an entry, a board, a closing or a dismissal opens with its heading and warning in sight, on a phone too. If a press saves nothing, it goes back to its top, and gives the reason above the warning. But if another clerk has saved a board meanwhile, the board's confirmation closes, and the form says so.
- Someone who leaves the board stops counting, but still links meetings. Someone who joins it counts in the meetings that they've already had.
- A disabled person can't be named in a new meeting, but still counts in their others, and keeps their seat until the clerk changes the board.
- If a change's replies are lost, pressing again in the same form or on the same card saves it only once. A form that's opened afresh is a new change, and so is canceling or putting back a meeting that has been put back since.
- Inviting an address again sends a new link, and is refused if it's under another name.
- Someone who has been invited can be seated and named before they accept. Their invitation can't be deleted while they have a seat, or once they've been named in a meeting or a report.
- The people in a meeting get an email when someone else books, moves, cancels, puts back or calls it off, and a newcomer gets one when they're let in. The people in a report, and the clerks, get one when someone else reports, enters or dismisses it. Each has a link, and not the topic, the time or the place.
- Each person gets those mails in the order of the changes, also across a restart. One that the relay puts off holds up that person's later ones, whether they're about meetings or reports, and nobody else's. Codes and links for accounts don't wait behind it.
