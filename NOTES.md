# Notes

## Open questions
The brief and the tickets don't settle these, so each has the answer that the app gives today.

- **May the clerk retitle a topic that's public only?** Yes, like any open topic. That frees its old title for a new topic that takes meetings, as closing it would, but leaves no record. The alternative is to fix its title until it's closed.
- **What if someone with a stolen password changes an account's address?** The old address is told, and the clerk can disable the account, but nobody can change the address back. Its owner then needs a second account, which doesn't link to their meetings.

## Rules that always hold
A *chain* is any meetings on one topic that are linked by sharing a person, directly or through other meetings. A *majority* is more than half of the sitting members, so an empty seat doesn't count. A topic *takes meetings* until it's closed or becomes *public only*.

1. No chain on a topic that takes meetings holds a majority of today's board, even when two requests arrive together, or a request and a change of board do.
2. A board member counts once in a chain, however many of its meetings they attend. Anyone else links meetings, but doesn't count.
3. A request is only turned down as a majority if it really would make one.
4. A meeting that has begun is never changed, canceled or removed. It counts as it was booked until its topic is closed, even if someone didn't turn up. Nothing is entered after it has happened.
5. Only the clerk adds, edits or closes a topic, or changes the board.
6. A closed topic stays closed, and its meetings stay as they are. Its record has the date that it was closed, and the board of that day.
7. Nobody requests a meeting in someone else's name, and nobody but the clerk requests one that they won't attend.
8. Only whoever requested a meeting, or the clerk, can move or cancel it. Anyone else in it can only take themselves out. Nobody is added to a meeting, its requester doesn't leave it, and once it's canceled it stays as it is.
9. Only the clerk and the people in a meeting can see it. Only the clerk sees chains and refused requests.
10. A member sends at most 100 requests and moves in a day, which ends at midnight UTC. Those refused as a majority count. Canceling and bowing out don't, and the clerk has no limit.
11. No chain keeps a board from being saved. Only the clerk's change of board makes a topic public only, and only if a chain there really would hold a majority. It stays so, and its meetings then never change or grow in number.
12. Only the clerk can book a meeting, or bring one forward, to less than 24 hours away. Exactly 24 is enough for anyone.
13. Nobody, not even the clerk, changes someone else's email address.

## Who may do what
| Person | May see | May do |
|-|-|-|
| A visitor | The sign-in page | Ask to join |
| Someone who has asked to join | That they're waiting | Change their password and their email address |
| A parent or a board member | The topics, the board, everyone's name, and their own meetings | Request a meeting, move or cancel one that they requested, and bow out of any other |
| The clerk | All of that, and every meeting, chain, refused request and email address | Keep the topics and the board, let people in, invite, rename and disable them, appoint another clerk, and request, move or cancel a meeting for others |

## Other rules
- The book trusts the server's clock. If that's set back, a meeting that was held is upcoming again, and can be canceled.
- The clerk may retitle an open topic, and no record is kept. It keeps its chains, and a new topic under the old title starts with none.
- The clerk lets each person in, since someone with two accounts could carry a conversation between chains unseen.
- No two people who have been let in share a name, and no two open topics share a title. Case, spacing and invisible characters don't tell them apart, but a look-alike letter from another alphabet does.
- People change their own address with their password and a code that's mailed to the new one. They keep their name, role, seat and meetings, and stay signed in. Signing in, resets and mail then go by the new address. The old one is told of the change, but not what the new one is.
- Another account's address is refused, even if its invitation hasn't been accepted. That's only said once its code has been entered, since addresses are private.
- A clerk whom ADMIN_EMAIL adds is called "Board Clerk", with a number if that has been used.
- A meeting has 2 to 6 people, and starts in the next 366 days. It needn't have a board member, since two parents can link two chains.
- A request with too little notice is turned down before any chain is looked at, and says that the clerk can book it. It isn't saved as a refusal, and doesn't count toward the day's limit. A meeting that's less than 24 hours away can still be put off, or have its place or purpose changed.
- No meeting can be requested until the clerk has listed the board.
- Someone who is no longer a clerk can't see, move or cancel the meetings that they booked for others.
- A request that's allowed is booked at once, and counts from then on. The order of meetings' dates makes no difference to a chain.
- A canceled meeting stops counting, and so does someone's place in a meeting that they bow out of. If just one person would be left, the meeting is canceled.
- A refusal tells a parent or a board member that there would be a majority, but not who has met whom. The clerk sees each refusal, and the latest if one is repeated.
- Closing a topic calls off its meetings that haven't begun. Unless it was public only, its chains are then shown with the board as it was that day. A new topic may have the same title, and starts with no chains.
- If a new board would make a majority on any topics, the clerk first has to confirm each topic, who makes its majority, and how many meetings would be called off. If any of that has changed by then, nothing is saved, and it's shown again. Meetings that are still to come count toward that majority.
- Confirming saves the board, makes just those topics public only, and calls off their meetings that haven't begun. Each person in those gets one email.
- A topic that's public only turns down every request, even the clerk's. Its chains are shown with the board from before the change, also once it's closed. Until then it's among the open topics and keeps its title. Every member sees that it's public only, and since when.
- Someone who leaves the board stops counting, but still links meetings. Someone who joins it counts in the meetings that they've already had.
- A disabled person can't be named in a new meeting, but still counts in their others, and keeps their seat until the clerk changes the board.
- Inviting an address again sends a new link, and is refused if it's under another name.
- Someone who has been invited can be seated and named before they accept. Their invitation can't be deleted while they have a seat, or once a meeting has been booked with them.
- The people in a meeting get an email when someone else books, moves, cancels or calls it off, and a newcomer gets one when they're let in. It has a link, and not the topic, the time or the place.
