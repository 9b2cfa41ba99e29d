# Reviews

## 2027-01-09, at d8c048c
I read the server and the page, and tried the built server, scenes and Chromium. That covered strangers, a repeat across a restart, a put-back racing a request, two clerks editing the board, the edges of notice and of the year, daylight saving, odd names, a failing mail relay, and two runs of random steps on the page. With 1,500 parents and 3,760 meetings, the eight screens that I opened each took about a second or less. Nothing got a majority of the listed board into a chain, or showed anyone a meeting that isn't theirs.

In what follows, the board is Ann, Bob, Cy, Di and Ed, and Pat and Quinn are parents.

### Bugs, worst first
1. **A name that's typed but not picked is left out, with no warning.**
   - Input: Bob and Cy have a meeting on Bus routes. On the request form, Pat picks Ann, types "Bob", and presses Tab. The field now shows Ann and Bob. Pat fills in the rest and sends it.
   - Right answer: the form stops and says that Bob hasn't been picked, or it includes him and is refused. Pat has asked for a meeting that would link Ann, Bob and Cy, which SPEC.md rules out.
   - What it did: it said "The meeting is booked.", for Pat and Ann alone. Only the head count and the new card hint at that. Typing "Robert", who has no account, and pressing Enter also books it.
   - The other two pickers do the same. A report with Ann and Bob picked and "Cy" typed is saved without Cy, so it's no longer a breach, and a report can't be edited. A clerk who removes Ed, types "Rae" and saves gets a board of four.
2. **The last mail about a meeting can say the opposite of the truth.**
   - Input: Pat books a meeting with Ann, and cancels it. The relay answers that one mail with 451, "try later". Ten seconds on, Pat puts the meeting back.
   - Right answer: the last that Ann hears is that it's back on. The mails have no date or details, so their order is all that she has to go by.
   - What it did: "put back" came at once. Five minutes later came "One of your meetings has been canceled. Please don't hold it.", while the meeting was upcoming. If she believes that, she doesn't bow out, and it counts against her for good.
   - In scenes, a relay that's down for five seconds is enough. It also happens the other way round: a put-back during an outage and then a cancellation end with "put back", so she may hold a meeting that no chain counts.
3. **An invisible character can still give two people one name.**
   - Input: someone joins as "Pat" followed by U+2800, a blank braille cell, or as U+202E followed by "taP", which is drawn right to left. The clerk lets them in.
   - Right answer: it's refused, since NOTES.md says that invisible characters don't tell two names apart.
   - What it did: both were let in, and offered beside the real Pat. After Pat had booked with Ann and Bob, a meeting of the second "Pat" and Cy was booked. With the same two spellings of Ann, the People screen shows three rows that each read "Ann".
4. **The Change dialog opens by itself.** This one is small.
   - Input: Pat has two upcoming meetings, and presses Change on one. The clerk cancels that one, which closes the dialog, and then puts it back.
   - Right answer: the card is upcoming again, and nothing opens.
   - What it did: the dialog came back over Pat's screen, unasked and without what had been typed.

### For the owner to decide
README.md or NOTES.md allows each of these. I tried them, and each could hurt someone.
- **An empty board turns the rule off.** While the clerk has saved a board of nobody, Pat can put back a meeting that was just refused as a majority. A waiting report of Ann, Bob and Cy is then entered as no breach. Once the same five are seated again, the topic becomes public only, and the change of board gets the blame.
- **A real breach can go unrecorded.** While a report of Ann, Bob and Cy waits, Ann can still book with Di, and closing the topic makes the report lapse. If Cy leaves the board before it's entered, it's no breach, though the three were a majority when they talked.
- **Retitling a topic starts its chains afresh.** Pat books with Bob and Cy on Lunch. The clerk retitles it and adds a new Lunch, where Pat can book with Ann. No record is kept.
- **A second account hides a majority.** A thief changes Ann's address, and nobody can change it back. She had met Bob, and under her new account she can book with Cy. An invitation to a mistyped address also needs a second account, once it's been named in a meeting. A Cyrillic "А" is enough for a second "Ann".
- **A slip in the last 24 hours needs the clerk.** Pat cancels tomorrow's meeting by mistake, and can't put it back a second later.
- **A clerk who's the guest in a meeting of two cancels it for good,** even with the clerk's own Cancel button. Its dialog doesn't say so.
- **A parent can tie up board members who don't answer.** Pat names Ann and Bob, and a day later that counts until the topic is closed, so Quinn can't meet Ann and Cy. A guest who's been disabled can't bow out and isn't mailed, yet the requester can still bring the meeting forward.
- **Refusals show who has met.** Pat is refused for Ann and Cy, and for Bob and Cy, but not for Cy and Di, and so can guess that Ann and Bob are linked. The clerk does see those requests.
- **Setting the server's clock back lets a held meeting be canceled.** A request that it had blocked is then booked.

## 2027-01-09, second review, at 26c6150
I read the server and the page again, and used the built server, scenes and Chromium on what the first review left. The bugs below are all on the page. I found no way to get a majority into a chain, or to see someone else's meeting. The town is the same as above.

These all held up:
- **Data:** an upgrade from the release at 7cb3838, a rollback to it, which refuses to start, and a second server on the same folder.
- **Accounts:** joining at an invited address, odd addresses, an ADMIN_EMAIL that's already a member's, and lists of 2,672 people.
- **Sessions:** one that ends with a dialog open, a clerk who's demoted with screens open, and a shared browser after signing out.
- **Forms:** a reload or Back with typing in one, repeated presses, a meeting that changes under a dialog, five-digit years, and times or text that might not survive the trip through the page.
- **Mail:** one mailbox that keeps answering "try later" holds up nobody else's.

### Bugs, worst first
1. **A long confirmation opens with its warning out of sight, so the clerk can enter a breach without seeing that it's one.**
   - Input: Cy and Pat have 13 upcoming meetings on Bus routes, and one is about to begin. A talk of Ann, Bob and Pat has been reported. In a window of 1366 by 768, the clerk presses Enter. It isn't a breach yet. That meeting begins, which makes it one, and the clerk presses "Confirm and enter".
   - Right answer: the clerk sees that nothing was saved, and that it's now a breach by Ann, Bob and Cy. NOTES.md says that the clerk confirms whether it's a breach, and is shown it again if that changes.
   - What it did: the dialog opened scrolled to its foot, and stayed there. "Something has changed" and "This is a breach" were both above what could be seen, so the press seemed to have done nothing. A second press made the topic public only for good, and the toast said just "The report is entered."
   - It needs no race. A plain breach opens with its heading and "This is a breach" out of sight once it would call off 9 meetings in that window, 7 at 1366 by 650, or 8 on a phone of 375 by 667.
   - The board's confirmation does the same with 9 topics. It hides that they'd become public only, that this can't be undone, and "Something has changed".
2. **The page can say "The meeting is canceled." of one that's still on.** It takes an unusual fault.
   - Input: Pat cancels a meeting with Ann. For 55 seconds the replies to writes are lost while reads still get through, so the page says "This may or may not have been saved", and the card shows Canceled. Once the line is sound, Pat puts the meeting back. Later, in the same tab, Pat cancels it again. In a scene, that fault is `:lost_reply(test_server.every_time)`.
   - Right answer: it's canceled, and Ann is mailed. The ticket says that a meeting can be canceled and put back as often as needed.
   - What it did: it said "The meeting is canceled." and "That was the same as your earlier try, so it's been saved only once." The meeting stayed upcoming, and Ann got no mail. Only the card shows that, and a meeting that's left so counts for good once it begins. A third press did cancel it, and a complete outage doesn't cause this.
3. **A people picker says "No matches" for a name that it has.**
   - Input: Pat types "Dana Lee " with a space at the end, as a phone's keyboard adds after a suggested word, or " Dana". Or someone was invited as "Omar  Diaz", with two spaces, which the page shows with one, and Pat types "Omar Diaz".
   - Right answer: they're offered. NOTES.md says that spacing doesn't tell names apart.
   - What it did: "No matches", as if they had no account. The first review's first bug then leaves them out of the meeting.
4. **A diagram can give two people the same label.** This one is small.
   - Input: Christopher James Smith and Christopher Jacob Smith are in one chain.
   - Right answer: the clerk can tell which is which.
   - What it did: both were drawn as "CS", "Christopher J…" and "Smith". Only the list of meetings under the diagram tells them apart.
5. **A link in a closed topic's outcome runs off a phone's screen.** This one is small too.
   - Input: the clerk closes a topic with the address of the minutes, about 130 characters long, as how it was settled.
   - Right answer: it wraps, as it does in a summary or a purpose.
   - What it did: the topic's screen was 908 pixels wide on a phone of 375. A long title with no spaces does the same.

### For the owner to decide
README.md or NOTES.md allows each of these, or doesn't say. I tried them, and each could hurt someone.
- **A clerk can dismiss the report of their own breach.** Ann is on the board and is a clerk, and she dismisses a report of Ann, Bob and Cy. The other clerk is mailed, but can't enter it afterward.
- **One stray click appoints a clerk.** "Appoint as clerk" is between Rename and Disable, asks nothing, and mails nobody. That parent can at once read every meeting.
- **A mail that the relay refuses is dropped, and only the log says so.** The relay answered one "canceled. Please don't hold it" with "552 Mailbox full", and another with "550 Sending quota exceeded". Neither was sent again once it had recovered, so the guest may hold a meeting that no chain counts. An invitation to josé@example.com is accepted and dropped in the same way, if the relay takes only ASCII addresses.
- **Renaming someone rewrites closed records.** Ed met Pat on a topic that's now closed. The clerk renames Ed to Fay, and the record says that Fay met Pat. No trace is kept, and Ed isn't told.
- **A conversation that comes to light after its topic is closed can't be recorded there.** Ann and Bob had met Pat, and Pat's talk with Cy is turned down because the topic is closed. Under a new topic of the same title, it's entered as no breach.
- **Someone who never came can be named in a breach.** Bob is booked with Ann and Pat, and nobody can record that he stayed away. A report of Pat and Cy is then "a breach by Ann, Bob, and Cy", for good.
- **Nobody is mailed when a board member bows out of a meeting of three.** Pat and Quinn may turn up to see Ann, who isn't coming.
