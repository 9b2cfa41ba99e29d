# Reviews

## 2027-01-09, at d8c048c
I read the server and the page, and tried the built server, scenes and Chromium. That covered strangers, a repeat across a restart, a put-back racing a request, two clerks editing the board, the edges of notice and of the year, daylight saving, odd names, a failing mail relay, and two runs of random steps on the page. With 1,500 parents and 3,760 meetings, the eight screens that I opened each took about a second or less. Nothing got a majority of the listed board into a chain, or showed anyone a meeting that isn't theirs.

In what follows, the board is Ann, Bob, Cy, Di and Ed, and Pat and Quinn are parents.

### Bugs, worst first
1. **A name that's typed but not picked is left out, with no warning.**
   - Input: Bob and Cy have a meeting on Bus routes. On the request form, Pat picks Ann, types "Bob", and presses Tab. The field now shows Ann and Bob. Pat fills in the rest and sends it.
   - Right answer: the form stops and says that Bob hasn't been picked, or it includes him and is refused. Pat has asked for a meeting that would link Ann, Bob and Cy, which SPEC.md rules out.
   - What it did: it said "The meeting is booked.", for Pat and Ann alone. Only the head count and the new card hint at that. Typing "Robert", who has no account, and pressing Enter also books it.
   - The other two pickers do the same. A report with Ann and Bob picked and "Cy" typed is saved without Cy, so it's no longer a breach, and a report can't be edited. A clerk who removes Ed, types "Rae" and saves gets a board of four.
2. **The last mail about a meeting can say the opposite of the truth.**
   - Input: Pat books a meeting with Ann, and cancels it. The relay answers that one mail with 451, "try later". Ten seconds on, Pat puts the meeting back.
   - Right answer: the last that Ann hears is that it's back on. The mails have no date or details, so their order is all that she has to go by.
   - What it did: "put back" came at once. Five minutes later came "One of your meetings has been canceled. Please don't hold it.", while the meeting was upcoming. If she believes that, she doesn't bow out, and it counts against her for good.
   - In scenes, a relay that's down for five seconds is enough. It also happens the other way round: a put-back during an outage and then a cancellation end with "put back", so she may hold a meeting that no chain counts.
3. **An invisible character can still give two people one name.**
   - Input: someone joins as "Pat" followed by U+2800, a blank braille cell, or as U+202E followed by "taP", which is drawn right to left. The clerk lets them in.
   - Right answer: it's refused, since NOTES.md says that invisible characters don't tell two names apart.
   - What it did: both were let in, and offered beside the real Pat. After Pat had booked with Ann and Bob, a meeting of the second "Pat" and Cy was booked. With the same two spellings of Ann, the People screen shows three rows that each read "Ann".
4. **The Change dialog opens by itself.** This one is small.
   - Input: Pat has two upcoming meetings, and presses Change on one. The clerk cancels that one, which closes the dialog, and then puts it back.
   - Right answer: the card is upcoming again, and nothing opens.
   - What it did: the dialog came back over Pat's screen, unasked and without what had been typed.

### For the owner to decide
README.md or NOTES.md allows each of these. I tried them, and each could hurt someone.
- **An empty board turns the rule off.** While the clerk has saved a board of nobody, Pat can put back a meeting that was just refused as a majority. A waiting report of Ann, Bob and Cy is then entered as no breach. Once the same five are seated again, the topic becomes public only, and the change of board gets the blame.
- **A real breach can go unrecorded.** While a report of Ann, Bob and Cy waits, Ann can still book with Di, and closing the topic makes the report lapse. If Cy leaves the board before it's entered, it's no breach, though the three were a majority when they talked.
- **Retitling a topic starts its chains afresh.** Pat books with Bob and Cy on Lunch. The clerk retitles it and adds a new Lunch, where Pat can book with Ann. No record is kept.
- **A second account hides a majority.** A thief changes Ann's address, and nobody can change it back. She had met Bob, and under her new account she can book with Cy. An invitation to a mistyped address also needs a second account, once it's been named in a meeting. A Cyrillic "А" is enough for a second "Ann".
- **A slip in the last 24 hours needs the clerk.** Pat cancels tomorrow's meeting by mistake, and can't put it back a second later.
- **A clerk who's the guest in a meeting of two cancels it for good,** even with the clerk's own Cancel button. Its dialog doesn't say so.
- **A parent can tie up board members who don't answer.** Pat names Ann and Bob, and a day later that counts until the topic is closed, so Quinn can't meet Ann and Cy. A guest who's been disabled can't bow out and isn't mailed, yet the requester can still bring the meeting forward.
- **Refusals show who has met.** Pat is refused for Ann and Cy, and for Bob and Cy, but not for Cy and Di, and so can guess that Ann and Bob are linked. The clerk does see those requests.
- **Setting the server's clock back lets a held meeting be canceled.** A request that it had blocked is then booked.
