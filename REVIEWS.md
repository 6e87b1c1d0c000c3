# Reviews

## 2027-01-08, of fc1cfa5
One bug was found.

### Bug: on a slow connection, a watch is saved for the deadline that you've just changed
**Input.** It's Friday 8 January 2027 at 13:31 in London. Ann (London) and Bo (Los Angeles) work 09:00–17:00, Monday to Friday, and the reply time is one hour.
1. In Chromium, Ann opens her plan with Bo for Friday 15 January at 17:00. Then give the tab 2 seconds of latency.
2. She changes "Deadline" to Thursday 14 January, and a second later presses "Watch this deadline".
3. She waits until the plan behind the dialog shows Thursday, types a title and presses "Watch".

**Right answer.** A card that's due on Thursday 14 January at 17:00, and says "Ask by Wed 5:00 PM". That's the deadline that she chose, and the fields showed it at both presses. She gets that card with no latency.

**What it did.** It saved Friday 15 January with no warning, and the card says "Ask by Thu 5:00 PM". If she asks then, Bo answers an hour after her real deadline. The dialog names no deadline, so only the card's small print shows the mistake.

It also happened with 600 ms of latency and a press after 400 ms, and when she changed the time in place of the date. Likewise, changing the board's deadline and then choosing a colleague opens their plan for the old one.

### For the owner to decide
Each was seen. Most are gaps that README.md or NOTES.md names, and none is counted as a bug.
- **A card can suggest that someone is back too soon.** Bo is off from 1 to 5 March and from 8 to 12 March. A card that's due on the 5th lists only the first week. This is the open question in NOTES.md.
- **Dates have no year.** Time off from 8 January 2027 to 9 January 2028 is listed as "Fri, Jan 8 to Sun, Jan 9", which reads like a weekend.
- **A watch words the colleague's day from your today.** It's Tuesday 2 March for Ann in Auckland, and Monday noon for Bo in Los Angeles. Her card says "Needed by Tue, Mar 9, 2:00 PM" and "That's Mon 5:00 PM for them". If she passes that on, he'll take it for today, a week early.
- **Changing your usual week erases being overdue.** Maria's answer is overdue since Monday at 15:00. On Wednesday she drops Mondays and Tuesdays from her week, and Ann's card now says "Answer expected Wed 3:00 PM".
- **A leaving time from just before midnight is taken for tonight.** Someone works 00:00–06:00 and 22:00–00:00, and at 00:10 checks in that they left at 23:50. They stay at work until 06:00, and the coming night is shortened. The dialog does show those hours first.
- **Leaving early drops a stretch that the screen hadn't shown.** After 20:00–22:00 is added to today, a request to leave at 16:30 that doesn't keep it is saved, and the evening is gone.
- **A private reason can't be wholly taken back.** Removing Monday-to-Friday time off on Wednesday leaves Monday and Tuesday, whose reason can't then be seen or removed. The text of a removed reason was also still in the data folder.
- **A member can take a colleague's name.** A plan's list of colleagues then offers "bo" twice, with nothing to tell them apart.

### What was tried, and held
- **Figures.** About 5,000 cards and their plans from the built server matched a separate minute-by-minute model, in 13 zones, with drawn hours, exceptions, reply times and earlier steps. That covered their lists of exceptions too. Those were all in January, so a clock change was only tried in one scene, worked out by hand.
- **The page.** In Chromium: typing dates and times a key at a time, other device zones, titles with markup or Arabic, and pictures at 390 and 1280 wide. In scenes: changing and removing an exception as it changed elsewhere, dialogs open over midnight or a reload, and a card's list changing while it's open.
- **Strangers.** Visitors, colleagues and an admin got nothing of someone else's watch, and a colleague's page had no reason. A colleague's live connection stayed silent while watches were added. Inviting or withdrawing an accepted account, and inviting a disabled or higher one, were refused.
- **Repeats, races and a restart.** Of 30 watches sent at once 20 were saved, and of 8 steps just one. A repeated step was saved once, even after `kill -9`, which lost none of the watches, steps or exceptions that were read back.
- **Size.** A board of 100 colleagues, with six stretches a day, five-minute replies and a deadline in 30 days, took 0.2 s. A plan of 4,383 exchanges was drawn in under 4 s. While one member asked for 32 such plans at a time, another's board took at most 0.25 s.
