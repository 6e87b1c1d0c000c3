# Reviews

## 2027-01-08, of 7f63432
This looked where the review below didn't. It found two small bugs in the page, and no wrong figure, lost data or leak. The code hasn't changed since that review, so its bug is still open, and is worse than these.

### Bug: on a phone, "My hours" cuts off an exception's hours
**Input.** Ann adds different hours on Wednesday 13 January, 09:00–12:00 and 13:00–15:00. On Tuesday 12 January she adds the same, and 20:00–22:00 too. She opens "My hours" in Chromium, 390 wide, in US English.

**Right answer.** Each entry shows all of its hours, as it does at 1280 wide. This list is where she checks what her colleagues plan around, and a day with a lunch break is ordinary.

**What it did.** Both entries read "9:00 AM – 12:00 PM, 1:00 PM – …". So neither says when she stops, and the two days look alike. She has to press "Change" to find out.

At that width, a reason of 47 characters was cut off too. So were the addresses and roles on an admin's "People", as in "maria@example.co…", though only the address tells two people with one name apart.

### Bug: changing a plan's deadline and then its colleague warns of lost text
**Input.** In Chromium, with no latency, Ann opens her plan with Bo from the board. She types 14 January 2027 into "Deadline", and waits for the new plan. Then she chooses Maria under "Colleague".

**Right answer.** Her plan with Maria for 14 January, and no warning, since the deadline was kept and there was nothing to save.

**What it did.** It showed that plan, with the alert "This page has changed, and your text may not have been saved. You had typed: “2027-01-14”". The alert follows her to other screens until she dismisses it or reloads, and changing the date again and going Back added a second. The same words are all that warns her when unsaved hours really are lost.

### For the owner to decide
Each was seen, and none is counted as a bug.
- **A disabled admin's invitations still work.** An admin invites a second address of their own as an admin, and is then disabled. The link still sets a password, and that account is an admin. "People" doesn't say who invited whom.
- **The time zone field suggests far-off places.** Typing "EST" and Enter picks America/Creston, which is two hours behind New York in January. "India" picks Indianapolis, and "Iran" picks Tirane. The field shows the choice before it's saved.
- **A lead isn't told that an invitation bounced.** If the mail relay refuses the address for good, that's logged, but the person is listed as invited like any other.
- **A time that's typed during a repeated hour means the one that has gone.** At the second 01:20 on 31 October in London, Ann checks in that she's leaving at 01:50. She's shown as off at once, and her card says that she won't be at work again by the deadline. An answer entered for 01:10 is refused as before her question at the first 01:40. Both follow NOTES.md.

### What was tried, and held
- **Clock changes.** The three drawn tests of src/agreement.tests passed 600 runs in a scratch copy, moved to dates in late April, September to November, the new year and February, with seven more zones. That's the project's own model. One scene, checked by hand, covered the drawing, cards and steps as London and then New York go back.
- **Weeks and zones.** Confirmations lapsed on each person's own Monday, 25 hours apart and over the new year. A watch and time off survived moving across the date line. All 519 offered zones were saved and shown. Twelve, in Canada, Cuba, Morocco and Western Sahara, were an hour from Node's clock. Its rules are older (2026a, against 2026f), and I had no way to check the newer ones.
- **Accounts.** Replaced, disabled and withdrawn invitation links were refused. Changing a password ended other sessions and a reset link. Of two admins who disabled each other at once, one stayed. A demoted lead's open "Team" was taken away. ADMIN_EMAIL didn't take over a member's, an invited or a disabled account.
- **Mail.** Invitations made while the relay was down arrived after `kill -9` and a restart. Refused and deferred addresses held up no others.
- **Saved data.** Data from the build before steps (de36258) kept its watch, exception, reason and sessions. Going back to that build, a second server on one folder, and a journal that was cut short or missing each refused to start.
- **A shared browser.** When a session ended over an open dialog, its typing was hidden, and was there after signing in again. No reason or watch's title showed to the next person, by Back or in the page's storage. Nine tabs all followed a change.
- **Forms.** Half-typed and impossible dates, odd reply times, copying Monday, one week edited in two tabs, moving time off until it joins another, double clicks, recording a step offline, Back and Forward, and bad dates in the address. No screen scrolled sideways at 320 wide with a name of 96 characters.

## 2027-01-08, of fc1cfa5
One bug was found.

### Bug: on a slow connection, a watch is saved for the deadline that you've just changed
**Input.** It's Friday 8 January 2027 at 13:31 in London. Ann (London) and Bo (Los Angeles) work 09:00–17:00, Monday to Friday, and the reply time is one hour.
1. In Chromium, Ann opens her plan with Bo for Friday 15 January at 17:00. Then give the tab 2 seconds of latency.
2. She changes "Deadline" to Thursday 14 January, and a second later presses "Watch this deadline".
3. She waits until the plan behind the dialog shows Thursday, types a title and presses "Watch".

**Right answer.** A card that's due on Thursday 14 January at 17:00, and says "Ask by Wed 5:00 PM". That's the deadline that she chose, and the fields showed it at both presses. She gets that card with no latency.

**What it did.** It saved Friday 15 January with no warning, and the card says "Ask by Thu 5:00 PM". If she asks then, Bo answers an hour after her real deadline. The dialog names no deadline, so only the card's small print shows the mistake.

It also happened with 600 ms of latency and a press after 400 ms, and when she changed the time in place of the date. Likewise, changing the board's deadline and then choosing a colleague opens their plan for the old one.

### For the owner to decide
Each was seen. Most are gaps that README.md or NOTES.md names, and none is counted as a bug.
- **A card can suggest that someone is back too soon.** Bo is off from 1 to 5 March and from 8 to 12 March. A card that's due on the 5th lists only the first week. This is the open question in NOTES.md.
- **Dates have no year.** Time off from 8 January 2027 to 9 January 2028 is listed as "Fri, Jan 8 to Sun, Jan 9", which reads like a weekend.
- **A watch words the colleague's day from your today.** It's Tuesday 2 March for Ann in Auckland, and Monday noon for Bo in Los Angeles. Her card says "Needed by Tue, Mar 9, 2:00 PM" and "That's Mon 5:00 PM for them". If she passes that on, he'll take it for today, a week early.
- **Changing your usual week erases being overdue.** Maria's answer is overdue since Monday at 15:00. On Wednesday she drops Mondays and Tuesdays from her week, and Ann's card now says "Answer expected Wed 3:00 PM".
- **A leaving time from just before midnight is taken for tonight.** Someone works 00:00–06:00 and 22:00–00:00, and at 00:10 checks in that they left at 23:50. They stay at work until 06:00, and the coming night is shortened. The dialog does show those hours first.
- **Leaving early drops a stretch that the screen hadn't shown.** After 20:00–22:00 is added to today, a request to leave at 16:30 that doesn't keep it is saved, and the evening is gone.
- **A private reason can't be wholly taken back.** Removing Monday-to-Friday time off on Wednesday leaves Monday and Tuesday, whose reason can't then be seen or removed. The text of a removed reason was also still in the data folder.
- **A member can take a colleague's name.** A plan's list of colleagues then offers "bo" twice, with nothing to tell them apart.

### What was tried, and held
- **Figures.** About 5,000 cards and their plans from the built server matched a separate minute-by-minute model, in 13 zones, with drawn hours, exceptions, reply times and earlier steps. That covered their lists of exceptions too. Those were all in January, so a clock change was only tried in one scene, worked out by hand.
- **The page.** In Chromium: typing dates and times a key at a time, other device zones, titles with markup or Arabic, and pictures at 390 and 1280 wide. In scenes: changing and removing an exception as it changed elsewhere, dialogs open over midnight or a reload, and a card's list changing while it's open.
- **Strangers.** Visitors, colleagues and an admin got nothing of someone else's watch, and a colleague's page had no reason. A colleague's live connection stayed silent while watches were added. Inviting or withdrawing an accepted account, and inviting a disabled or higher one, were refused.
- **Repeats, races and a restart.** Of 30 watches sent at once 20 were saved, and of 8 steps just one. A repeated step was saved once, even after `kill -9`, which lost none of the watches, steps or exceptions that were read back.
- **Size.** A board of 100 colleagues, with six stretches a day, five-minute replies and a deadline in 30 days, took 0.2 s. A plan of 4,383 exchanges was drawn in under 4 s. While one member asked for 32 such plans at a time, another's board took at most 0.25 s.
