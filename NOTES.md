# Notes

## Open questions
None.

## Rules that always hold
| Who | May see | May do |
|-|-|-|
| A visitor | The sign-in form | Accept an invitation, or reset their password |
| A member | Everyone's name, time zone, hours and exceptions. Their own reasons, watched deadlines and steps | Post and confirm their own hours, check in their own exceptions, plan with any colleague, watch deadlines, and record their own steps |
| A lead | Also whose hours aren't confirmed this week, and email addresses | Also set the reply time, and invite or disable members |
| An admin | What a lead sees | Also give roles, and disable leads and other admins |

1. Time spent replying counts only within that person's working hours.
2. A dated exception always beats the weekly pattern.
3. Nobody changes or confirms anyone else's hours or exceptions, not even a lead or an admin.
4. Nobody else sees the reason for an exception, or can tell whether there is one.
5. Only a lead or an admin sets the reply time.
6. A planned answer only counts if you hear back, which means that you're at work at some moment from when it's sent to the deadline, both included. No chain has more such answers than the one that's shown, though a watch's stops at those that you need. A recorded answer counts as heard.
7. If you ask at the latest moment that's shown, you hear back. At any later moment of your working hours, you don't.
8. A confirmation carries the time at which it was made, so nobody confirms a week ahead.
9. Nobody else sees or changes the deadlines that you watch or their steps, or can tell that there are any.
10. Leaving early never adds a working minute, and keeps every stretch that you ticked.
11. Until its deadline, a card says that all your answers fit just when some chain that goes on from your steps, with nothing planned in the past, gets them in time for you to read.
12. If the next message is sent at the last moment that a card shows, they all still fit. At any later moment of its writer's working hours, they don't.
13. Confirming hours never changes a card.
14. Every date that a card lists is one of that colleague's exceptions, with the hours that they checked in for it.
15. A watch's plan that lists exceptions leaves none out, from the colleague's today to their date at the deadline.
16. A watch is saved for the colleague and deadline that you chose, and that its dialog named.
17. Nobody joins by an invitation whose known sender has since been disabled or demoted.
18. A weekday with no date means today or one of the next six days, on the clock that it's given for.

## Other rules that you'd notice
- A server has one team, and people join it only by invitation. Someone who is disabled leaves the board.
- An invitation is its latest sender's. Changing the invitee's role doesn't make it yours.
- Whoever disables or demotes someone is told which invitations that withdrew, in a notice that stays until it's dismissed or the page is reloaded. Those addresses leave "People", and can be invited again. Enabling or promoting the sender brings none back.
- Nobody is told if an invitation's mail is refused. That's only logged, and the person is listed as invited.
- Two people may have the same name, and anyone can rename themselves to a colleague's.
- You post your own hours before you see the board, since every time is shown on your clock.
- Your time zone has to be a place from the list, or UTC. Names such as GMT and EST are refused, since they have no summer time. If you already have one, it stays until you next save your week.
- The time zone field suggests any place whose name contains what you type, so "EST" offers America/Creston, and "India" offers Indianapolis. It shows your choice before it's saved.
- Dates are shown with no year, so time off until next January can read like a weekend.
- Time is counted in whole minutes. Being at work includes the minute at which you stop.
- The first question goes out while the asker is at work, and takes no time. A follow-up is a reply too, so it takes the reply time, within the asker's hours.
- If you aren't at work at the deadline, the plan, the board and a watch each say until when answers count, or that you won't be at work again by then. The deadline stays as it was chosen, and a watch only passes when that does.
- A day has up to six stretches of work, which can't overlap or cross midnight. An end of 00:00 is midnight, so a night shift is one stretch on each of two days.
- When the clocks change, entering a time that's skipped means the moment of the change, and one that's repeated means its first coming, even if you enter it during the second.
- A deadline, a latest moment or a message at a repeated time says whether it's before or after the clocks go back. Working hours don't, since they're drawn.
- An exception is for today or a date within a year, on its owner's clock. Time off can cover a range of dates, and different hours cover one.
- An exception replaces a whole date, from midnight to midnight on its owner's clock. So a day off cancels the end of the night shift before it.
- A date has one exception. Adding a second is refused, except that leaving early shortens whatever today has.
- Leaving early changes only today, and can't cancel a stretch that has already begun, so you leave at least a minute after its start.
- A leaving time is always on today's date, so 23:50 entered at 00:10 means tonight.
- How long ago you left is read off your clock, so when the clocks change, the hour that's allowed can be more or less than 60 real minutes.
- Leaving early drops today's later stretches, apart from those that you tick. It's refused if it would change no hours, or if you wouldn't have started by then.
- A tick lifts no refusal. To leave before your first stretch, or before one that has begun, you add different hours instead.
- Leaving early isn't refused from a screen that hasn't yet shown a new stretch, so a later one that was just added on another device is dropped without being offered.
- If a stretch that you ticked has since changed, the save is refused and your ticks are cleared.
- The board and a plan hatch only the usual hours that an exception takes away. So one that only adds hours isn't hatched, though the board still names it.
- Exceptions keep their dates and clock times if their owner changes time zone.
- A week starts on Monday, on each person's own clock. Saving your weekly hours confirms them too.
- Members see only whether they themselves have confirmed. Leads see that for everyone.
- Once a reason's date has passed, you can't see or remove it, even by removing the rest of that time off. A removed one stays in the data folder for a while. Confirming deletes your reasons that are over a week old, and your exceptions that are over six weeks old, which no card still counts from. Nothing else does, so a disabled member's stay for ever.
- The reply time is the whole team's. It's from 5 minutes to 24 working hours, and is one hour until a lead sets it.
- A deadline is at most 30 days ahead. Until you choose one, it's the coming Friday at 17:00 on your clock. Changing its date or its time keeps the other as it was shown.
- A chosen deadline is kept in the address, so leaving the screen doesn't warn that it may not have been saved. Keys pressed just after Back, with no click or Tab first, are lost, and do bring that warning.
- A colleague's plan opens for the deadline that the fields show, even before its figures have come. "Watch this deadline" is disabled until they have, and the deadline's fields are while another screen loads.
- You can't choose a deadline in the second coming of a repeated hour. A watched one can land there if you change time zone, and its own plan is for that exact moment.
- You can watch up to 20 deadlines. One that has passed or is done stays, and counts, until you remove it. Done cards come last, and otherwise the nearest deadline comes first.
- A watch's steps are "I asked" and "They answered", in turn. They may be outside anyone's hours, or quicker than the reply time. Once every answer is recorded, another question is refused until you need more.
- A step's time is now, unless you change it. It can't be in the future, over seven days (168 real hours) past, before the previous step or after the deadline. So after the deadline you can still record what happened by then.
- You can undo the last step, even after the deadline. Recording or undoing is refused if the steps have changed since the screen showed them, or since its dialog opened.
- You can record steps after the colleague has left the team, and their last answer still makes the watch done.
- "Stop watching" asks first if the screen shows any steps. It isn't refused from a screen whose steps are out of date, and deletes the watch with whatever steps it has by then.
- You can change how many answers you need, from 1 to 5, but not to fewer than the questions recorded.
- The next message takes the reply time, in its writer's working hours since the last step. If that moment has passed, it's planned for their next moment at work, and an answer is overdue.
- Past working time is read from the hours as they now stand, so a colleague who changes their usual week can stop being overdue.
- A card gives the answers so far. While you wait, it says when the answer is expected, and when it's needed, on both clocks. On your turn, it says when to follow up by. If they no longer all fit, it says how many you can get in all, in place of that last moment.
- A card with every answer recorded is done, even if the last came after it was needed, the deadline has passed or the colleague has left.
- A card lists the colleague's exceptions that have a date from their today to their date at the deadline, both included, in date order and on their clock. Those that only add hours count too. It lists none once it's done, its deadline has passed or the colleague has left.
- Days off in a row are one entry on a card, even where "My hours" splits them because their reasons differ, since that would break rule 4. The entry begins no earlier than the colleague's today, and runs to its real end, even past the deadline.
- A card doesn't join time off across days that the colleague doesn't usually work. So two weeks off that leave out the weekend are two entries, and a card that's due in the first week doesn't show the second, though they aren't back until after it.
- On the board, a card shows its first three entries, and how many more there are. The watch's plan shows them all.
- A watch's plan lists the recorded steps, and then the fastest chain for the answers still needed, as far as they fit. It draws both from today on, and marks the last moment in the card's words. Once the colleague has left, it only lists the steps, on your clock.
- From 320 wide up, an exception's hours and reason, and a person's address and role, wrap to show whole. Only a drawing's lanes shorten a long name.
- The board's rows and ordinary plans take no notice of steps.
