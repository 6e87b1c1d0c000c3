# Notes

## Rules that always hold
| Who | May see | May do |
|-|-|-|
| A visitor | The sign-in form | Accept an invitation, or reset their password |
| A member | Everyone's name, time zone, hours and exceptions. Their own reasons, watched deadlines and steps | Post and confirm their own hours, check in their own exceptions, plan with any colleague, watch deadlines, and record their own steps |
| A lead | Also whose hours aren't confirmed this week, and email addresses | Also set the reply time, and invite or disable members |
| An admin | What a lead sees | Also give roles, and disable leads and other admins |

1. Time spent replying counts only within that person's working hours.
2. A dated exception always beats the weekly pattern.
3. Nobody changes or confirms anyone else's hours or exceptions, not even a lead or an admin.
4. Nobody else sees the reason for an exception, or can tell whether there is one.
5. Only a lead or an admin sets the reply time.
6. A planned answer only counts if you hear back, which means that you're at work at some moment from when it's sent to the deadline, both included. No chain has more such answers than the one that's shown, though a watch's stops at those that you need. A recorded answer counts as heard.
7. If you ask at the latest moment that's shown, you hear back. At any later moment of your working hours, you don't.
8. A confirmation carries the time at which it was made, so nobody confirms a week ahead.
9. Nobody else sees or changes the deadlines that you watch or their steps, or can tell that there are any.
10. Leaving early never adds a working minute, and keeps every stretch that you ticked.
11. Until its deadline, a card says that all your answers fit just when some chain that goes on from your steps, with nothing planned in the past, gets them in time for you to read.
12. If the next message is sent at the last moment that a card shows, they all still fit. At any later moment of its writer's working hours, they don't.
13. Confirming hours never changes a card.
14. Every date that a card lists is one of that colleague's exceptions, with the hours that they checked in for it.
15. A watch's plan that lists exceptions leaves none out, from the colleague's today to their date at the deadline.
16. A watch is saved for the colleague and deadline that you chose, and that its dialog named.
17. Nobody joins by an invitation whose known sender has since been disabled or demoted.
18. A weekday with no date means today or one of the next six days, on the clock that it's given for. The one exception is the question before "Undo", which keeps its words if it's left open overnight, so its weekday can then have passed.

## Other rules that you'd notice
### People
- A server has one team, which people join only by invitation. Someone who is disabled leaves the board. Names needn't differ, so anyone can take a colleague's.
- An invitation is its latest sender's, whoever changes the invitee's role. If its mail is refused, that's only logged, and the person is listed as invited.
- The notice of withdrawn invitations stays until it's dismissed or the page is reloaded. Those addresses leave "People", and can be invited again. Enabling or promoting the sender brings none back.

### Clocks
- Time is counted in whole minutes, and being at work includes the minute at which you stop. Dates are shown with no year, so time off until next January can read like a weekend.
- Your time zone is a place from the list, or UTC. Names such as GMT and EST are refused, since they have no summer time, though one that you already have stays until you next save your week. The field suggests any place whose name contains what you type, so "EST" offers America/Creston, and it shows your choice before it's saved.
- When the clocks change, a time that you enter means the moment of the change if it's skipped, and its first coming if it's repeated, even during the second. A watched deadline can still land in the second if you change time zone, and its plan is for that exact moment. A repeated time is shown as before or after the clocks go back, except in working hours, which are drawn.

### Hours and exceptions
- You post your own hours before you see the board. A day has up to six stretches of work, which can't overlap or cross midnight. An end of 00:00 is midnight, so a night shift is one stretch on each of two days.
- A confirmation lasts until Monday begins on your own clock. Saving your weekly hours confirms them too.
- An exception replaces a whole date on its owner's clock, so a day off cancels the end of the night shift before it. It keeps its dates and clock times if they change time zone. Drawings hatch only the usual hours that it takes away, so the board just names one that only adds hours.
- An exception is for today or a date within a year. Time off can cover a range of dates, and different hours cover one. A second exception on a date is refused, except that leaving early shortens whatever today has.
- Once a reason's date has passed, you can't see or remove it, even by removing the rest of that time off. Confirming deletes your reasons that are over a week old, and your exceptions that are over six weeks old. Nothing else does, so a disabled member's stay for ever.

### Leaving early
- A leaving time is on today's date, so 23:50 entered at 00:10 means tonight. It's at most an hour past as your clock reads, which isn't 60 real minutes when the clocks change.
- Leaving drops today's later stretches unless you tick them, even one that was just added on another device and wasn't offered. If a ticked one has since changed, the save is refused and your ticks are cleared.
- Whatever you tick, it's refused if it would change no hours, if you wouldn't have started by then, or if it would cancel the whole of a stretch that has begun. So you leave at least a minute after that stretch's start, or add different hours instead.

### Deadlines and plans
- The reply time is the whole team's, from 5 minutes to 24 working hours, and is one hour until a lead sets it. The first question takes no time, and goes out while the asker is at work. A follow-up takes the reply time, as an answer does.
- A deadline is at most 30 days ahead. Until you choose one, it's the coming Friday at 17:00 on your clock. Changing its date or its time keeps the other as it was shown.
- If you aren't at work at the deadline, the plan, the board and a card each say until when answers count, or that you won't be at work again by then. A watch still only passes with its deadline.
- A colleague's plan opens for the deadline that the fields show, even before its figures have come. "Watch this deadline" is disabled until they have, and the deadline's fields are while another screen loads.
- A chosen deadline is kept in the address, so leaving the screen doesn't warn that it may not have been saved. Keys pressed just after Back, with no click or Tab first, are lost, and do bring that warning.

### Watches and their steps
- You can watch up to 20 deadlines, each for 1 to 5 answers. You can change that number, but not to fewer than the questions recorded. A watch that has passed or is done stays, and counts, until you remove it. "Stop watching" asks first if the screen shows any steps, and deletes whatever steps there are by then.
- Steps are "I asked" and "They answered", in turn, until you have all the answers that you need. They may be outside anyone's hours, or quicker than the reply time. A step's time is now unless you change it, and can't be in the future, over seven days (168 real hours) past, before the previous step or after the deadline.
- You can record a step or undo the last one even once the deadline has passed or the colleague has left. Either is refused if the steps have changed since the screen showed them, or since its dialog opened.
- The next message takes the reply time, in its writer's working hours since the last step. If that moment has passed, it's planned for their next moment at work, and an answer is overdue.

### Cards and their plans
- A card gives the answers so far. While you wait, it says when the answer is expected, and when it's needed, on both clocks. If your answers no longer all fit, it says how many you can get in all, in place of the last moment.
- A card is done once every answer is recorded, even if the last was late, the deadline has passed or the colleague has left. Done cards come last, and otherwise the nearest deadline comes first.
- A card lists all of the colleague's exceptions from their today to their date at the deadline, in date order and on their clock. The board shows the first three and counts the rest. None is listed once the card is done, its deadline has passed or the colleague has left.
- Days off in a row are one entry on a card, whatever their reasons (rule 4). It begins no earlier than the colleague's today, and runs to its real end, even past the deadline. Days that they don't usually work don't join two entries, so a card that's due in the first of two weeks off can leave out the second.
- A watch's plan lists the recorded steps, and then the fastest chain for the answers still needed, as far as they fit. It draws both from today on, and marks the last moment in the card's words. Once the colleague has left, it only lists the steps, on your clock.

### Narrow screens
- From 320 wide up, an exception's hours and reason, and a person's address and role, wrap to show whole. Only a drawing's lanes shorten a long name.
