# Notes

## Open questions
The brief is silent on these. Each says what the app does today.

- **Should a tick lift the other refusals for leaving early?** It doesn't. You're still refused if you'd leave before your first stretch, or before one that has begun, and have to add different hours instead. The alternative is to accept those when you keep a later stretch, or the one that has begun.
- **Should leaving early be refused from a screen that hasn't yet shown a new stretch?** It isn't, so a later stretch that was just added on another device is dropped without being offered. The alternative is to refuse whenever today's hours aren't the ones that were shown.

## Rules that always hold
| Who | May see | May do |
|-|-|-|
| A visitor | The sign-in form | Accept an invitation, or reset their password |
| A member | Everyone's name, time zone, hours and exceptions. Their own reasons and watched deadlines | Post and confirm their own hours, check in their own exceptions, plan with any colleague, and watch deadlines |
| A lead | Also whose hours aren't confirmed this week, and email addresses | Also set the reply time, and invite or disable members |
| An admin | What a lead sees | Also give roles, and disable leads and other admins |

1. Time spent replying counts only within that person's working hours.
2. A dated exception always beats the weekly pattern.
3. Nobody changes or confirms anyone else's hours or exceptions, not even a lead or an admin.
4. Nobody else sees the reason for an exception, or can tell whether there is one.
5. Only a lead or an admin sets the reply time.
6. An answer only counts if you hear back, which means that you're at work at some moment from when it's sent to the deadline, both included. No chain has more such answers than the one that's shown.
7. If you ask at the latest moment that's shown, you hear back. At any later moment of your working hours, you don't.
8. A confirmation carries the time at which it was made, so nobody confirms a week ahead.
9. Nobody else sees or changes the deadlines that you watch.
10. Leaving early never adds a working minute, and keeps every stretch that you ticked.

## Other rules that you'd notice
- A server has one team, and people join it only by invitation. Someone who is disabled leaves the board.
- Two people may have the same name, and anyone can rename themselves to a colleague's.
- You post your own hours before you see the board, since every time is shown on your clock.
- Your time zone has to be a place from the list, or UTC. Names such as GMT and EST are refused, since they have no summer time. If you already have one, it stays until you next save your week.
- Time is counted in whole minutes. Being at work includes the minute at which you stop.
- The first question goes out while the asker is at work, and takes no time. A follow-up is a reply too, so it takes the reply time, within the asker's hours.
- If you aren't at work at the deadline, the plan, the board and a watch each say until when answers count, or that you won't be at work again by then. The deadline stays as it was chosen, and a watch only passes when that does.
- A day has up to six stretches of work, which can't overlap or cross midnight. An end of 00:00 is midnight, so a night shift is one stretch on each of two days.
- When the clocks change, entering a time that's skipped means the moment of the change, and one that's repeated means its first coming.
- A deadline, a latest moment or a message at a repeated time says whether it's before or after the clocks go back. Working hours don't, since they're drawn.
- An exception is for today or a date within a year, on its owner's clock. Time off can cover a range of dates, and different hours cover one.
- An exception replaces a whole date, from midnight to midnight on its owner's clock. So a day off cancels the end of the night shift before it.
- A date has one exception. Adding a second is refused, except that leaving early shortens whatever today has.
- Leaving early changes only today, and can't cancel a stretch that has already begun, so you leave at least a minute after its start.
- How long ago you left is read off your clock, so when the clocks change, the hour that's allowed can be more or less than 60 real minutes.
- Leaving early drops today's later stretches, apart from those that you tick. It's refused if it would change no hours, or if you wouldn't have started by then.
- If a stretch that you ticked has since changed, the save is refused and your ticks are cleared.
- The board and a plan hatch only the usual hours that an exception takes away. So one that only adds hours isn't hatched, though the board still names it.
- Exceptions keep their dates and clock times if their owner changes time zone.
- A week starts on Monday, on each person's own clock. Saving your weekly hours confirms them too.
- Members see only whether they themselves have confirmed. Leads see that for everyone.
- Once a reason's date has passed, you can't see or remove it. Confirming deletes your exceptions that are over a week old, with their reasons. Nothing else does, so a disabled member's stay for ever.
- The reply time is the whole team's. It's from 5 minutes to 24 working hours, and is one hour until a lead sets it.
- A deadline is at most 30 days ahead. Until you choose one, it's the coming Friday at 17:00 on your clock. Changing its date or its time keeps the other as it was shown.
- You can't choose a deadline in the second coming of a repeated hour. A watched one can land there if you change time zone, and its link then opens a plan for the first coming, which may tell you to ask sooner.
- You can watch up to 20 deadlines. One that has passed stays until you remove it.
