# Replies Before Friday

A working-hours board for a scattered team. It counts how many exchanges you and a colleague can still fit in before a deadline, draws the fastest chain of questions and answers, and shows the latest moment to ask. An answer only counts if you'll be at work to read it by the deadline.

- **Board:** everyone's day on your clock, what still fits with each, and the deadlines that you watch. Choose a colleague to see the chain.
- **A watched deadline:** record "I asked" and "They answered" on its card, which then says when the answer is expected and needed, or when to follow up by. It also lists the colleague's exceptions until the deadline, on their clock. Its link opens its own plan. Past working time is read from the hours and the reply time as they now stand, so changing either can move when an answer was due.
- **My hours:** your usual week, and exceptions such as leaving early, each with a reason that only you see. A leaving time can be at most an hour past, on your own clock.
- **Team** and **People,** for leads: the reply time, whose hours aren't confirmed this week, and invitations.

NOTES.md has the rules, and the questions that the brief left open.

## Starting it
It's written in Stet, and needs Node 22.15 or later.

    ADMIN_EMAIL=you@example.com ADMIN_PASSWORD=a-long-password stet run --watch

Open http://127.0.0.1:8081, sign in, post your hours, and invite your team from People. `stet run` prints each invitation's link in place of mailing it. Admins give roles, and can demote or disable each other.

Disabling or demoting someone withdraws the invitations that they were the last to send, and tells you the addresses. That has two limits, so look through People afterward:
- An account that has already accepted stays.
- So does an invitation from before senders were recorded, unless it has been sent again since.

To check a change, run `stet prove --thorough` and `stet test --thorough --scripts`. If it changes a saved type, run `stet accept` too.

## What's proved, and what's only tested
The proofs are about calls that return, and take Stet's store and time zone library at their word. They stop at what the server sends. So all of the page is only tested, and so is that no request panics.

The proofs about plans and cards start from what's saved. It's only tested that a week, a reply time or a new watch is saved as it was entered, and that each person's clock is that of the time zone that they saved.

### Who may change what
Proved for every mutation, and checked again at each one (src/state.stet):
- Nobody changes or confirms someone else's hours, or changes their exceptions, reasons, watched deadlines or steps.
- Only a lead or an admin changes the reply time, sets someone else's name, or takes someone off the team.
- Only a lead or an admin is recorded as an invitation's sender, and only by their own request.
- A confirmation carries the time at which it was made, and a saved time zone exists.

### From posted hours to working minutes
Proved:
- An exception that's added or changed has its hours saved for each of its dates. Adding one changes no other date (src/exceptions.stet).
- Leaving early changes only today, and the leaving time is at most an hour past, both on the person's own clock. It leaves today's hours up to that time, and the stretches that they ticked. It never adds a minute, or cancels the whole of a stretch that has begun.
- A person's calendar has their week, all of their exceptions, and nobody else's (src/access.stet).
- For each date in a plan, their working time has the minutes of that date's exception, or of the weekly pattern if it has none. It has no minute that they haven't posted (src/calendar.stet).
- A posted time that their clock shows twice means its first coming.
- If their clock doesn't change within two weeks of a plan, a minute in it is worked just when their own clock is within those hours (src/steady_clock.stet).

Nearer to a clock change, that last rule and the meaning of a skipped time are only tested, on drawn hours and exceptions, against a model that watches the clock each minute. Which exceptions and leaving times are accepted, and which dates a change or a removal frees, are tested against another model (src/checking_in.tests).

### Plans
Proved of any two people's working minutes:
- A reply takes exactly the reply time, counting only minutes that its writer works (src/working_time.stet).
- The chain is one that both people's hours allow, each of its messages is sent from work, and you're at work to read each of its answers by the deadline. No other has more such answers, or gets one sooner (src/chain.stet). That each question goes as early as it could is only tested.
- Asking at the latest moment leaves you time to read the answers that you need, and asking at any later moment of your working hours doesn't. That many exchanges fit until that moment has passed, and no longer.
- The moment for asking outside your hours is the last that gets an answer which you can read in time, and it hasn't passed. It's only left out if it would gain you nothing (src/plans.stet).
- If you won't be at work again by the deadline, that's what is sent. Otherwise an earlier limit on answers is sent just when you aren't at work at the deadline, and it's your last moment at work before then (src/deadline.stet).
- No two minutes are sent as the same time, even when a clock goes back (src/calendar.stet). That the earlier one is called the first is only tested.

It's proved that a plan, each row of the board and each watched deadline with no steps follow those rules, and start from the same things: your saved hours, that colleague's, the team's reply time, and the time from now until the deadline. The board has every colleague who has posted their hours and hasn't left, and nobody else. A drawn test also compares all three with a slow model, through the real server (src/agreement.tests).

The coming Friday's deadline, times on the colleague's clock, which times have their date, the hours that are drawn or hatched, and who is shown as working or away are only tested.

### A watch's steps
Proved of any two people's working minutes (src/conversation.stet):
- The chain that's still to come goes on from the last step. The next message takes the reply time since then, and nothing is planned in the past or in its writer's time off. No other such chain has more answers that you can read in time, or gets one sooner.
- There's a last moment for the next message just when some such chain gets all the answers that you need. If it's sent then, they all still fit, and at any later moment of its writer's working hours they don't.

Proved of what's sent and saved:
- A card is done just when every answer is recorded (src/watches.stet).
- Until it's done, the deadline passes or the colleague leaves, a card gives that last moment, or else how many answers fit in all. An answer that you're waiting for is expected when the colleague has had the reply time, and is overdue after that. These come from your saved steps, both people's saved hours since the last one, and the team's reply time.
- A watch's plan has such a card, and lists the saved steps and then that chain, as far as the answers that you need (src/watch_plan.stet). That the list gives those moments on your own clock is only tested.
- A step is refused unless it's in the last seven days, isn't before the previous one or after the deadline, and an answer is still needed (src/steps.stet). That recording saves the time that you entered, and keeps the earlier steps, is only tested.
- Undoing removes just the last step. Recording and undoing are refused unless the screen sent the steps as they stand.
- The answers needed can't be set below the questions recorded.

That a good step isn't refused, the order of the cards, and that confirming hours never changes a card are only tested. A drawn test takes steps, lets time pass and confirms hours, and compares each card and its plan with the slow model (src/agreement.tests).

### A colleague's exceptions on a card
Proved of each card that's sent, for the board or for a watch's plan (src/exceptions.stet and src/watches.stet):
- Every date that's listed is one of that colleague's saved exceptions, with its hours.
- None is left out from their today to their date at the deadline, and each entry begins within those dates.
- A card that's done, or whose deadline has passed, or whose colleague has left, lists none.

That the entries are in date order, that days off in a row are one, and that time off runs to its real end are only tested, against the slow model (src/agreement.tests). Page tests check that the board shows three, and a plan shows them all.

### What's private
Reasons and watched deadlines are private rows, and a watch's steps are in its row. The compiler checks that only one function opens those, and it's proved to do so only for the row's owner.

It's proved that setting, changing or removing someone's reason or watched deadline makes no difference to the reply or refusal that anyone else gets from a query, even an admin (src/privacy.stet). That covers every query that reads the saved data today, as listed in that file's `Query`, with two gaps. The list of accounts is left out. Your list of watched deadlines is proved to hold only your own, but that other people's make no other difference to it is only tested.

These are only tested, by playing a scene in two worlds and comparing what every route sends to outsiders (src/access.tests):
- That no mutation gives a reason away, whether it's given by adding an exception, changing one or leaving early, and however days off are grouped.
- That nobody can tell that you've begun to watch a deadline, or have recorded a step.
- That members can't tell a colleague's email address, or whether they've confirmed.

Nothing checks how long a reply takes, and whoever runs the server can read the reasons on its disk, where a deleted one isn't erased at once.

### Choices, invitations and wording
These are only tested:
- That a plan opens, and a watch is saved, for the colleague and deadline that you chose, with no warning of lost text. Drawn sessions in Chromium check that while replies come late (src/choosing.tests).
- That an invitation's sender is recorded, and that disabling or demoting them withdraws it. A drawn test compares the accounts and links with a model, and another invites and accepts just as the sender goes (src/invitations.tests).
- That a weekday alone is within a week on its own clock, for drawn zones (src/weekdays.tests), and that words aren't cut off, at six widths from 320 up (src/phones.tests).

### The rest
Everything else is only tested, including signing in, giving roles, who counts as confirmed, forgetting old reasons, other stale screens, simultaneous saves, lost replies and crashes. Page tests read back the figures, lists and drawings. The limits on a day's stretches, a text's length and the reply time are checked as each request is read. A script times the largest requests (test/big_requests.mjs), but nothing limits how many one member sends.

## Finding your way
src/ is the server, site/ is the page, and share/ is used by both. Start at src/state.stet for the data and its rules, and src/access.stet for who sees what. A plan goes from calendar.stet through working_time.stet and chain.stet to plans.stet. A watch's goes on from chain.stet through conversation.stet to watches.stet and watch_plan.stet.

The page uses Stet's look, data_table, dialog, toasts, tooltips, combobox, icons and avatar. It leaves two parts that might have fitted:
- The board isn't a data_table, since it's one drawing whose rows share a time axis, which cards on a phone would break up.
- Hours aren't set with range_slider, since people know their exact times, and typing them is quicker.

## Putting it online
Stet's pages are experimental, and `stet doc KNOWN.pages` lists their known bugs.

For a hosting service, run `stet release --verify --target x86_64-linux-gnu` and then `stet deploy docker`, which adds a Dockerfile and out/backup. Ship everything in out/, and give it these settings. `stet doc DEPLOY BACKUPS` has the rest.
- HOST=0.0.0.0 serves other machines, and PORT is 8080 by default. HOSTS lists the names that people call it by, separated by commas, such as notes.example.com or a router's nas.lan or nas.fritz.box. The server refuses any other, apart from an address or a local name such as localhost.
- STET_BEHIND_PROXY=https says that a proxy in front of it handles TLS. With no proxy, as on a local network, set it to `none`. Passwords and cookies then travel unencrypted.
- DATA is the folder that it saves in, which has to be on a disk that lasts. After the first start, set DATA_THERE=1, so that it won't start empty if that disk is missing. Back it up with `out/backup --from FOLDER --to NEW_FOLDER`, and never with cp.
- ADMIN_EMAIL and ADMIN_PASSWORD add an admin. Use an address that's yours, since its mail can reset the password. If no admin can sign in, a new address adds another.
- SMTP is the mail relay's HOST:PORT, and SMTP_LOGIN is user:password@HOST if it needs a login. MAIL_FROM is the sender's address, and SITE_URL is where a mail's links lead.

The time zones' rules are built into the server, so release it again with a newer Stet when a country changes its clocks.
