# Replies Before Friday

This is a working-hours board for a team that's spread over time zones. You choose a colleague and a deadline, and it counts how many questions and answers the two of you can still exchange. It draws the fastest chain of them, and shows the latest moment to ask. An answer only counts if you'll be at work to read it by the deadline.

## Try it
The program is written in Stet, and needs Node 22.15 or later. This example plans between you in London and Kei in Tokyo.

1. Start the server from the project's folder. It saves its data in data/.

       ADMIN_EMAIL=you@example.com ADMIN_PASSWORD=a-long-password stet run

2. Open http://127.0.0.1:8080, and sign in with that address and password.
3. Press "Post my hours". Type London under "Time zone", and pick Europe/London. Leave the hours at 9:00 to 17:00 on weekdays, and press "Save hours".
4. Open "People", and invite Kei as kei@example.com. No mail is sent, and the server prints the invitation's link in your terminal instead.
5. Open that link in a private window, set a password and sign in as Kei. Post the same hours for Asia/Tokyo.
6. Back in your own window, open "Board", and set "Deadline" to Friday of next week, at 17:00. Press the count of exchanges in Kei's row to open your plan.

The plan says that the latest moment to ask is 5:00 PM on the Thursday before that deadline, since Kei has gone home by the time that you start on Friday. "How long you can wait" says that for two answers you have to ask by 5:00 PM on the Wednesday. Under "Step by step", each answer comes at "10:00 AM for them", an hour after Kei starts work. How many exchanges fit depends on when you try it.

## What else it does
- **The board** shows everyone's day on your clock, and what still fits with each colleague.
- **"Watch this deadline",** on a plan, puts a card on your board that only you see. You record "I asked" and "They answered" on it, and it says when the answer is expected and needed, or when to follow up by. It also lists the colleague's exceptions, and links to a plan of its own. Past working time is read from the hours and the reply time as they now stand, so changing either can move when an answer was due.
- **"My hours"** has your usual week, and exceptions such as leaving early, each with a reason that only you see.
- **"Team" and "People"** are for leads, who set the reply time, see whose hours aren't confirmed this week, and invite people. Admins also give roles, and can demote or disable each other.

Disabling or demoting someone withdraws the invitations that they were the last to send, and tells you the addresses. Look through "People" afterward, since an account that has already accepted stays. So does an invitation from before senders were recorded, unless it has been sent again since.

NOTES.md has the rest of the rules.

## What's proved, and what's only tested
The proofs are about calls that return, and take Stet's store and time zone library at their word. They go from what's saved to what the server sends. These are the main rules, and the claims in src/ have the details.

### What's proved
- **People change only what's theirs.** Nobody changes or confirms someone else's hours, or changes their exceptions, reasons or watches. Only a lead or an admin sets the reply time, or takes someone off the team (src/state.stet).
- **Working time is what was posted.** An exception is saved for each of its dates, and beats the usual week. Leaving early changes only today, never adds a minute, and keeps the stretches that were ticked. That a minute is worked just when its owner's clock is within their hours is proved unless that clock changes within two weeks of the plan.
- **A plan is the best that your hours allow.** A reply counts only its writer's working minutes. No chain has more answers that you can read in time, or gets one sooner. Asking at the latest moment is in time, and asking later in your hours isn't. The board and a new watch follow the same rules, from the same saved hours.
- **A watch goes on from its steps** in the same way, with nothing planned in the past. It's done just when every answer is recorded. A step that's out of order, in the future, over a week old or after the deadline is refused.
- **A card lists the colleague's real exceptions.** While it lists any, none is left out from their today to the deadline.
- **Reasons and watches are private.** Someone else's make no difference to what a query gives you, even if you're an admin. That covers each query that reads the saved data today, as listed in src/privacy.stet, with two gaps. The list of accounts is left out, and your list of watches is only proved to hold just your own.

### What's only tested
Take everything else as only tested. The tests run the real page against the real server, and compare it with answers that were worked out by hand and with slow models. In particular, there's no proof of these:
- The page words and draws things rightly, fits a phone, and keeps the colleague and deadline that you chose.
- A week, a reply time, a new watch or a step is saved as it was entered, and each person's clock is that of their saved zone. Good exceptions and steps are accepted, and changing or removing an exception frees the right dates.
- Hours near a clock change, a plan's times on the colleague's clock, the times in a watch's list of steps, the hours that are drawn, who is shown as working, and the coming Friday's deadline are right. Each question goes as early as it could.
- Cards and their exceptions are in order, days off are joined and run to their real end, and confirming hours never changes a card.
- No mutation gives away a reason, a watch or a step. Members can't tell a colleague's email address, or whether they've confirmed.
- Signing in, roles, invitations, confirmations and forgetting old reasons work. No request panics, and stale screens, simultaneous saves, lost replies and crashes do no harm.

The limits on a day's stretches, a text's length and the reply time are checked as each request is read. A script times the largest requests, but nothing limits how many one member sends. Nothing checks whether the time that the server takes gives a secret away. Whoever runs it can read the reasons on its disk, where a deleted one isn't erased at once.

## Changing it
`stet run --watch` serves the page at http://127.0.0.1:8081, and follows your edits. To check a change, run `stet prove --thorough` and `stet test --thorough --scripts`. If it changes a saved type, run `stet accept` too.

The server is in src/, the page is in site/, and both use share/.
- Start at src/state.stet for the data and its rules, and src/access.stet for who sees what.
- A plan goes from calendar.stet through working_time.stet and chain.stet to plans.stet. A watch's goes on from chain.stet through conversation.stet to watches.stet and watch_plan.stet.
- Your own exceptions are in exceptions.stet and its two parts, and those that a card lists are in their_exceptions.stet.
- On the page, words.stet writes the times, and choice.stet keeps the chosen colleague and deadline.
- The tests' people and shared helpers are in src/helpers.tests.

The page uses Stet's look, data_table, dialog, toasts, tooltips, combobox, icons and avatar. It leaves two parts that might have fitted:
- The board isn't a data_table, since it's one drawing whose rows share a time axis, which cards on a phone would break up.
- Hours aren't set with range_slider, since people know their exact times, and typing them is quicker.

## Putting it online
Stet's pages are still experimental.

For a hosting service, run `stet release --verify --target x86_64-linux-gnu` and then `stet deploy docker`, which adds a Dockerfile and out/backup. Ship everything in out/, and give it these settings. `stet doc DEPLOY BACKUPS` has the rest.
- HOST=0.0.0.0 serves other machines, and PORT is 8080 by default. HOSTS lists the names that people call it by, separated by commas, such as notes.example.com or a router's nas.lan or nas.fritz.box. The server refuses any other, apart from an address or a local name such as localhost.
- STET_BEHIND_PROXY=https says that a proxy in front of it handles TLS. With no proxy, as on a local network, set it to `none`. Passwords and cookies then travel unencrypted.
- DATA is the folder that it saves in, which has to be on a disk that lasts. After the first start, set DATA_THERE=1, so that it won't start empty if that disk is missing. Back it up with `out/backup --from FOLDER --to NEW_FOLDER`, and never with cp.
- ADMIN_EMAIL and ADMIN_PASSWORD add an admin. Use an address that's yours, since its mail can reset the password. If no admin can sign in, a new address adds another.
- SMTP is the mail relay's HOST:PORT, and SMTP_LOGIN is user:password@HOST if it needs a login. MAIL_FROM is the sender's address, and SITE_URL is where a mail's links lead.

The time zones' rules are built into the server, so release it again with a newer Stet when a country changes its clocks.
