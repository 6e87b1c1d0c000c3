# Replies Before Friday

A working-hours board for a scattered team. It counts how many exchanges you and a colleague can still fit in before a deadline, draws the fastest chain of questions and answers, and shows the latest moment to ask.

- **Board:** everyone's day on your clock, what still fits with each, and the deadlines that you watch. Choose a colleague to see the chain.
- **My hours:** your usual week, and exceptions such as leaving early, each with a reason that only you see.
- **Team** and **People,** for leads: the reply time, whose hours aren't confirmed this week, and invitations.

NOTES.md has the rules, and the questions that the brief left open.

## Starting it
It's written in Stet, and needs Node 22.15 or later.

    ADMIN_EMAIL=you@example.com ADMIN_PASSWORD=a-long-password stet run --watch

Open http://127.0.0.1:8081, sign in, post your hours, and invite your team from People. `stet run` prints each invitation's link in place of mailing it. Admins give roles, and can demote or disable each other.

To check a change, run `stet prove --thorough` and `stet test --thorough --scripts`. If it changes a saved type, run `stet accept` too.

## What's proved, and what's only tested
These are proved for every mutation (src/state.stet):
- Nobody changes or confirms someone else's hours, or changes their exceptions, reasons or watched deadlines.
- Only a lead or an admin changes the reply time.
- A confirmation carries the time at which it was made.

These are proved of the functions that plan, given each person's working minutes:
- A reply takes exactly the reply time, counting only minutes that its writer works (src/working_time.stet).
- The chain is one that both people's hours allow, and none of its answers is late. No other has more exchanges, or gets an answer sooner (src/chain.stet).
- Asking at the latest moment leaves time for the answers that you need, and asking at any later moment of your working hours doesn't.

It's also proved that a date's exception is chosen over the weekly pattern (src/calendar.stet). Loading someone's exceptions, and turning their hours into working minutes across time zones and clock changes, is only tested. So is everything between those functions and the screen.

Reasons and watched deadlines are private rows. The compiler checks that only one function opens those, and it's proved to do so only for the row's owner. That nothing in any reply gives one away is tested, by playing a scene with two different secrets and comparing what colleagues and admins are sent.

The rest is only tested, including who counts as confirmed, the limits on dates, stale screens, simultaneous saves, lost replies and crashes. Page tests read back the figures, lists and drawings. Whoever runs the server can read the reasons on its disk.

## Finding your way
src/ is the server, site/ is the page, and share/ is used by both. Start at src/state.stet for the data and its rules, and src/access.stet for who sees what. A plan goes from calendar.stet through working_time.stet and chain.stet to plans.stet.

The page uses Stet's look, data_table, dialog, toasts, tooltips, combobox, icons and avatar. It leaves two parts that might have fitted:
- The board isn't a data_table, since it's one drawing whose rows share a time axis, which cards on a phone would break up.
- Hours aren't set with range_slider, since people know their exact times, and typing them is quicker.

## Putting it online
Stet's pages are experimental, and `stet doc KNOWN.pages` lists their known bugs.

For a hosting service, run `stet release --verify --target x86_64-linux-gnu` and then `stet deploy docker`, which adds a Dockerfile and out/backup. Ship everything in out/, and give it these settings. `stet doc DEPLOY BACKUPS` has the rest.
- HOST=0.0.0.0 serves other machines, and PORT is 8080 by default. HOSTS lists the names that people call it by, separated by commas, such as notes.example.com or a router's nas.lan or nas.fritz.box. The server refuses any other, apart from an address or a local name such as localhost.
- STET_BEHIND_PROXY=https says that a proxy in front of it handles TLS. With no proxy, as on a local network, set it to `none`. Passwords and cookies then travel unencrypted.
- DATA is the folder that it saves in, which has to be on a disk that lasts. After the first start, set DATA_THERE=1, so that it won't start empty if that disk is missing. Back it up with `out/backup --from FOLDER --to NEW_FOLDER`, and never with cp.
- ADMIN_EMAIL and ADMIN_PASSWORD add an admin. Use an address that's yours, since its mail can reset the password. If no admin can sign in, a new address adds another.
- SMTP is the mail relay's HOST:PORT, and SMTP_LOGIN is user:password@HOST if it needs a login. MAIL_FROM is the sender's address, and SITE_URL is where a mail's links lead.

The time zones' rules are built into the server, so release it again with a newer Stet when a country changes its clocks.
