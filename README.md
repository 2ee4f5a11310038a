# Chapters Ahead

A site for one serial novel, which keeps supporters a promised number of chapters ahead of free readers.

The author queues finished chapters, plans breaks and puts readers in tiers. Her desk shows every tier's release dates, and the day that her queue runs dry. Readers open their chapters by the clock, see the date of their next one, and pick up where they left off.

All the tiers move in step. After the nth release, free readers have n chapters and a tier that's three ahead has n + 3, so no break can wear a lead down. [NOTES.md](NOTES.md) has the rules, and what was decided where the brief is silent.

## Running it

    ADMIN_EMAIL=you@example.com ADMIN_PASSWORD=a-long-password stet run --watch

Open http://127.0.0.1:8081 and sign in with those, and the desk lists what to do first. Readers join with a code that's mailed to them, or by invitation, and `stet run` prints that mail. It needs Node 22.15 or later.

    stet prove              # proves the claims
    stet test --scripts     # runs the tests, and the scripts that try the built server (with Python 3)

## What's proved
For every change that the server can make:
- From the first release on, each tier is exactly its lead ahead of free readers, unless it has the whole of a finished book.
- No reader loses a chapter, whether they're moved or their tier is lowered or removed. Nor do they keep one that they never had. This leaves out an account that's removed, which happens only when an invitation is withdrawn.
- A release that has happened is never changed, none is added in the past, and a chapter that's out keeps its number.
- Only an author changes the book, its schedule or anyone's tier, and only its reader moves a bookmark.

For the functions that decide:
- A chapter's title and text are given out only to an author, or to someone whose tier has reached its number or who has kept it. No other code can look inside a saved chapter.
- A tier's chapters open in order, each at the time that the schedule gives for it, and stay open as time passes.
- The scheduler turns a plan down only if it has too few chapters, and puts no new release on a day of a break.

That the releases are in order, and that each chapter is in the book once and has its text, is checked on every change.

## What's only tested
- Which days the releases fall on, their times across zones and clock changes, and the day that the queue runs dry. The days are compared with a model that releases by hand.
- That each query asks about the right person at the right time, and sends the chapter that was asked for. One test changes a locked chapter, and checks that no reply to a reader differs.
- That only an author sees drafts, readers' names and their addresses.
- All that the screens show, and what happens with an out-of-date screen, people acting at once, a lost reply or a crash.
- A book of 1,500 chapters and 200 supporters, on the built server. Many people reading at once hasn't been measured.

The server's clock is trusted. If it's set back, the latest chapters close until it catches up.

## Finding your way
- src/calendar.stet finds release days, and src/schedule.stet says who has which chapters when. Start with those.
- src/state.stet has what's saved, src/serial.stet changes it, and src/rules.stet has what every change has to pass. src/access.stet says who may read what.
- The other files in src/ export what the screens in site/src/ call. Tests are in the .tests files beside them.

The page uses Stet's look, data table, sortable list, dialogs, menus, tabs, combobox, toasts and tooltips. It leaves out `panes`, since a preview in a tab gets a reader's full width and works on a phone, `uploads`, since chapters are typed or pasted, and `shortcuts`, so that the keys scroll as usual while someone reads. It also leaves out `relative_time`, which calls Tuesday morning "in 2 days" on Saturday afternoon.

## Putting it online
Stet's pages are experimental.

For a hosting service, run `stet release --verify --target x86_64-linux-gnu` and then `stet deploy docker`, which adds a Dockerfile and out/backup. Ship everything in out/, and give it these settings. `stet doc DEPLOY BACKUPS` has the rest.
- HOST=0.0.0.0 serves other machines, and PORT is 8080 by default. HOSTS lists the names that people call it by, separated by commas, such as notes.example.com or a router's nas.lan or nas.fritz.box. The server refuses any other, apart from an address or a local name such as localhost.
- STET_BEHIND_PROXY=https says that a proxy in front of it handles TLS. With no proxy, as on a local network, set it to `none`. Passwords and cookies then travel unencrypted.
- DATA is the folder that it saves in, which has to be on a disk that lasts. After the first start, set DATA_THERE=1, so that it won't start empty if that disk is missing. Back it up with `out/backup --from FOLDER --to NEW_FOLDER`, and never with cp.
- ADMIN_EMAIL and ADMIN_PASSWORD add an author. Use an address that's yours, since its mail can reset the password. If no author can sign in, a new address adds another.
- SMTP is the mail relay's HOST:PORT, and SMTP_LOGIN is user:password@HOST if it needs a login. MAIL_FROM is the sender's address, and SITE_URL is where a mail's links lead.
