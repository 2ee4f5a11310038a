# Chapters Ahead

A site for one serial novel, which keeps supporters a promised number of chapters ahead of free readers.

The author queues finished chapters, plans breaks, adds extra release days and puts readers in tiers, one at a time or from a pasted list. She can give a supporter a last day, after which they become a free reader who keeps what they had. Her desk shows every tier's release dates, and the day that her queue runs dry. Readers open their chapters by the clock, see the date of their next one, and pick up where they left off.

All the tiers move in step. After the nth release, free readers have n chapters and a tier that's three ahead has n + 3, so no break can wear a lead down. [NOTES.md](NOTES.md) has the rules, and what was decided where the brief is silent.

In a chapter, `*stars*` make italics. Part of a word can't be in italics, since a star between two letters or digits is shown as typed, and so is one beside another star.

In a pasted list, a name can't have an @ after its first character, unless it's just that line's own address, in quotes or not. It might be a second person's address, so a line such as `Flo @ home <flo@example.com>` refuses the list.

## Running it

    ADMIN_EMAIL=you@example.com ADMIN_PASSWORD=a-long-password stet run --watch

Open http://127.0.0.1:8081 and sign in with those, and the desk lists what to do first. Readers join with a code that's mailed to them, or by invitation, and `stet run` prints that mail. An invited reader whose link has expired gets another from "Forgot your password?". It needs Node 22.15 or later.

    stet prove              # proves the claims
    stet test --scripts     # runs the tests, and the scripts that try the built server (with Python 3)

## What's proved
For every change that the server can make (src/rules.stet):
- From the first release on, each tier is exactly its lead ahead of free readers, unless it has the whole of a finished book. No chapter leaves a book while it's marked as finished.
- No reader loses a chapter, whether they're moved or their tier is lowered or removed. Nor do they keep one that they never had. The exception is someone whose invitation is withdrawn. This doesn't cover signing in, so disabling an account does shut its owner out of their early chapters.
- Once someone's support has ended, no longer lead or added chapter reaches them through their old tier.
- A release that has happened is never changed, and none is added in the past. A chapter that's out keeps its number, and still has a text.
- No release falls in a break or before the start, and there's one a day at most, in order. Chapters can still open in a break in other ways: by a move up, a longer lead, or a chapter that's added to a finished book.
- Once there's a start, every release that there are enough chapters for has a date. Those to come take her usual weekdays and extra days in turn, at her chosen time and in her zone. What happens on a day when the clocks skip that time is only tested.
- A new time or zone can't skip a release that's still to come, such as today's.
- Only an author changes the book, its schedule, its extra days, or anyone's tier or last day. Only its reader moves a bookmark.
- Only an author sets the saved time of someone's invitation, so asking for a new link never moves it.

For what a reader or a visitor is sent (src/reading.stet, src/privacy.stet):
- They're given a chapter if free readers have it, if their tier reached it before their support ended, or if they've kept it, and not otherwise. They get the title, text and note that are saved under its number, and their list of contents has just those chapters. Nothing else can look inside a saved chapter, except for an author.
- Unless the author changes something, a chapter opens at the very time that they were told, whether or not their support ends first, and one with no date stays shut.
- Each release after the first gives a tier one more chapter, until it has them all. Time takes none away from a reader, even as their support ends.
- A supporter is also told when a chapter would open if they renewed, unless they'd have it by then anyway. That's the very time that their tier gets it.
- When a chapter has no date, the reason given is true. Either no start is chosen, or too few chapters are queued in an unfinished book, or the book has ended before that chapter.
- No answer to any of their seven queries, not even a refusal, depends on what's in a draft or a locked chapter, or on another reader's name, tier, last day or bookmark. That doesn't cover the replies to changes that they ask for, or how long a reply takes.

For the author (src/schedule.stet, src/serial.stet, src/queue.stet, src/desk.stet, src/extra_days.stet, src/lists.stet, src/invitations.stet):
- Queuing a chapter opens nothing at once to any reader, unless the request says that she agreed to that for their tier. The server names just the tiers that would get it at once. That the page waits for her yes is only tested.
- She's told the fewest chapters that it would take to reopen a finished book at that moment.
- The day that her queue runs dry is the first release day to come after the last dated release, and by then the top tier has every chapter. The desk's count of days until then, its count of releases left and the next one's day are right too.
- One more chapter gets a release on that very day, and moves no other. †
- Adding an extra day never makes any reader wait longer for a chapter, whatever their tier or last day. †
- Removing an extra day leaves the past alone, and dates the rest by her calendar without that day. A day that has had its release can't be removed.
- If she adds one and later removes it, with no other change in between, the whole schedule is just what it was, even if other releases have gone out meanwhile. †
- Working out the dates fails only if there are too few chapters. A change can still be refused by one of the other rules.
- A saved list gives its tier and last day to everyone in its preview who already had an account. It changes no existing name, nor any other reader's tier or last day, and it never sets a role or enables an account. Reading the list, finding its accounts, and inviting newcomers and giving them the tier are only tested.
- The check on an invitee's link lets a reader in, and lets an author in just within a week of the saved time of their invitation. That it's made for every link is only tested. Someone who was invited before those times were saved, and hasn't renewed, is left to Stet's own limit of a week.
- The end of a day is worked out as its very last instant in her zone. That a supporter's saved last day ends at that instant is only tested.
- Changing the queue, the schedule or the tiers leaves every supporter in their tier with the same last day, unless that tier is removed.
- A chapter only counts as out if the top tier has reached it, or someone has kept it.

† These assume that the saved dates still match her calendar. That's proved at the moment that the schedule changes, and only tested as time passes. The two about extra days also assume that her release time comes later on a later date, which is tested in every zone until 2037.

What the proofs leave out:
- They're about the server. What the page shows, including its dates and its wording, is only tested, and so is that a reasonable change is accepted.
- They're about calls that end without a panic, and they trust Stet's store, its accounts and its table of time zones. If a new build has new rules for her zone, the saved times stay as they were until she next changes the queue, the schedule or the tiers.
- They trust the server's clock. If that's set back past a release, its chapters close until the clock catches up, and a change that the author makes meanwhile treats it as still to come. That can take a chapter away for good, or make up releases that were missed.

## What's checked as it runs
A change that breaks one of these isn't saved:
- Each chapter is in the book once, and only an author sets someone else's name.
- A reader's name or tier is only deleted along with their account.
- No change undoes a release that's due within ten seconds. Readers are served the old data during a save, so one that stalled for longer could still take back a chapter that someone had just opened.

A new build also checks the data that it starts with: the leads, the order of the releases, the breaks and the start, and that each chapter has its text. The proofs about replies rest on that.

## What's only tested
- That each mutation does what was asked, and accepts what it should. The server is compared with a model that runs the serial by hand, hour by hour, while the author changes her days, time, zone, start, breaks, extra days, queue and tiers, and moves readers, with or without a last day. They have to agree on each reader's tier, last day, chapters, next date and date on renewing, the dry day, the desk's table of every tier's dates, the extra days to come, the tiers that she's asked about, and what reopening takes.
- That a list tells addresses apart just as the accounts do, and that no line hides a second one.
- What a list's preview says, who is mailed, and that a move or a list is refused once what she saw has changed. A list is one change to the store, which is trusted to save it whole, and a test has a rule stop one at the very end.
- Which extra days are accepted, when it's too late to remove one, and how Schedule and the desk show them.
- Which last days and links for paying are accepted, and who the desk names as ending soon.
- The time of a release when the clocks skip the chosen one.
- That only an author can call the author's queries, which show drafts, readers' names and their addresses, or can give anyone a role.
- That a reader's mutations give nothing away either, and that not even an author sees a bookmark. These tests change a secret, and check that no reply to an outsider differs.
- That an invited reader can always get a link that works, who else is mailed one, and that no link lets an author in after the week. The tests draw the waits, the requests and the author's changes to an invitee.
- That a sign-in lasts a year, or 90 days unused, even across restarts. A visit is saved up to a minute later, so after a crash in that minute the 90 days count from the one before.
- That the chapter editor asks before it throws away her writing. The tests press every button that they find there, also once someone else has changed the chapter. Until her writing is saved it's only in that browser, so clearing its data loses it, and Stet erases it once it hasn't been opened for six months.
- That Chapters points out her unsaved writing, and asks before she queues a draft that has some. It can't know of writing on another device, or under another author's account.
- All that the screens show, and what happens with an out-of-date screen, people acting at once or just as a release is due, a lost reply or a crash.
- A book of 1,500 chapters and 1,200 supporters, on the built server. 1,000 of them come from one list, with the longest names and addresses. It then gets five years of extra days.

Many readers at once were only measured by hand, on an eight-core machine. With that book and 200 supporters, 2,000 open front pages and 20 bookmarks a second, the server used under one core and about 450 MB, and sent a chapter within 70 ms. That rose to 400 ms while one account flooded it with bookmarks.

## Finding your way
- src/calendar.stet finds release days, and src/schedule.stet says who has which chapters when. Start with those.
- src/state.stet has what's saved, src/serial.stet changes it, and src/rules.stet has what every change has to pass. src/access.stet says who may read what, and src/privacy.stet proves that nothing else shows.
- src/pasted.stet reads a pasted list, and src/invitations.stet says who gets a new link. The other files in src/ export what the screens in site/src/ call. Tests are in the .tests files beside them. src/by_hand.tests is the model, and src/whole_serial.tests compares the server with it.

The page uses Stet's look, data table, sortable list, dialogs, menus, tabs, combobox, toasts and tooltips. It leaves out `panes`, since a preview in a tab gets a reader's full width and works on a phone, `uploads`, since chapters are typed or pasted, and `shortcuts`, so that the keys scroll as usual while someone reads. It also leaves out `relative_time`, which calls Tuesday morning "in 2 days" on Saturday afternoon. Stet's own Discard and "Use theirs" buttons can't ask first, so site/src/discarding.stet catches their presses, and finds them by their labels.

## Putting it online
Stet's pages are experimental. Chapters open by the server's clock, so keep that right.

For a hosting service, run `stet release --verify --target x86_64-linux-gnu` and then `stet deploy docker`, which adds a Dockerfile and out/backup. Ship everything in out/, and give it these settings. `stet doc DEPLOY BACKUPS` has the rest.
- HOST=0.0.0.0 serves other machines, and PORT is 8080 by default. HOSTS lists the names that people call it by, separated by commas, such as notes.example.com or a router's nas.lan or nas.fritz.box. The server refuses any other, apart from an address or a local name such as localhost.
- STET_BEHIND_PROXY=https says that a proxy in front of it handles TLS. With no proxy, as on a local network, set it to `none`. Passwords and cookies then travel unencrypted.
- DATA is the folder that it saves in, which has to be on a disk that lasts. After the first start, set DATA_THERE=1, so that it won't start empty if that disk is missing. Back it up with `out/backup --from FOLDER --to NEW_FOLDER`, and never with cp.
- Back up before you upgrade from a release in which an invited reader couldn't renew their link, since that one can't open the newer data.
- ADMIN_EMAIL and ADMIN_PASSWORD add an author. Use an address that's yours, since its mail can reset the password. If no author can sign in, a new address adds another.
- SMTP is the mail relay's HOST:PORT, and SMTP_LOGIN is user:password@HOST if it needs a login. MAIL_FROM is the sender's address, and SITE_URL is where a mail's links lead.
