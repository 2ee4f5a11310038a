# Chapters Ahead

This is a site for one serial novel. It keeps supporters a promised number of chapters ahead of free readers, and shows the author the day that her finished chapters run out.

The author queues chapters, chooses her release days, plans breaks and puts readers in tiers, one at a time or from a pasted list. Readers open their chapters by the clock, and see the date of their next one. All the tiers move in step. After the fifth release, free readers have five chapters and a tier that's three ahead has eight, so no break can wear a lead down.

[SPEC.md](SPEC.md) is the brief, and [NOTES.md](NOTES.md) has the rules in full.

## Trying it
You need Stet, and Node 22.15 or later. Start an empty site from this folder:

    ADMIN_EMAIL=you@example.com ADMIN_PASSWORD=a-long-password stet run

1. Open http://127.0.0.1:8080, press **Sign in or join**, and sign in with that address and password. You're the author, and your desk lists what's left to do.
2. Go to **Readers**, and press **Add a tier**. Call it Friend, make it 1 chapter ahead, and save it.
3. Press **Invite someone**, and invite Bo at bo@example.com. The mail is printed in your terminal, with a link that you'll need in step 7. In Bo's row, press **Free**, choose Friend, and press **Move**.
4. Go to **Chapters**, and press **New chapter**. Call it One, type any text, and press **Queue as chapter 1**. Do the same for Two and Three.
5. Go to **Schedule**, and tick all seven days. Set **Time** to three minutes from now and **Start on** to today, and press **Save schedule**.
6. Once that time has come, open http://127.0.0.1:8080/read/2 in a private window. You're a visitor there, and have only chapter 1, so the page says that chapter 2 opens tomorrow.
7. In that window, open Bo's link, choose a password and sign in as Bo. Go to /read/2 again, and the chapter opens.
8. Back in the first window, go to **Desk**. It says that your queue runs dry on the day after tomorrow. Friends get chapter 3 tomorrow, and there's no chapter 4 for the day after.

The site saves in the folder data/, so stop it and delete that to start again.

## What's proved
`stet prove` proves these about the server, for every change that it can make. The brief's promises come first:
- **Every tier keeps its lead.** From the first release on, each tier is exactly its lead ahead of free readers, unless it has the whole of a finished book.
- **Chapters come in order.** Each release after the first gives a tier its next chapter, until it has them all. A chapter that's out keeps its number, and a release that has happened never changes.
- **Nobody reads ahead.** A reader or a visitor is sent a chapter just if free readers have it, their tier reached it before their support ended, or they've kept it from before.
- **Nobody loses a chapter** when they're moved, their tier is lowered or removed, or their support ends. This leaves out a withdrawn invitation, and doesn't cover being able to sign in.
- **A reader's next date is true.** Unless the author changes something, a chapter opens at the very time that they were told. One that has no date stays shut, for the reason that they were given.
- **The dry day is right.** It's the first release day to come after the last dated release, and by then the top tier has every chapter.

These are proved too:
- Releases to come take her usual and extra days in turn, at her time and in her zone. None falls in a break or before the start, and there's one a day at most.
- Only an author changes the book, its schedule, anyone's tier or last day, or the time of an invitation. Only its reader moves a bookmark.
- No answer to a reader's or a visitor's query depends on what's in a draft or a locked chapter, or on another reader's name, tier, last day or bookmark.
- Queuing a chapter opens nothing at once, unless the request says that she agreed to that for the tier.
- Adding an extra day makes nobody wait longer, and removing it again with no change in between restores the schedule. Both assume that the saved dates still match her calendar, and that her time comes later on a later date, which are tested.
- A saved list gives its tier and last day to everyone in its preview who had an account. It changes no other existing reader's tier or last day, and no existing name or role.
- The check on an invitation's link lets a reader in, and lets an author in just within a week of the invitation's saved time. An invitation from before those times were saved is left to Stet's own limit of a week, until it's renewed.

The proofs are about calls that end without a panic. They trust the server's clock, and Stet's store, accounts and table of time zones. They also take the saved data to be valid, which a new build checks as it starts.

A few rules aren't proved, but are checked on every change. Among them are that no chapter is in the book twice, and that no change undoes a release that's due within ten seconds. src/rules.stet has them all.

## What's only tested
`stet test --scripts` runs the tests, and needs Python 3 for the script that tries the built server.
- Everything on the page is only tested. That includes its dates and its wording, and that it asks before it discards her writing or queues a chapter that needs her yes.
- The tests show that a reasonable change is accepted, and does what was asked. They compare the server with a model that runs the serial by hand, hour by hour, while the author changes things at random.
- They show that only an author can see drafts and readers or give a role, and that the replies to a reader's changes give nothing away.
- They cover which dates are accepted, when a saved last day ends, and the time of a release when the clocks skip hers.
- They cover reading a pasted list, its preview and its invitations, who is mailed a link, that every link gets the check above, and how long a sign-in lasts.
- They try out-of-date screens, people acting at once, lost replies and crashes.

## Limits
**Sizes**
- A chapter can have up to 120,000 characters, and a lead is 1 to 999 chapters. A pasted list has 1 to 1,000 people, and a name has up to 100 characters.
- An extra day or a last day can be from today to the same date in five years. A start or a break can be up to 1,830 days away, which is a few days more, though its refusal also says five years.
- The largest test has 1,500 chapters, 1,200 supporters and five years of extra days. Many readers at once were only measured by hand, on eight cores, with that book and 200 supporters. With 2,000 open front pages and 20 bookmarks a second, the server used under one core and about 450 MB, and sent a chapter within 70 ms. That rose to 400 ms while one account flooded it with bookmarks.

**Writing**
- Part of a word can't be in italics. `*Stars*` make italics, but a star is shown as typed if it's beside another star, or between two letters or digits in any script.
- So in text without spaces, such as Chinese or Japanese, a phrase can only be in italics if each of its stars is next to punctuation, a space or the line's edge. Such text also counts as one word for each paragraph, which makes its reading time far too short.
- What she types during a slow save isn't saved. A notice quotes it, but that's gone after a reload.
- Unsaved writing is only in the browser that it was typed in, under her account, and Chapters can't point out any that's elsewhere. It's lost if she clears that browser's data, or doesn't open it for six months. If the browser's storage is full she's warned once, and a reload then loses it.

**Readers**
- She isn't told when an invitation can't be delivered. Only the server's log says so, and Readers marks that person "Invited", like anyone who hasn't answered.
- In a pasted list, punctuation that's stuck to an address can make it someone else's. `•ann@example.com` invites a new person, even if Ann has an account, and the preview's only sign is that they're new.
- A name in a pasted list can't have an @ after its first character, unless it's just that line's own address, in quotes or not. It might be a second person's address, so `Flo @ home <flo@example.com>` refuses the list.
- "Withdraw invitation" doesn't ask first, though it deletes that person, with their tier and the chapters that were waiting for them.
- Disabling an account shuts its owner out of the early chapters that they had, until it's enabled. To end someone's support, give them a last day or move them to Free instead.

**Dates and times**
- A last day ends in the zone that she had when she set it, and the supporter isn't told which that is. If she then changes her zone, that day's release can come too late for them.
- The desk's calendar shows three to six months, and stops at the dry day's month if it can. So a far-off extra day, or the dry day itself, may not be on it.
- Until there's a start, Schedule shows her device's zone in place of a saved zone of UTC, and her next save keeps that.
- If the server's clock is set back past a release, its chapters close until the clock catches up. A change that she makes meanwhile isn't refused, and can take a chapter away for good, or make up releases that were missed. A save that stalls for over ten seconds could also take back a chapter that has just opened.
- If a new build has new rules for her zone, the saved times stay as they were until she next changes the queue, the schedule or the tiers.

## Finding your way
- Start with src/calendar.stet, which finds release days, and src/schedule.stet, which says who has which chapters when.
- src/state.stet has what's saved, src/serial.stet changes it, and src/rules.stet has what every change has to pass. src/access.stet says who may read what, and src/privacy.stet proves that nothing else shows.
- Most of the other files in src/ export what the screens in site/src/ call. To see a change to those as you make it, add `--watch` to `stet run`, and open http://127.0.0.1:8081.
- Tests are in the .tests files in src/, and share the helpers in src/helpers.tests. src/by_hand.tests is the model, src/whole_serial.tests compares the server with it, and src/readme.tests follows the example above.

The page uses Stet's look, data table, sortable list, dialogs, menus, tabs, combobox, toasts and tooltips. It leaves out `panes`, since a preview in a tab gets a reader's full width and works on a phone, `uploads`, since chapters are typed or pasted, and `shortcuts`, so that the keys scroll as usual while someone reads. It also leaves out `relative_time`, which calls Tuesday morning "in 2 days" on Saturday afternoon. Stet's own Discard and "Use theirs" buttons can't ask first, so site/src/discarding.stet catches their presses, and finds them by their labels.

## Putting it online
Stet's pages are experimental. Chapters open by the server's clock, so keep that right.

For a hosting service, run `stet release --verify --target x86_64-linux-gnu` and then `stet deploy docker`, which adds a Dockerfile and out/backup. Ship everything in out/, and give it these settings. `stet doc DEPLOY BACKUPS` has the rest.
- HOST=0.0.0.0 serves other machines, and PORT is 8080 by default. HOSTS lists the names that people call it by, separated by commas, such as notes.example.com or a router's nas.lan or nas.fritz.box. The server refuses any other, apart from an address or a local name such as localhost.
- STET_BEHIND_PROXY=https says that a proxy in front of it handles TLS. With no proxy, as on a local network, set it to `none`. Passwords and cookies then travel unencrypted.
- DATA is the folder that it saves in, which has to be on a disk that lasts. After the first start, set DATA_THERE=1, so that it won't start empty if that disk is missing. Back it up with `out/backup --from FOLDER --to NEW_FOLDER`, and never with cp.
- Back up before you upgrade from a release in which an invited reader couldn't renew their link, since that one can't open the newer data.
- ADMIN_EMAIL and ADMIN_PASSWORD add an author. Use an address that's yours, since its mail can reset the password. If no author can sign in, a new address adds another.
- SMTP is the mail relay's HOST:PORT, and SMTP_LOGIN is user:password@HOST if it needs a login. MAIL_FROM is the sender's address, and SITE_URL is where a mail's links lead.
