# Notes
These are the rules as they stand. README.md has the limits, and says what's proved and what's tested.

## Rules that always hold
Who may do what:
- A **visitor** can read what free readers have, and see the tiers, the planned breaks and the date of the next free chapter.
- A **reader** can also read what their tier has, and see the date of their own next chapter. Nobody else sees or moves their bookmark, and only they and the authors can learn their last day.
- Only an **author** can write, queue or schedule chapters, set the tiers, put readers in them, or see who the readers are.

Chapters:
1. Every tier gets the chapters in order, with none skipped or repeated. A chapter that anyone has been given keeps its number, and can't be withdrawn or deleted.
2. From the first release on, every tier is its promised number of whole chapters ahead of free readers, or else has the whole of a finished book. A schedule that would break this is refused.
3. Nobody can read ahead of their tier, not even a title, or get a chapter through a tier after their support has ended. The only exception is what they already had.
4. Nobody loses a chapter that they already had, whether they move to a lower tier, their tier is lowered or removed, or their support ends.

Dates:

5. The past is never rescheduled. A release that has happened stays, and one that was missed isn't made up.
6. Each release day, usual or extra, has a release for as long as there are chapters for it, unless it's in a break or before the start. Then it never has one.
7. Adding an extra day never makes anyone wait longer, and removing one before its time leaves every date as if it had never been added.
8. Unless she changes something, a chapter opens for a reader at the very time that they were told, whether or not their support ends first. They're never given a reason for waiting that isn't true.

The author's yes:

9. Her unsaved writing is only thrown away once she has said yes, and a draft that has some on her device is only queued from there once she has said yes.
10. Queuing a chapter never puts it out at once unless she has said yes to that, even from a screen that's out of date.

Lists and invitations:

11. A pasted list's preview has everyone on it exactly once. Confirm saves just that, whole, or else the list is refused with a reason. It changes nobody who isn't on it, never changes an existing name or role, and never enables an account.
12. An invited reader who can read their mail can always get in without her help, and an expired invitation never makes anyone an author.

## Other rules that someone would notice

### Releases
- Her release days start as Tuesday and Friday. Days are in her time zone, and readers see times in their own.
- The first release gives every tier its whole lead at once, so it takes the longest lead plus one chapter. Until then nobody has anything, and the start can be moved or cleared.
- When the queue runs dry, everyone waits until another chapter is queued. The chapters that lower tiers haven't reached are held back, with no date.
- A release keeps the day that it had when it went out, so if she changes her zone, the next release and any new break come on a later date than that.
- A new time or zone is refused if a release that's still to come would then be in the past. If today has had no release and she moves her time to later today, today can still have one, which doesn't count as making one up.
- A break pauses every tier, and its note is public. It can't overlap another, begin in the past, or cover a day whose chapter is already out.
- In the ten seconds before a release, a change that would hold it up, swap its chapters or take them from a reader is refused, since someone could open them while that change was being saved.

### Extra days
- An extra day is one more release day, at her usual time and in her zone, whatever those are by then. It's refused on a usual weekday, if she has already added it, if its time has passed or that date's chapter is out, in a break, or before the start. While there's no start, it's accepted and waits for one. For a bonus in a break, she plans two breaks around it.
- Until its time comes, she can remove it, and Schedule lists it, soonest first. The list says if a day would release nothing, or nothing more than usual, and it counts again if she undoes the cause. After its time it's too late to remove, even if it had no chapter. Removing one that's already gone does nothing.
- The desk's calendar marks an extra day that had a release, and one that's still to come unless it's in a break or before the start.

### Writing and queuing
- In a chapter, each line is a paragraph, and `* * *` breaks a scene.
- A chapter counts as out once the top tier has reached it, even if nobody is in that tier. It can still be corrected, and readers see the correction.
- Her "writing" is a chapter's title, text and note, and not the title page. The editor asks first at "Discard changes" if anything differs from the saved chapter, at "Discard" beside typing that it has brought back, and at "Use theirs". After a no, her typing and that choice both stay.
- Chapters points out each piece of her unsaved writing on that device, with a link to it, until it's saved or discarded. That includes a new chapter, one that's queued, out or deleted, and what she has typed in another tab.
- As she queues a draft that has unsaved writing, she's first asked whether readers should get its saved text. Then, if a draft or a new chapter would go out at once, she's asked about that, and told which tiers would get it, even one that has nobody in it. She's asked again if another tier is owed it by the time that she says yes, and otherwise isn't asked, however soon its release is. After a no, nothing is queued. Her unsaved writing stays either way, unless it's the new chapter that she has just queued.

### A finished book
- Once she marks the book as finished, the lower tiers catch up. A chapter that's added to it opens at once to any tier that it's owed to, even in a break.
- No chapter can be taken out until the book is reopened, which takes enough queued chapters for every lead, or no start. While there are too few, the notice on Chapters, New chapter and Schedule says how many more that takes as of now, and that she can keep them as drafts until she has enough.

### Tiers and last days
- No two tiers share a name, and none is called Free.
- A move up, or a longer lead, opens chapters at once, and so can't be undone. After a move down, the next chapter comes when the new tier reaches it. Someone who joins a tier gets what it has that day, and not what it had before it was lowered.
- A reader in a tier may have a last day, and a free reader can't. With none, their support doesn't end. She can change or clear it until it has passed.
- Support ends when its last day does, and a release at that very midnight is too late. Saving the same day again in a new zone doesn't move that, and nor do breaks, a dry queue or disabling the account.
- Once it has ended, they're a free reader. Nothing that later happens to their old tier reaches them, not even a new name. Putting them in a tier again is an ordinary move.
- On Readers, someone whose support has ended shows as Free, with their old tier and last day, and isn't in the tier's count. The desk names those who are still supporters and whose last day is at most six days from her today.
- Removing a tier makes its readers Free, with no line about their support, and drops a last day that was still to come.
- A move or a list is refused if a tier, or one of its readers' tier or last day, has changed since she saw it. That includes support that has ended meanwhile, and an account that has been made or withdrawn. A release in between doesn't stop it.

### What readers see
- Anyone may learn the date on which a later chapter opens for them, but nothing else about it. That shows how long the queue is, and where a finished book ends.
- While there's no start, that's the reason that readers are given for every chapter, however many she has written.
- The front page shows a supporter's tier and last day. Once that has passed it says when their support ended, until they're moved again, even to Free.
- While support lasts, a wait also gives the date on renewing, if that's earlier or is the only one.
- The link to where people pay is optional, and has to be https. It's shown beside the tiers, and wherever readers are told of renewing.
- A reader's bookmark is the last chapter that they opened while signed in.
- An author sees the front page as her own tier does, and reads the rest in the editor.

### Pasted lists
- A list has one person to a line, as an address or as `Name <address>`. Blank lines, surrounding spaces, an address's letter case, how its accents are encoded, repeats, and quotes round a name are ignored. Any other line refuses the list, by its number.
- A list takes a real tier, and can't make people Free.
- Its preview puts first, and marks, anyone who'd get a shorter lead, or whose support would end sooner. That includes a supporter who has no last day and would get one.
- An address with no account is invited as a reader, under the first name that the list gives it, or else the part before the @. Nobody else is mailed, not even someone whose invitation has expired.

### Accounts and invitations
- Anyone can join as a free reader, with a code that's mailed to them. An author can make another author, who can do all that she can, even disable her.
- An invitation's link works for a week. However long it has been, "Forgot your password?" mails an invited reader a new one, which also works for a week and ends the one before. It mails nothing within ten minutes of their last link, or if the invitation was withdrawn or the account is disabled. The page says the same for every address, and both joining and an expired link point to it.
- Someone who would be an author can only get a link, or use one, within a week of when an author last invited them. That goes by their role at that moment, and changing a role doesn't begin a new week. Someone who was invited before those times were saved, and has renewed their link as a reader, has to be invited again to come in as an author.
- A sign-in lasts 365 days, unless it goes unused for 90. A crash can lose the visits of its last minute. Signing out, a password reset and disabling end a sign-in sooner, and an account keeps only the 20 that were used last. A supporter then reads as a visitor, even partway through a chapter, until they sign in again.
