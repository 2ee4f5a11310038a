# Notes

## Rules that always hold
Who may do what:
- A **visitor** can read what free readers have, and see the tiers, the planned breaks and the date of the next free chapter.
- A **reader** can also read what their tier has, and see the date of their own next chapter. Nobody else sees or moves their bookmark, and only they and the authors can learn their last day.
- Only an **author** can write, queue or schedule chapters, add or remove an extra day, set the tiers, put readers in them, or see who the readers are.

The promises:
1. Every tier gets the chapters in order, with none skipped or repeated.
2. From the first release on, every tier is its promised number of whole chapters ahead of free readers, or else has the whole of a finished book. A schedule that would break this is refused.
3. Nobody can read ahead of their tier, not even a title. The only exception is what they already had.
4. Nobody loses a chapter that they already had, whether they move to a lower tier, or their tier is lowered or removed.
5. A chapter that anyone has been given keeps its number, and can't be withdrawn or deleted.
6. The past is never rescheduled. A release that has happened stays, and one that was missed isn't made up. If today has had no release and she moves her time to later today, today can still have one, which doesn't count as making one up.
7. No release falls on a day of a planned break, or before the start, not even on an extra day. For a bonus in a break, she plans two breaks around it.
8. From the start on, each release day, usual or extra, that isn't in a break has a release, for as long as there are chapters for it.
9. The author's unsaved writing in the chapter editor is only thrown away once she has confirmed it.
10. A reader is never given a reason for waiting that isn't true.
11. Queuing a chapter never puts it out at once unless the author has said yes to that, even from a screen that's out of date.
12. Nobody gets a chapter through a tier after their support has ended, and nobody loses one when it ends.
13. Unless she changes something, a chapter opens for a reader at the very time that they were told, whether or not their support ends first.
14. A pasted list is saved whole or not at all, and changes nobody who isn't on it. It never changes an existing name or role, or enables an account.
15. Adding an extra day never makes anyone wait longer for a chapter.
16. Removing an extra day before its time leaves every date as if it had never been added.
17. A draft that has unsaved writing on her device is only queued from there once she has said yes to that.
18. An invited reader who can read their mail can always get in without her help, and an expired invitation never makes anyone an author.
19. A list's preview has everyone on the list exactly once, and Confirm saves just that, or else the list is refused with a reason.

## Other rules that someone would notice
- The author sets her own tiers, and her own release days, which start as Tuesday and Friday.
- Free chapters need no account. An account keeps a reader's place, and lets the author put them in a tier.
- The first release gives every tier its whole lead at once, so it takes the longest lead plus one chapter. Until then nobody has anything, and the start can be moved or cleared.
- While there's no start, that's the reason that readers are given for every chapter, however many she has written.
- The queue "runs dry" on the first release day that has no chapter for the top tier. Everyone then waits until another chapter is queued, and the chapters that other tiers haven't reached are held back, with no date.
- Once the author marks the book as finished, a tier that has every chapter counts as keeping its lead, and the lower tiers catch up.
- There's at most one release a day. Days are in the author's time zone, and readers see times in their own. A release keeps the day that it had when it went out, so if she changes her zone, the next release and any new break come on a later date than that.
- A new time or zone is refused if a release that's still to come would then be in the past. She can wait until it's out, or plan a break for that day.
- A break pauses every tier. Its dates and its note are public. It can't overlap another, begin in the past, or cover a day whose chapter is already out.
- A start or a break can be up to 1,830 days away.
- An extra day is one more release day, at her usual time and in her zone, whatever those are by then. It can be from today to the same date in five years, and she can have several.
- An extra day is refused on a usual weekday, if she has already added it, if its time has passed or that date's chapter is out, in a break, or before the start. While there's no start, it's accepted and waits for one.
- Schedule lists the extra days whose time is still to come, soonest first, and says if one would release nothing, or nothing more than usual. One that's in a break, before the start or on a weekday that has become usual stays listed, and counts again if she undoes that.
- She can remove an extra day until its time comes, apart from the ten seconds below. After that she's told that it's too late, even if it had no chapter. Removing one that's already gone does nothing.
- The desk's calendar marks an extra day that had a release, and one that's still to come unless it's in a break or before the start. An extra day can be the day that the queue runs dry.
- In the ten seconds before a release, a change that would hold it up, swap its chapters or take them from a reader is refused, since someone could open them while that change was being saved.
- The server's clock is trusted, so her changes aren't refused if it has gone back. README.md says what that can do.
- A move up, or a longer lead, opens chapters at once, and so can't be undone. After a move down, the next chapter comes when the new tier reaches it.
- Someone who joins a tier gets what it has that day, and not what it had before it was lowered.
- A reader in a tier may have a last day, from today to the same date in five years. With none, their support doesn't end. She can change or clear it until it has passed, and a free reader can't have one.
- Support ends when its last day does, in the zone that she had when she set that day, even if she later saves the same day again. A release at that very midnight is too late. Breaks and a dry queue don't extend it.
- Once it has ended, they're a free reader who keeps what they had. Nothing that later happens to their old tier reaches them, not even a new name. Putting them in a tier again is an ordinary move.
- Removing a tier makes its readers Free, with no line about their support, and drops a last day that was still to come.
- The front page shows a supporter's tier and last day. Once that has passed it says when their support ended, until they're moved again, even to Free.
- While support lasts, a wait also gives the date on renewing, if that's earlier or is the only one.
- The link to where people pay is optional, and has to be https. It's shown beside the tiers, and wherever readers are told of renewing.
- On Readers, someone whose support has ended shows as Free, with their old tier and last day, and isn't in the tier's count. The desk names those who are still supporters and whose last day is at most six days from her today.
- A pasted list has 1 to 1,000 people, one to a line, as an address or as `Name <address>`. Blank lines, surrounding spaces, an address's letter case, how its accents are encoded, and repeats are ignored, and so are quotes round a name. Any other line refuses the list, by its number, and so does one with a name of over 100 characters. So does a name that has an @ after its first character, unless it's just the line's own address, in quotes or not.
- A list takes a real tier, and can't make people Free.
- A list's preview puts first, and marks, anyone who'd get a shorter lead, or whose support would end sooner. That includes a supporter who has no last day and would get one.
- An address with no account is invited as a reader, under the first name that the list gives it, or else the part before the @. Nobody else is mailed, not even someone whose invitation has expired.
- An invitation's link works for a week. However long it has been, "Forgot your password?" mails an invited reader a new one, which also works for a week and ends the one before. It mails nothing within ten minutes of their last link, or if the invitation was withdrawn or the account is disabled. The page says the same for every address, and both joining and an expired link point to it.
- Someone who would be an author can only get a link, or use one, within a week of when an author last invited them. That goes by their role at that moment, so a link that they asked for as a reader stops working if they're made an author after the week. Changing a role doesn't begin a new week.
- A move or a list is refused if a tier, or one of its readers' tier or last day, has changed since she saw it. That includes support that has ended meanwhile, and an account that has been made or withdrawn. A release in between doesn't stop it.
- A chapter counts as out once the top tier has reached it, even if nobody is in that tier. It can still be corrected, and readers see the correction.
- A chapter that's added to a finished book opens at once to any tier that it's owed to, even in a break. None can be taken out until the book is reopened, which takes enough chapters for every lead, or no start.
- If queuing a draft or a new chapter would put it out at once, she's asked first, and told which tiers would get it, even one that has nobody in it. After a no, nothing is queued, and her draft or her typing stays. If another tier is owed it by the time that she says yes, she's asked again. Otherwise she isn't asked, however soon its release is.
- While a finished book has too few chapters to reopen, the notice on Chapters, New chapter and Schedule says how many more that takes as of now, and that she can keep them as drafts until she has enough. Drafts don't count until they're queued.
- Anyone may learn the date on which a later chapter opens for them, but nothing else about it. That shows how long the queue is, and where a finished book ends.
- In a chapter, each line is a paragraph, `*stars*` make italics and `* * *` breaks a scene. A star that's between two letters or digits, in any script, or beside another star, is shown as typed, and neither begins nor ends italics. A chapter can have up to 120,000 characters.
- Her "writing" is a chapter's title, text and note, and not the title page. So the title page's Cancel, Discard and "Use theirs" don't ask first, and Chapters doesn't point out what's unsaved there.
- "Discard changes" asks first if anything differs from the saved chapter. So does "Discard", beside typing that the editor has brought back, and "Use theirs", beside a title, text or note that was also changed elsewhere. After a no, her typing and that choice both stay. Unsaved typing is kept on that device alone, for six months from when it was last opened.
- Chapters points out each piece of her unsaved writing on that device, with a link to it, until it's saved or discarded. That includes a new chapter, one that's queued, out or deleted, and what she has typed in another tab. A queued chapter still goes out on time, with its saved text.
- Before she queues a draft that has unsaved writing, she's asked, and told that readers would get the saved text. Her writing stays, whatever she answers. If the chapter would go out at once, that's a second question.
- A lead is 1 to 999 chapters. No two tiers share a name, and none is called Free.
- A bookmark is the last chapter that was opened.
- An author sees the front page as her own tier does, and reads the rest in the editor. She can make another author, who can do all that she can, even disable her.
- A sign-in lasts 365 days, unless it goes unused for 90. Signing out, a password reset and disabling end it sooner, and an account keeps only the 20 that were used last. A supporter then reads as a visitor, even partway through a chapter, until they sign in again.
- A disabled account can't sign in, so it reads as a visitor. Its tier and its chapters are there again once it's enabled. Disabling doesn't put off a last day. A supporter who has stopped paying should be given one, or be moved to Free, instead.
