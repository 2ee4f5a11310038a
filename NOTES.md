# Notes

## Open questions
- **What should happen when the queue runs dry?** Either free readers wait, or supporters lose their lead. The brief says that the lead is kept, so everyone waits until another chapter is queued.
- **How do free readers ever get the last ten chapters?** Nobody can be ten ahead at the end of a book. Once the author marks it as finished, a tier that has every chapter counts as keeping its lead, and the others catch up.
- **May she add chapters to a finished book?** She may, since that's how she writes enough to reopen it. Until she does, supporters get each at once, even in a break, and free readers can be less than the promised lead behind. The alternative is to hold new chapters back until there are enough for every lead, which would rule out a lone epilogue.
- **Are three, ten and two a week fixed?** They're taken as this novelist's choices. She sets her own tiers, and her own release days, which start as Tuesday and Friday.
- **Does a free reader need an account?** Not to read. An account keeps their place, and lets the author put them in a tier.
- **Should a disabled reader keep their chapters?** They can't sign in, so they have only the free ones meanwhile. A supporter who has lapsed should be moved to Free instead.
- **May readers tell how much she has written?** By asking for later chapters' dates, anyone can work out the length of her queue, and where a finished book ends. The alternative is to date only a reader's next chapter.
- **Should her changes be refused if the server's clock has gone back?** They aren't, so one that's made then can break promises 4 to 6. Refusing them would lock her out for a while after a fast clock was put right.
- **Are ten seconds enough before a release?** A save that stalls for longer can still swap a chapter that a supporter has just opened. A longer guard would make that rarer, and leave her less time to call a chapter back.

## Rules that always hold
Who may do what:
- A **visitor** can read what free readers have, and see the tiers, the planned breaks and the date of the next free chapter.
- A **reader** can also read what their tier has, and see the date of their own next chapter. Nobody else sees or moves their bookmark.
- Only an **author** can write, queue or schedule chapters, set the tiers, put readers in them, or see who the readers are.

The promises:
1. Every tier gets the chapters in order, with none skipped or repeated.
2. From the first release on, every tier is its promised number of whole chapters ahead of free readers, or else has the whole of a finished book. A schedule that would break this is refused.
3. Nobody can read ahead of their tier, not even a title. The only exception is what they already had.
4. Nobody loses a chapter that they already had, whether they move to a lower tier, or their tier is lowered or removed.
5. A chapter that anyone has been given keeps its number, and can't be withdrawn or deleted.
6. The past is never rescheduled. A release that has happened stays, and one that was missed isn't made up.
7. No release falls on a day of a planned break, or before the start.
8. From the start on, each release day that isn't in a break has a release, for as long as there are chapters for it.
9. The author's unsaved writing in the chapter editor is only thrown away once she has confirmed it.
10. A reader is never given a reason for waiting that isn't true.

## Other rules that someone would notice
- The first release gives every tier its whole lead at once, so it takes the longest lead plus one chapter. Until then nobody has anything, and the start can be moved or cleared.
- While there's no start, that's the reason that readers are given for every chapter, however many she has written.
- The queue "runs dry" on the first release day that has no chapter for the top tier. The chapters that other tiers haven't reached are then held back, with no date.
- There's at most one release a day. Days are in the author's time zone, and readers see times in their own. A release keeps the day that it had when it went out, so if she changes her zone, the next release and any new break come on a later date than that.
- A new time or zone is refused if a release that's still to come would then be in the past. She can wait until it's out, or plan a break for that day.
- A break pauses every tier. Its dates and its note are public. It can't overlap another, begin in the past, or cover a day whose chapter is already out.
- A start or a break can be at most five years away.
- In the ten seconds before a release, a change that would hold it up, swap its chapters or take them from a reader is refused, since someone could open them while that change was being saved.
- A move up, or a longer lead, opens chapters at once, and so can't be undone. After a move down, the next chapter comes when the new tier reaches it.
- Someone who joins a tier gets what it has that day, and not what it had before it was lowered.
- A chapter counts as out once the top tier has reached it, even if nobody is in that tier. It can still be corrected, and readers see the correction.
- A chapter that's added to a finished book opens at once to any tier that it's owed to. None can be taken out until the book is reopened, which takes enough chapters for every lead, or no start.
- Anyone may learn the date on which a later chapter opens for them, but nothing else about it.
- In a chapter, each line is a paragraph, `*stars*` make italics and `* * *` breaks a scene. It can have up to 120,000 characters.
- "Discard changes" asks first if anything differs from the saved chapter. So does "Discard", beside typing that the editor has brought back. Unsaved typing is kept on that device alone, for six months from when it was last opened.
- A lead is 1 to 999 chapters. No two tiers share a name, and none is called Free.
- A bookmark is the last chapter that was opened.
- An author sees the front page as her own tier does, and reads the rest in the editor. She can make another author, who can do all that she can, even disable her.
- A sign-in lasts 365 days, unless it goes unused for 90. Signing out, a password reset and disabling end it sooner. A supporter then reads as a visitor, even partway through a chapter, until they sign in again.
- A disabled account can't sign in, so it reads as a visitor. Its tier and its chapters are there again once it's enabled.
