# Notes

## Open questions
- **What should happen when the queue runs dry?** Either free readers wait, or supporters lose their lead. The brief says that the lead is kept, so everyone waits until another chapter is queued.
- **How do free readers ever get the last ten chapters?** Nobody can be ten ahead at the end of a book. Once the author marks it as finished, a tier that has every chapter counts as keeping its lead, and the others catch up.
- **Are three, ten and two a week fixed?** They're taken as this novelist's choices. She sets her own tiers, and her own release days, which start as Tuesday and Friday.
- **Does a free reader need an account?** Not to read. An account keeps their place, and lets the author put them in a tier.

## Rules that always hold
Who may do what:
- A **visitor** can read what free readers have, and see the tiers, the planned breaks and the date of the next free chapter.
- A **reader** can also read what their tier has, and see the date of their own next chapter. Nobody else sees or moves their bookmark.
- Only an **author** can write, queue or schedule chapters, set the tiers, put readers in them, or see who the readers are.

The promises:
1. Every tier gets the chapters in order, with none skipped or repeated.
2. From the first release on, every tier is its promised number of whole chapters ahead of free readers, or else has the whole of a finished book. A schedule that would break this is refused.
3. Nobody can read ahead of their tier, not even a title. The only exception is what they already had.
4. Nobody loses a chapter that they already had, whether they move to a lower tier, or their tier is lowered or removed.
5. A chapter that anyone has been given keeps its number, and can't be withdrawn or deleted.
6. The past is never rescheduled. A release that has happened stays, and one that was missed isn't made up.
7. Nothing is released on a day of a planned break.
