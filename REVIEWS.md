# Reviews

Since these two, their first three bugs have been fixed, and the owner has settled the fourth as it stands. These cases for the owner are closed too: a missed release, a holiday chapter, an expired invitation, stars inside words, queuing a draft with unsaved changes, and the writing of a deleted draft. NOTES.md has today's rules.

## 2027-01-09, of 384bfae

I read the server and the page, and tried them in scenes, in Chromium and on the built server:
- Extra days at each limit, repeated, from eight callers at once, from a visitor, and across a kill. Every time zone, at three times of day. Odd chapter numbers and tier names. The book of 1,500 chapters, where no call took over 70 ms.
- The chapter editor with two tabs, two devices, a slow or lost save, text that's too long, and an author who's demoted as she writes.
- About 35 odd lines in a pasted list, an expired invitation, the tier dialog across a release and another author's move, and two authors who remove each other at once.

I found two bugs. Neither is in the dates, the leads or who may read what.

### Bugs

**1. "Use theirs" in the chapter editor throws away her unsaved writing at one press.**
- Input: she opens a saved chapter on her laptop and writes a new scene. Meanwhile she, on her phone, or another author saves a small correction to its text. On the laptop she presses Save, and gets "This changed to … while you were editing", with "Keep mine" and "Use theirs" side by side. She presses "Use theirs".
- Right answer: she's asked before her writing goes, as she is for both Discard buttons, or she can still get it back. Promise 9 in NOTES.md says that it's only thrown away once she has confirmed it, and README.md said that no button in the editor does so without a yes.
- What it did: the whole text was replaced at once, with no question, and no word that hers would go. In Chromium I lost 300 lines to a one-word correction, and neither Ctrl+Z nor a reload brought them back. The notice quotes only the part round the correction, so the button can look as if it takes just that.

**2. Some lines with two addresses are accepted in a pasted list, and the first person is left out.**
- Input: Ann and Bo have accounts. She pastes `Ann (ann@example.com), Bo <bo@example.com>`, chooses Patron, previews it and confirms.
- Right answer: line 1 is refused. NOTES.md says that a line with two addresses refuses the list, and `ann@example.com, Bo <bo@example.com>` does.
- What it did: Bo became a Patron and Ann stayed Free. The preview said "1 person" and didn't mention her. If Bo has no account, he's invited under the name "Ann (ann@example.com), Bo". The preview also accepts `'ann@example.com'; Bo <bo@example.com>`, and the two addresses with a slash, a colon or a no-break space between them.

### For the owner to decide
These may be meant, but each could hurt someone. The dates are for the ticket's serial.
- **A clock that's set back can take a chapter away.** A Patron had 14 chapters at 09:05 on March 12. The clock went back ten minutes, she moved him to Free, and he kept only 13. README.md warns of this.
- **A missed release can come back.** The queue was dry for an extra day at 09:00. At noon she queued a chapter and changed her time to 18:00. The day was listed again, and readers were told 18:00 that day. Promise 6 says that a missed release isn't made up.
- **A holiday chapter can't go out in a holiday break.** December 25 is refused in a break from December 20 to 31. This is the open question in NOTES.md.
- **An extra day may not be on the desk's calendar,** which stops at the month of the dry day, and shows three to six months. On March 10, October 31 wasn't there.
- **A new zone can cost a supporter the chapter of their last day.** Cy's is March 31, set in UTC. After a change to 20:00 in New York, March 31's release is too late for Cy.
- **An invitation that has expired shuts a supporter out.** They can't join by themselves, pasting the list again mails nothing, and its preview doesn't say that they never got in. She has to invite each one again by hand, which keeps their tier.
- **Disabling an account shuts its owner out of the early chapters that they had,** until it's enabled.
- **What she types during a slow save isn't saved.** A notice quotes it, but that's gone after a reload.
- **Two stars inside words make italics, and vanish.** Readers get "What the f\*ck is this sh\*t?" as "What the fck is this sht?", and "5\*3\*2" as "532", partly in italics. The editor has no way to escape a star.

## 2027-01-09, of 6acbe99

The code is the same as above, so those two bugs are still open. I looked where that review didn't:
- Mail, on the built server: 1,000 invitations through a slow relay that refused one in ten, with a kill and an outage partway. Every good address got its mail. In scenes, someone who's invited and then joins, asks for a new link, or is disabled, promoted or withdrawn.
- The data: upgrades after a kill from the builds before last days and before extra days, a log cut short, and a second server on the same folder. The upgrades changed no answer that I compared, and the other two refused to start.
- The page in Chromium: 1,500 chapters and 10,000 readers, a phone's width, half-typed and impossible last days, odd links for paying, and a chapter left open across a release, a restart and a stalled server.
- Late and repeated bookmarks, Back after signing out, unsaved writing once she has left the editor, and 40 lists with odd addresses, many of them not in ASCII.

I found two small bugs. Neither loses data, or lets anyone read ahead.

### Bugs

**1. The server panics on a list that repeats a new address with its accent encoded in two ways.**
- Input: she pastes `zoë@example.com` twice, once with ë as U+00EB and once as e and U+0308, and then `ann@example.com`. The first two look the same, and only Ann has an account. She chooses Patron, previews it and confirms.
- Right answer: two people, and one invitation. NOTES.md says that repeats are ignored, and the site's accounts take those two for one address.
- What it did: the preview said "3 people" and "2 people would be invited". Confirm panicked with "insert was given a key that already has a row", and she was told "This may or may not have been saved. Please check." Nothing was saved, even for Ann, and no line was named. If Zoë has an account the list is saved, but the preview shows and counts her twice.

**2. A start or a break is accepted a few days past the limit of five years.**
- Input: on January 9, 2027, she chooses January 13, 2032 as the start, or as a day off.
- Right answer: it's refused. NOTES.md says "at most five years away", and that same date is refused as an extra day.
- What it did: both were saved. January 14 was refused.

### For the owner to decide
- **Queuing a draft ignores her unsaved changes to it.** She rewrote a draft, pressed Chapters without saving, and queued it. Nothing on that screen, or in "Put this chapter out now?", mentioned the rewrite. In a finished book, Patrons got the old text at once.
- **Unsaved writing can be stranded.** If its draft is deleted elsewhere, the writing is only shown at that chapter's old address, which nothing links to. If the browser's storage is full she's warned once, but can then leave the editor with no question, and a reload loses it.
- **She isn't told when an invitation can't be delivered.** The relay refused 100 of the 1,000, and only the server's log said so. Readers marks such a person "Invited", like anyone who hasn't answered yet.
- **Punctuation that's stuck to an address makes it someone else's.** Ann had an account, but `“ann@example.com”`, `•ann@example.com` and `'ann@example.com` each invited a new person to the tier. The preview's only sign is that they're new.
- **A supporter isn't told whose zone their last day is in.** With the author in UTC, a reader in Honolulu saw "Your last day is Saturday, January 9", and just above it that a chapter on January 9 at 11:21 PM needs a renewal.
- **"Withdraw invitation" doesn't ask first,** though it deletes the person, with their tier and the chapters that were waiting for them.
- **Until there's a start, a saved zone of UTC doesn't stay on Schedule.** After a reload the form shows her device's zone, which her next save would keep.
- **Text without spaces is counted as a word for each paragraph.** A Chinese paragraph of 7,000 characters is 1 word, and reading times come from that count.
