# Reviews

## 2027-01-09, of 384bfae

I read the server and the page, and tried them in scenes, in Chromium and on the built server:
- Extra days at each limit, repeated, from eight callers at once, from a visitor, and across a kill. Every time zone, at three times of day. Odd chapter numbers and tier names. The book of 1,500 chapters, where no call took over 70 ms.
- The chapter editor with two tabs, two devices, a slow or lost save, text that's too long, and an author who's demoted as she writes.
- About 35 odd lines in a pasted list, an expired invitation, the tier dialog across a release and another author's move, and two authors who remove each other at once.

I found two bugs. Neither is in the dates, the leads or who may read what.

### Bugs

**1. "Use theirs" in the chapter editor throws away her unsaved writing at one press.**
- Input: she opens a saved chapter on her laptop and writes a new scene. Meanwhile she, on her phone, or another author saves a small correction to its text. On the laptop she presses Save, and gets "This changed to … while you were editing", with "Keep mine" and "Use theirs" side by side. She presses "Use theirs".
- Right answer: she's asked before her writing goes, as she is for both Discard buttons, or she can still get it back. Promise 9 in NOTES.md says that it's only thrown away once she has confirmed it, and README.md said that no button in the editor does so without a yes.
- What it did: the whole text was replaced at once, with no question, and no word that hers would go. In Chromium I lost 300 lines to a one-word correction, and neither Ctrl+Z nor a reload brought them back. The notice quotes only the part round the correction, so the button can look as if it takes just that.

**2. Some lines with two addresses are accepted in a pasted list, and the first person is left out.**
- Input: Ann and Bo have accounts. She pastes `Ann (ann@example.com), Bo <bo@example.com>`, chooses Patron, previews it and confirms.
- Right answer: line 1 is refused. NOTES.md says that a line with two addresses refuses the list, and `ann@example.com, Bo <bo@example.com>` does.
- What it did: Bo became a Patron and Ann stayed Free. The preview said "1 person" and didn't mention her. If Bo has no account, he's invited under the name "Ann (ann@example.com), Bo". The preview also accepts `'ann@example.com'; Bo <bo@example.com>`, and the two addresses with a slash, a colon or a no-break space between them.

### For the owner to decide
These may be meant, but each could hurt someone. The dates are for the ticket's serial.
- **A clock that's set back can take a chapter away.** A Patron had 14 chapters at 09:05 on March 12. The clock went back ten minutes, she moved him to Free, and he kept only 13. README.md warns of this.
- **A missed release can come back.** The queue was dry for an extra day at 09:00. At noon she queued a chapter and changed her time to 18:00. The day was listed again, and readers were told 18:00 that day. Promise 6 says that a missed release isn't made up.
- **A holiday chapter can't go out in a holiday break.** December 25 is refused in a break from December 20 to 31. This is the open question in NOTES.md.
- **An extra day may not be on the desk's calendar,** which stops at the month of the dry day, and shows three to six months. On March 10, October 31 wasn't there.
- **A new zone can cost a supporter the chapter of their last day.** Cy's is March 31, set in UTC. After a change to 20:00 in New York, March 31's release is too late for Cy.
- **An invitation that has expired shuts a supporter out.** They can't join by themselves, pasting the list again mails nothing, and its preview doesn't say that they never got in. She has to invite each one again by hand, which keeps their tier.
- **Disabling an account shuts its owner out of the early chapters that they had,** until it's enabled.
- **What she types during a slow save isn't saved.** A notice quotes it, but that's gone after a reload.
- **Two stars inside words make italics, and vanish.** Readers get "What the f\*ck is this sh\*t?" as "What the fck is this sht?", and "5\*3\*2" as "532", partly in italics. The editor has no way to escape a star.
