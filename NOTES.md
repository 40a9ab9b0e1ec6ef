# Notes

## Rules that must always hold
1. My line that waits for final grades stays held while any of my courses in that term lacks one, and my line that waits for a degree stays held until it's awarded.
2. Nothing of mine is issued or mailed under a hold, or ahead of its grades or degree. Nothing is mailed with an entry that was corrected after it was issued.
3. As soon as nothing stands in a line's way, it's released, in one new envelope with whatever else is ready for that recipient. Voiding loses none of my lines, and no line is mailed twice.
4. An issued copy's number and contents never change, and no two copies share a number.
5. A correction offers replacements to exactly those recipients who were mailed the old entry, even when mailing and correcting happen at once.
6. No other student sees my record or orders it, and a department sees and grades only its own courses.
7. A threatened deadline is on the registrar's list, with the department whose grade is missing, until its line is mailed or canceled.
8. Declining never closes an offer that was made after the list was read. Nor does it hide a later change to that grade or degree, even one made between reading the list and declining.
9. A recipient who was mailed my grade or degree, and a later copy of that document without it, is offered a replacement when it's posted again.
10. Once a course's title is fixed, every copy that a later request issues with that course has the new title.
11. Fixing a title sends nobody anything, and stops nothing in the mail room.
12. Accepting never orders a copy for a recipient whose address stands corrected.

## Other rules
README.md explains the terms. Days begin and end in UTC. Among copies, "earlier", "later" and "latest" go by number, and not by when they were mailed.

### The record
- An incomplete (I) is printed, but isn't a final grade. It counts as posted, so changing it is a correction.
- A first grade isn't a correction of a copy that showed the course in progress. Nor is a new course, a dropped course with no grade, or a newly awarded degree.
- A *posting* gives a grade to a course that has none, or awards an unawarded degree. A correction isn't one, and nor is repeating a grade or an award that's on the record.
- A course with a posted grade can't be dropped until a correction has removed the grade. A degree can't be awarded on a future day.
- A course's entry is the same under any title, but a degree's title is part of its entry. So fixing a course's title changes no offer. Corrections that were already made keep the old title, and so may a copy whose request was under way.

### Orders and recipients
- A line that waits for a term's grades looks only at its student's own courses. If they have none in that term, it waits, and says why.
- Only lines that become ready in the same request share an envelope, even from different orders. A ready line never waits for another, and two lines for the same document get two copies.
- A student with no degree can order a degree verification to go now, and it goes out with no entries.
- Canceled lines, replacements and resent lines count toward a student's yearly limit, but it never refuses accepting or resending. A voided line doesn't count again.
- A recipient keeps its first spelling, so resending can't correct only case or spacing. Any run of spaces or line breaks counts as one space, but not as none. Line breaks are all of Unicode's, so text may have a vertical tab, a form feed or U+0085.

### The mail room
- An envelope is `to_mail` when it's made, which is its `sent_at`, and then `mailed` or `void` for good. While it's `to_mail`, its lines are `released`, wait for its `mailing`, and can't be canceled.
- A request voids an envelope in just the three cases that README.md lists. Its copies keep their numbers and contents. All its lines wait again, and the same request releases those that are ready, with new numbers.

### Deadlines
- A waiting line's *expected day* is its term's `grades_due_on` while it lacks a final grade or any course there, or its degree's `expected_on` while that's unawarded. Otherwise it has none, and nor has a line in the mail room.
- An unmailed line's deadline gets the first of these that fits: `overdue` if it has passed, `expected_too_late` if the expected day is after it, `near` if it's at most a week away (or `within_days`), and `running_late` if the expected day is before today. An order may give a deadline that has already passed.

### Offers
- Only mailed copies get offers, or count in deciding on a follow-up. One that has been replaced, or lost and resent, still counts, and can be its recipient's latest.
- A posting gives a follow-up only to a recipient's latest copy, even if the same grade or award comes back. A latest copy that shows an older grade has its correction's offer instead. A follow-up belongs to no correction, and is accepted, declined and replaced like any offer, even by a line that the same request releases.
- A correction's offer is *needed* unless its old entry is back on the record, and a follow-up is needed while its grade or degree is posted. An open offer is `withdrawn` exactly when it stops being needed.
- An offer is made again only if it's needed, and it stays with its own correction. A correction or a posting makes again each earlier offer about its grade or degree that's open or declined. Resending an envelope to its own recipient first makes again each `replaced` offer of the copies that its copies replace. Nothing else does.
- A copy's `replaces` lists every copy of that document to that recipient that had an open offer when it was issued, even if another lists it too. Mailing it closes the open offers of those copies, as `replaced`.

### Accepting
- Accepting orders one copy of each document in `to_order`, to go now, with no deadline, and with the record as it then is. That's so even if the first copy had waited for grades or a degree that has since been taken back, since the recipient has to learn that.
- `to_order` leaves out a document while a line for it to go now is waiting, or while one `to_mail` copy lists all of that recipient's outdated copies of it. If that leaves nothing, accepting gets `already_ordered`, unless the address stands corrected.
- A replacement that's waiting for a hold, or whose envelope is voided, goes out unless it's canceled, even if its offer has been declined or withdrawn. Canceling it leaves its offer open.

### Resending
- Resending orders a line for each of the envelope's copies, in order, with the same `document`, `send` and `deadline`. They wait as any line does, and print the record as it then is.
- A resent envelope stays `mailed`. It can only be resent again once all of that order's lines are canceled.
- Canceling lines neither ends an address's correction nor brings one back. While an address stands corrected, it still gets offers, the office can decline them, and lines already ordered for it still go out.

### Privacy
- A student sees the reasons for their own holds and corrections. A department isn't told who was sent a grade, though one that releases copies takes a few milliseconds longer to post.
- Ids and numbers are the whole school's, so their gaps show how many orders, recipients, copies and corrections others have had, but not whose or what.

### Databases from earlier builds
- An envelope that was stored without a status is `mailed`, at its `sent_at`. A replacement that wasn't marked as one is an ordinary line, which its student may cancel.
- An upgrade makes no follow-up for a past posting, and makes no offer again for a past change or resend.
- A past resend to another recipient does correct an address. Any later order with a line for that address ends the correction, even a replacement that an earlier build accepted for it.
- Recipients that were stored apart stay separate, even if they now match. A name and address that match several mean the earliest, in an order or a resend.
- Stored text that a request could no longer give is still shown, printed and resent.
