# Notes

## Open questions about the spec
- Should a replacement that an earlier build accepted for a corrected address end that correction? Today it does, since it's a later order with a line for the old recipient. So that recipient has no `resent_to`, and can be accepted for again.
- Should a lost copy still count as its recipient's latest? Today it does. Yale has a blank, and its replacement with an F is lost. The F is removed, the envelope is resent under a hold, and the F is posted again. Yale isn't listed, though the resent line goes out once the hold is lifted.

## Rules that must always hold
1. My line that waits for final grades stays held while any of my courses in that term lacks one, and my line that waits for a degree stays held until it's awarded.
2. Nothing of mine is issued or mailed under a hold, or ahead of its grades or degree. Nothing is mailed with an entry that was corrected after it was issued.
3. As soon as nothing stands in a line's way, it's released, in one new envelope with whatever else is ready for that recipient. Voiding loses none of my lines, and no line is mailed twice.
4. An issued copy's number and contents never change, and no two copies share a number.
5. A correction offers replacements to exactly those recipients who were mailed the old entry, even when mailing and correcting happen at once.
6. No other student sees my record or orders it, and a department sees and grades only its own courses.
7. A threatened deadline is on the registrar's list, with the department whose grade is missing, until its line is mailed or canceled.
8. Declining never closes an offer that was made after the list was read. Nor does it hide a later change to that grade or degree, even one made between reading the list and declining.
9. A recipient who was mailed my grade or degree, and a later copy of that document without it, is offered a replacement when it's posted again.
10. Once a course's title is fixed, every copy that a later request issues with that course has the new title.
11. Fixing a title sends nobody anything, and stops nothing in the mail room.
12. Accepting never orders a copy for a recipient whose address stands corrected.

## Other rules
- A line that waits for a term's grades looks only at its student's own courses. If they have none in that term, it waits, and says why.
- An incomplete (I) is printed, but isn't a final grade. Changing it is a correction.
- A first grade isn't a correction of a copy that showed the course in progress. Nor is a new course, a dropped course with no grade, or a newly awarded degree.
- Fixing a course's title isn't a correction, and makes and closes no offer. Copies and corrections that were already made keep the title that they have, and so may a copy whose request was under way.
- A course's entry is the same entry under any title. So correcting a grade finds the copies from before its title was fixed, and putting the grade back withdraws offers from before then. A degree's title is part of its entry.
- A copy counts as sent only once it's mailed. An envelope is `to_mail` when it's made, which is its `sent_at`, and then `mailed` or `void` for good. Those from before there were statuses are `mailed`, at their `sent_at`.
- A request voids a `to_mail` envelope exactly when one of its lines would now have to wait; or it corrects an entry that one of its copies contains; or it posts a grade or awards a degree that one of its copies lacks, and any mailed copy of that document to that recipient showed a grade for that course, or that degree. A correction isn't a posting, and nor is repeating a grade or an award that's on the record.
- A void envelope's copies keep their numbers and contents. All its lines wait again, and the same request releases those that are ready, with new numbers. They don't count again toward the yearly limit.
- A line in a `to_mail` envelope is `released`, waits for that envelope's `mailing`, and can't be canceled. For deadlines, it counts as a waiting line with no expected day.
- Resending a mailed envelope orders a line for each of its copies, in order, with the same `document`, `send` and `deadline`, even if that's over 50 lines. They wait as any line does, and print the record as it then is. They count as replacements for canceling and for the yearly limit.
- Resending an envelope to its own recipient first makes again each `replaced` offer of the copies that its copies replace. Resending to another recipient makes none again.
- An envelope can only be resent again once all of that order's lines are canceled. It stays `mailed`, and its copies still get offers.
- A recipient's address *stands corrected* once one of its envelopes is resent to another recipient, even by an earlier build, until a later order or resend has a line for it. Canceling either line changes nothing. Meanwhile it still gets offers, the office can decline them, and lines already ordered for it still go out.
- A student with no degree can order a degree verification to go now, and it goes out with no entries.
- A course with a posted grade can't be dropped until a correction has removed the grade.
- Days begin and end in UTC. A degree can't be awarded on a future day.
- Two lines have the same recipient if the same student gave the same name and address, apart from case and spacing. Any run of spaces or line breaks, of any kind, counts as one space, but not as none. The first spelling is kept, so resending can't correct only case or spacing.
- Recipients that an earlier build stored apart stay separate, even if they now match. A name and address that match several mean the earliest, in an order or a resend.
- The line breaks that text may have are all of Unicode's, so a vertical tab, a form feed and U+0085 are allowed. Text that was stored before it would have been refused is still shown, printed and resent.
- A deadline that has already passed is accepted.
- A waiting line's *expected day* is its term's `grades_due_on` while it lacks a final grade or any course there, or its degree's `expected_on` while that's unawarded. Otherwise it has none.
- A waiting line's deadline gets the first of these that fits: `overdue` if it has passed, `expected_too_late` if the expected day is after it, `near` if it's at most a week away (or `within_days`), and `running_late` if the expected day is before today.
- Only lines that become ready in the same request share an envelope, even from different orders. A ready line never waits for another, and two lines for the same document get two copies.
- Only mailed copies get offers, or count in deciding on a follow-up. "Earlier", "later" and "latest" go by number, and not by when they were mailed.
- A copy's `replaces` lists every copy of that document to that recipient that had an open offer when it was issued, even if another lists it too. Mailing it closes the open offers of those copies, as `replaced`.
- `to_order` leaves out a document while a line for it to go now is waiting, or while one `to_mail` copy lists all of that recipient's outdated copies of it. If that leaves nothing, accepting gets `already_ordered`, unless the address stands corrected.
- A correction's open offer is withdrawn if its old entry is put back on the record.
- To *make an offer again* is to open that same offer, if it's closed, and add one to its recipient's `offers_made`. That's skipped if it would be withdrawn. Changes and resends from before offers were made again aren't revisited.
- Whenever a grade or a degree is corrected, posted or awarded, each earlier offer about it that's open or declined is made again, follow-ups too, before the request releases anything. It stays with its own correction. Repeating a posting, or fixing a course's title, makes nothing again.
- When a course with no grade gets one (an I too), or an unawarded degree is awarded, each recipient's latest copy of each document gets a *follow-up* offer if it has no grade for that course, or lacks that degree, and an earlier one had. That's so even if the same grade or award comes back. No other copy gets one: a latest copy that shows an older grade has its correction's offer instead. Postings from before there were follow-ups aren't revisited.
- A follow-up belongs to no correction. It's accepted, declined and replaced like any offer, even by a line that the same request releases. It's withdrawn if the grade or degree is taken back again, and only then.
- A copy that has been replaced still counts as one that contained its entries.
- Accepting orders one copy of each outdated document, to go now, with the record as it then is. That's so even if the first copy had waited for grades or a degree that has since been taken back, since the recipient has to learn that.
- A replacement that's waiting for a hold, or whose envelope is voided, goes out unless it's canceled, even if its offer has been declined or withdrawn. Canceling it leaves its offer open. One that was stored before replacements were marked counts as an ordinary line, which its student may cancel.
- Replacements and canceled lines count toward a student's yearly limit, but a replacement is never refused by it.
- A student sees the reasons for their own holds and corrections. A department isn't told who was sent a grade, though one that releases copies takes a few milliseconds longer to post.
- Ids and numbers are the whole school's, so their gaps show how many orders, recipients, copies and corrections others have had, but not whose or what.
