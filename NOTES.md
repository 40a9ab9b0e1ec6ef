# Notes

## Open questions about the spec
Each has the answer that the program gives today.

- **Does a latest copy that shows an older grade "lack" the one that's posted?** No. Only a copy with no grade for that course gets a follow-up. One with an older grade already has a correction's offer, which stays open. But if a clerk declined that offer while the grade was blank, the recipient isn't listed again for the new grade. Instead, any latest copy without the new grade could get a follow-up.

## Rules that must always hold
1. My line that waits for final grades stays held while any of my courses in that term lacks one, and my line that waits for a degree stays held until it's awarded.
2. Nothing of mine goes out while I have a hold.
3. As soon as nothing stands in a line's way, it goes out, once, in one envelope with whatever else is ready for that recipient.
4. An issued copy's number and contents never change, and no two copies share a number.
5. A correction offers replacements to exactly those recipients whose copies contained the old entry.
6. No other student sees my record or orders it, and a department sees and grades only its own courses.
7. A threatened deadline is on the registrar's list, with the department whose grade is missing.
8. Declining never closes an offer that was made after the list was read.
9. A recipient who was sent my grade or degree, and then that document without it, is offered a replacement when it's posted again.

## Other rules
- A line that waits for a term's grades looks only at its student's own courses. If they have none in that term, it waits, and says why.
- An incomplete (I) is printed, but isn't a final grade. Changing it is a correction.
- A first grade isn't a correction of a copy that showed the course in progress. Nor is a new course, a dropped course with no grade, or a newly awarded degree.
- A copy counts as sent as soon as it's issued. The service mails nothing itself: the mail room follows the list of envelopes. A later hold doesn't call an envelope back.
- A student with no degree can order a degree verification to go now, and it goes out with no entries.
- A course with a posted grade can't be dropped until a correction has removed the grade.
- Days begin and end in UTC. A degree can't be awarded on a future day.
- Two lines have the same recipient if the same student gave the same name and address, apart from case and spacing. Any run of spaces or line breaks, of any kind, counts as one space, but not as none. The first spelling is kept.
- A deadline that has already passed is accepted.
- A waiting line's *expected day* is its term's `grades_due_on` while it lacks a final grade or any course there, or its degree's `expected_on` while that's unawarded. Otherwise it has none.
- A waiting line's deadline gets the first of these that fits: `overdue` if it has passed, `expected_too_late` if the expected day is after it, `near` if it's at most a week away (or `within_days`), and `running_late` if the expected day is before today.
- Only lines that become ready in the same request share an envelope, even from different orders. A ready line never waits for another, and two lines for the same document get two copies.
- An open offer is closed by any later copy of the same document to that recipient, which lists the copies that it replaces.
- A correction's open offer is withdrawn if its old entry is put back on the record.
- When a course with no grade gets one (an I too), or an unawarded degree is awarded, each recipient's latest copy of each document gets a *follow-up* offer if it has no grade for that course, or lacks that degree, and an earlier one had. That's so even if the same grade or award comes back. No other copy gets one, and postings from before there were follow-ups aren't revisited.
- A follow-up belongs to no correction. It's accepted, declined and replaced like any offer, even by a line that the same request releases. It's withdrawn if the grade or degree is taken back again, and only then.
- A copy that has been replaced still counts as one that contained its entries.
- Accepting orders one copy of each outdated document, to go now, with the record as it then is. That's so even if the first copy had waited for grades or a degree that has since been taken back, since the recipient has to learn that.
- A replacement that's waiting for a hold goes out unless it's canceled, even if its offer has been declined or withdrawn. Canceling it leaves its offer open. One that was stored before replacements were marked counts as an ordinary line, which its student may cancel.
- Replacements and canceled lines count toward a student's yearly limit, but a replacement is never refused by it.
- A student sees the reasons for their own holds and corrections. A department isn't told who was sent a grade, though one that releases copies takes a few milliseconds longer to post.
- Ids and numbers are the whole school's, so their gaps show how many orders, recipients, copies and corrections others have had, but not whose or what.
