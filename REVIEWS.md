# Reviews

## 2027-01-09, at 48aeba6

One small bug was found. I saw no lost data, no 500, and nobody reaching what isn't theirs.

### What was tried
All of it was on the built program and a real database.
- **600 random histories** through two servers, half of them with four callers on one student at once. They had orders, grades, degrees, holds, corrections, title fixes, mailing, resending and canceling. Once every offer was accepted and mailed, each recipient's latest copy agreed with the record on every grade and degree that they had ever been sent. The 26,596 copies' numbers had no gap.
- **A server killed while busy,** with each request retried on the other under its `Idempotency-Key`, and then a restart. No order, envelope or correction was lost or doubled.
- **Odd input:** NUL, control and invisible characters, quotes, years 0 to 10000, repeated and misspelled fields, and bad page cursors. Also each role on another student's record, and README.md's example.
- **The largest student,** with 300 courses, corrected six times, over up to 1,800 mailed copies. The slowest correction took 3.6 s.
- **A school of 4,000 students** with 20,000 lines, from ordering to replacements. No write took over 0.4 s, and paging through 16,000 threatened deadlines took 15 s.

### Bugs
1. **A Turkish name in capitals is taken for another recipient** (small).
   - Input: one order with two transcripts to go now, to the same address, for `Işık Üniversitesi` and for `IŞIK ÜNİVERSİTESİ`.
   - Right answer: one recipient and one envelope. They differ only in case, and NOTES.md says that those are the same recipient. `Université Laval` and `UNIVERSITÉ LAVAL` are.
   - What it did: it made two recipients and two envelopes. After a correction, `GET /replacements` listed the university twice.

### For the owner to decide
Each of these follows NOTES.md, and each could hurt someone. The worst is first.
1. **Should a lost replacement put its recipient back on the list?** Yale is mailed an A, which is corrected to an F. The replacement is mailed and lost, and the office resends it. The new copy has `replaces: []`, so nothing on it says that the A is outdated. If a hold then voids it, Yale has only the A, and is on neither `GET /replacements` nor `GET /deadlines`.
2. **Should an address that's known to be wrong still get offers?** An envelope is resent to a corrected address, and then a grade is corrected. Both addresses are listed, with nothing to mark the wrong one. Accepting that offer, as the student can, issues a new transcript to the wrong address.
3. **Should declining one correction also silence the next?** Yale is mailed an A. It's corrected to an A-, and the office declines so small a change. It's then corrected to an F. Yale still has the A and isn't listed, since its copy never showed the A-.
4. **Should a course that's added late outdate a final transcript?** A line waits for Spring's grades, and is mailed with an A. A second Spring course is then entered, and gets an F. Nobody is listed, and Yale's "final" transcript lacks the F.
5. **Should a degree verification go out with no degree on it?** A student with none can order one to go now. It's issued and mailed with no entries, and nothing on it says that no degree was awarded.
6. **Should an older copy be mailable after a newer one?** A copy with a course in progress waits in the mail room. The grade is posted, and a second copy with it is mailed to the same recipient. The first can still be mailed, so the last to arrive has no grade.
