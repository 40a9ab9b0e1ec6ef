# Reviews

## 2027-01-09, at 48aeba6

One small bug was found. I saw no lost data, no 500, and nobody reaching what isn't theirs.

### What was tried
All of it was on the built program and a real database.
- **600 random histories** through two servers, half of them with four callers on one student at once. They had orders, grades, degrees, holds, corrections, title fixes, mailing, resending and canceling. Once every offer was accepted and mailed, each recipient's latest copy agreed with the record on every grade and degree that they had ever been sent. The 26,596 copies' numbers had no gap.
- **A server killed while busy,** with each request retried on the other under its `Idempotency-Key`, and then a restart. No order, envelope or correction was lost or doubled.
- **Odd input:** NUL, control and invisible characters, quotes, years 0 to 10000, repeated and misspelled fields, and bad page cursors. Also each role on another student's record, and README.md's example.
- **The largest student,** with 300 courses, corrected six times, over up to 1,800 mailed copies. The slowest correction took 3.6 s.
- **A school of 4,000 students** with 20,000 lines, from ordering to replacements. No write took over 0.4 s, and paging through 16,000 threatened deadlines took 15 s.

### Bugs
1. **A Turkish name in capitals is taken for another recipient** (small).
   - Input: one order with two transcripts to go now, to the same address, for `Işık Üniversitesi` and for `IŞIK ÜNİVERSİTESİ`.
   - Right answer: one recipient and one envelope. They differ only in case, and NOTES.md says that those are the same recipient. `Université Laval` and `UNIVERSITÉ LAVAL` are.
   - What it did: it made two recipients and two envelopes. After a correction, `GET /replacements` listed the university twice.

### For the owner to decide
Each of these follows NOTES.md, and each could hurt someone. The worst is first.
1. **Should a lost replacement put its recipient back on the list?** Yale is mailed an A, which is corrected to an F. The replacement is mailed and lost, and the office resends it. The new copy has `replaces: []`, so nothing on it says that the A is outdated. If a hold then voids it, Yale has only the A, and is on neither `GET /replacements` nor `GET /deadlines`.
2. **Should an address that's known to be wrong still get offers?** An envelope is resent to a corrected address, and then a grade is corrected. Both addresses are listed, with nothing to mark the wrong one. Accepting that offer, as the student can, issues a new transcript to the wrong address.
3. **Should declining one correction also silence the next?** Yale is mailed an A. It's corrected to an A-, and the office declines so small a change. It's then corrected to an F. Yale still has the A and isn't listed, since its copy never showed the A-.
4. **Should a course that's added late outdate a final transcript?** A line waits for Spring's grades, and is mailed with an A. A second Spring course is then entered, and gets an F. Nobody is listed, and Yale's "final" transcript lacks the F.
5. **Should a degree verification go out with no degree on it?** A student with none can order one to go now. It's issued and mailed with no entries, and nothing on it says that no degree was awarded.
6. **Should an older copy be mailable after a newer one?** A copy with a course in progress waits in the mail room. The grade is posted, and a second copy with it is mailed to the same recipient. The first can still be mailed, so the last to arrive has no grade.

## 2027-01-09, at e723c50

A second review, of what the first didn't try. No new bug was found. The code is the same, so the first review's bug and questions still stand.

### What was tried
All of it was on built programs and real databases.
- **Upgrades** from four earlier builds, each directly and then through all four in turn, with random histories before and after. No copy changed, and no number was skipped. Once every offer was accepted and mailed, no recipient was left with an outdated grade or degree. The earlier builds then refused to start.
- **A failing database.** Its connections were cut 497 times among 200 students, 117 of them at the reply to a commit. With retries under their keys, no order, hold, correction or copy was lost or doubled. A server that was frozen in the middle of a release held up the other's for 3 s, and left no gap in the numbers.
- **A database with other settings:** time zones, date styles and default isolation levels. The answers were the same.
- **Another program's writes.** Eight that README.md says the database refuses were refused, and so was mailing under a hold that one had added.
- **Idempotency keys:** one key for two accounts or two requests, 30 repeats at once, odd keys, and a repeat under a new token. Also every route with a missing or nearly right token.
- **A school of 20,000 students** with 100,000 lines, through two servers, with courses added and retitled during grading. No request failed or took over 0.6 s. Paging through 80,000 threatened deadlines took 42 s, and through the whole mail room with `within_days=365`, 0.1 s a page.
- **Crowding:** one student with 300 requests at once, one with 1,000 holds, and a page of deadlines for 100 of the largest students. A title's fix waited 2.3 s for a class of 1,500 to be regraded.

### For the owner to decide
NOTES.md or README.md allows each of the first six, and each could hurt someone. The worst is first.
1. **Should a replacement keep its line's deadline?** Yale's deadline is tomorrow, and it's mailed an F, which is corrected to an A. The replacement is accepted, and waits for a hold. It has no deadline, so it isn't on `GET /deadlines`, and nothing on `GET /replacements` says that it's urgent.
2. **Should a student's name be fixable?** A misspelled or changed name is printed on every new copy, for good. No route changes it, and the database refuses to. The only way out is a new account, which has none of the record or the sent copies.
3. **Should a course that the student never took be taken back from its recipients?** A grade is posted for the wrong student, and mailed to Yale. A correction removes it, the replacement is accepted, and the course is dropped. The replacement is still mailed, with that course in progress, and Yale leaves the list.
4. **Should a term's `grades_due_on` be fixable?** It's entered as March 20, and the grades are really due on May 20. A line with a deadline of May 1 can't make it, but today it isn't on `GET /deadlines`. The term can't be edited, or added again under its name.
5. **Should the office be able to stop one envelope?** A student sees a wrong address just after ordering a transcript to go now. Canceling gets 409 `already_released`, even for a clerk, though it hasn't been mailed. The way round is to place a hold, cancel, and lift it, which also voids and renumbers their other envelopes.
6. **Should declining be undoable?** Yale has an A that's now an F, and a clerk declines by mistake. Yale leaves the list, and accepting gets 409 `no_offer`.
7. **Is a day long enough for an `Idempotency-Key`?** README.md gives no limit, but the server library keeps one for a day. With its stored time set back by that much, a repeated order was placed again. Nor does README.md say that a repeat gets 409 `already_done` if the first reply was over 1 MiB.
