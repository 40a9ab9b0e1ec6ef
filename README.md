# Transcript orders that wait

This is an HTTP service for a registrar's office, and it keeps its data in Postgres. A student orders transcripts for several recipients at once, and says when each should go: now, after a term's final grades, or once a degree is awarded. The service holds each one until it's ready, and gives it a number. It shows the office which deadlines are threatened and whose grade is missing. When a grade or a degree is corrected, it finds the recipients who were sent the old one.

## How it works

- An order has a *line* for each document and recipient. A line waits for its grades or degree, and for any *hold* that a clerk has placed on the student.
- A line that's ready is *released* as a numbered *copy*, which never changes. Each course or degree that's printed on it is an *entry*. Copies that are released together for one recipient share an *envelope*.
- An envelope waits in the mail room until a clerk mails it. If a hold or a change to the record spoils it before then, it's *voided*, and its lines wait again.
- A *correction* changes a posted grade or an awarded degree. Each mailed copy with the old entry gets an *offer* of a replacement. Accepting the offer orders a fresh copy, and the office may decline it instead. If a grade or a degree was taken back and is then posted again, a recipient whose latest copy lacks it gets an offer too, which is called a *follow-up*.
- To *make an offer again* is to open it, if it was closed, and to add one to its recipient's `offers_made`. That happens when its grade or degree changes once more, or when its replacement is lost and resent. A clerk has to give that count to decline, so a decline never covers a change that the clerk hasn't seen.
- The office can *resend* a lost envelope. If it's resent to another name or address, the old address *stands corrected* until a later order or resend has a line for it. Meanwhile, no replacement can be accepted for that address.

NOTES.md has the rules that must always hold, and the finer ones that this page leaves out.

## Running it

You need Stet, Postgres 14 or later, and curl 7.82 or later for the example. From the project's top, these commands build the service, start it on a development database, and wait until it's listening on http://127.0.0.1:8080. `ADMIN_TOKEN` is the first registrar's token.

    stet build
    export ADMIN_TOKEN=$(openssl rand -hex 16)
    kit/bin/with-database tmp/main &
    until curl -s -o /dev/null 127.0.0.1:8080/healthz; do sleep 1; done

In the same shell, this orders a transcript, mails it and replaces it. Its ids are those of a new database.

    api() { curl -s -w '\n' -H "Authorization: Bearer ${TOKEN:-$ADMIN_TOKEN}" -X "$1" "127.0.0.1:8080$2" --json "${3:-}"; }
    api POST /accounts '{"name": "Ann", "role": "student"}'
    api POST /accounts '{"name": "History", "role": "department"}'
    api POST /terms '{"name": "Spring", "grades_due_on": "2030-05-20"}'
    api POST /courses '{"term_id": 1, "department_id": 3, "code": "H101", "title": "Rome"}'
    api PUT /courses/1/students/2
    ANN=$(api POST /accounts/2/token | cut -d '"' -f 4)
    TOKEN=$ANN api POST /orders '{"lines": [{
      "recipient": {"name": "Yale Law", "address": "127 Wall St, New Haven"},
      "document": "transcript", "send": {"when": "after_grades", "term_id": 1}, "deadline": "2030-05-15"}]}'
    api GET /deadlines                # History's grade isn't due until after the deadline.
    api PUT /courses/1/students/2/grade '{"grade": "B"}'
    api GET /copies/1
    api POST /envelopes/1/mail
    api POST /courses/1/students/2/corrections '{"grade": "A-", "reason": "The exam was added up wrongly"}'
    api GET /replacements             # Yale Law has the B.
    api POST /replacements/1/accept   # Copy 2 replaces copy 1.
    api POST /envelopes/2/mail        # Yale Law leaves the list.

Stop the service with `kill $!`.

To use a database of your own, set `DATABASE_URL`, and the service adds its tables there. Several servers can share one. Set `HOST` and `PORT` to listen elsewhere, and `HOSTS` to the names that the service is called by.

To upgrade, stop all of the old servers, and then start the new build, which brings the database up to date. Back the database up first, since an older build may refuse to start on it afterward.

## Routes

An account is a `student`, a `department`, a `clerk` or a `registrar`. The *office* is the clerks and registrars. A student reaches only what's their own, and a department only its own courses.

| Route | Who | Body, or what it gives |
|-|-|-|
| `POST /accounts` | registrar | `name`, `role` |
| `GET /accounts` | registrar | Each one's `id`, `name` and `role`, in order of `id`. It takes a `role`, to list only those |
| `POST /accounts/:id/token` | registrar | A new token, which ends the last. Not for account 1, whose token only changes with `ADMIN_TOKEN` |
| `POST /terms` | registrar | `name`, `grades_due_on` |
| `GET /terms` | any account | |
| `POST /courses` | registrar | `term_id`, `department_id`, `code`, `title` |
| `PUT /courses/:id/title` | registrar | `title`. Fixes a typo, at any time. It isn't a correction, and what's already issued keeps the old title |
| `GET /courses`, `GET /courses/:id/students` | department, registrar | |
| `PUT`, `DELETE /courses/:id/students/:id` | registrar | Enrolls, or drops |
| `PUT /courses/:id/students/:id/grade` | department, registrar | `grade`: A+ to D-, F, P, W or I |
| `POST /courses/:id/students/:id/corrections` | department, registrar | `grade` (null removes it), `reason` |
| `GET /students/:id` | student, office | Courses, degrees and holds |
| `POST /students/:id/degrees`, `PUT …/degrees/:id` | registrar | `title`, `expected_on` |
| `PUT /students/:id/degrees/:id/award` | registrar | `awarded_on` |
| `POST /students/:id/degrees/:id/corrections` | registrar | `title`, `awarded_on` (null revokes it), `reason` |
| `POST /students/:id/holds`, `DELETE …/holds/:id` | office | `reason` |
| `POST /orders` | student | `lines`, as above |
| `GET /orders`, `GET /orders/:id` | student, office | Each line of an order has its `status`, `waiting_for` and `copy_number` |
| `DELETE /orders/:id/lines/:id` | student, office | Cancels a line that's waiting. If accepting or resending ordered it, its student gets 403, whatever its status |
| `GET /envelopes?since=0` | student, office | Envelopes with a higher number, for the mail room to follow. Each has its `mailed_at`, and a `status` of `to_mail`, `mailed` or `void`. It takes a `status`, to list only those |
| `POST /envelopes/:number/mail` | office | Call it just before mailing one, and only mail it on a 204. Otherwise it gets 409 `already_mailed` or `void` |
| `POST /envelopes/:number/resend` | office | `{}`, or a corrected `recipient`. Gives a new order for the same lines, or 409 `not_mailed` or `already_resent`. Resending a replacement to its own recipient puts them back on `GET /replacements` |
| `GET /copies/:number` | student, office | A copy, as it was issued, and its `envelope_status` |
| `GET /deadlines?within_days=7` | office | Waiting or unmailed lines that are `overdue`, `expected_too_late`, `near` or `running_late`, earliest first |
| `GET /corrections`, `GET /corrections/:id` | student, office | A correction has its offers |
| `GET /replacements` | student, office | Recipients who have open offers. They stay until a replacement is mailed. `to_order` has the documents that accepting would order, and `offers_made` counts each time that an offer was made, or made again. If the address stands corrected, `to_order` is empty, and `resent_to` is the new recipient's id from the latest such resend |
| `POST /replacements/:recipient_id/accept` | student, office | The order for the replacements, or 409 `no_offer`, `address_corrected` or `already_ordered` |
| `POST /replacements/:recipient_id/decline` | office | `offers_made`, from the list. Closes the open offers until their grade or degree changes again, or gets 409 `offers_changed` if that isn't the count now, or `no_offer` if none is open |
| `GET /healthz` | anyone | Whether the server is up. It doesn't ask the database |

- A `document` is a `transcript`, or a `degree_verification`, which lists only the awarded degrees. `send` is `{"when": "now"}`, `{"when": "after_grades", "term_id": 1}` or `{"when": "after_degree", "degree_id": 1}`. A `deadline` is optional.
- A student's lines have the same recipient if their names and addresses differ only in case or spacing. A capital can't show which i was meant, so I, ı, İ and i count as one letter.
- A list has up to 100 `items`, or `limit`. Pass its `next` as `after` until there's none, since a page of deadlines can be short or empty. The lists of orders, envelopes, corrections and replacements take a `student_id`.
- A write that's repeated with the same `Idempotency-Key` header within a day is done once, and the repeat gets the first reply. If that reply was over 1 MiB, the repeat gets 409 `already_done` instead. Each request for a token makes a new one, whatever its key.
- An order has up to 50 lines, unless it resends a larger envelope, and a student up to 300 lines a year and 300 courses. Names and titles have up to 200 characters, addresses and reasons 500, and terms' names and courses' codes 40.
- Every name, title, code, address and reason needs a character that isn't a space, a control character or one of Unicode's format characters. It may have no control characters but tabs and line breaks. Otherwise it gets 400.
- An account's name, a term, and a course's code, term and department can't be edited once they're added.

## What's proved, and what isn't

### Proved
The proofs cover what's decided, given a student's record, lines and copies. They don't cover finding those in the database, handing them to the rules, saving what was decided, or putting it in a reply. Those jobs are left to the database's checks and the tests, below.
- **Waiting.** No copy is issued under a hold, while a course in the line's term lacks a final grade, or before the line's degree is awarded.
- **Why a line waits.** A waiting line names exactly what it needs: each hold, each missing grade, a first course in its term, or its own degree.
- **Releasing.** Exactly the lines that are ready are chosen to go out, each once, in one envelope for each recipient.
- **What's printed.** A transcript has each of the record's courses once, in order, with its term, code, title and grade. Then it has each awarded degree once, and nothing else. A degree verification has only the degrees.
- **Offers.** A correction makes one offer for each mailed copy with the old entry, to that copy's recipient, and no others. A copy has a course's entry if it shows that grade in that course, under any title.
- **Follow-ups.** When a grade is posted, a recipient's latest mailed copy of a document gets a follow-up exactly if it has no grade for that course, and an earlier mailed one had any. The same goes for awarding a degree.
- **Withdrawing offers, and making them again.** A request does those before it releases anything. Which offers it chooses is only tested.
- **Voiding.** An unmailed envelope is chosen for voiding in just three cases:
  - One of its lines would now have to wait.
  - One of its copies has a correction's old entry.
  - A grade is posted, and one of its copies has no grade for that course, though its recipient was mailed that document with one. The same goes for awarding a degree.
- **Rechecking.** After any change to a student's courses, degrees or holds, the same request rechecks their unmailed envelopes, and then their waiting lines. So does a request that adds a line, unless it bypasses `lines.add`. That a correction or a posting looks for outdated copies isn't proved.
- **Fixing a title** never runs as a change to a student, so it starts no such recheck. That it changes nothing but the title isn't proved.
- **Deadlines.** A waiting line is called `overdue`, `expected_too_late`, `near`, `running_late` or nothing exactly as NOTES.md says. That a line in the mail room is judged by its deadline alone is only tested.

### Checked by the database
The database checks these at every commit, whichever route or program made it. Its rules are in src/database/rules.stet. A request that would break one gets a 500, and changes nothing. The tests break each on purpose, except the keys that keep numbers apart.
- No issued copy is changed or deleted, no number is used twice, and no line has two copies that aren't void.
- An envelope is mailed or voided once, and nothing else of it changes.
- No copy is issued or mailed under a hold, or ahead of its grades or degree. It's left to the code to hold a line for a term in which the student has no course.
- No line is left waiting once it's ready. A line is released exactly while it has a copy that isn't void, and a copy has its line's recipient and document. No line is deleted, or has its recipient, its document or what it waits for changed.
- A posted grade or an awarded degree is never deleted, and only changes along with a correction that has its old and new entries. "Along with" means that the correction bears the time at which that transaction began. The names of students and terms never change, and nor does anything of a course but its title.
- A correction has an offer for every mailed copy with its old entry, under any title of its course, and for no other, to that copy's recipient. Any other copy with that entry is void. A follow-up is to a mailed copy's recipient too, but it's left to the code which copies get one. No correction is changed or deleted. An offer of either kind is never deleted, is only closed while it's open, and is only called replaced along with the mailing of a copy that replaces its own. It can't be opened again without being counted, or once it's withdrawn.

### Only tested
- **Who may see and do what.** Every route is tried by another student, and by another department that teaches the same student. Three scenes are also played with and without a secret, and no reply to an outsider may differ: for a department, who was sent a grade, or another department's grade; for a student, another's grades and recipients. How long a reply takes isn't compared.
- **Tokens.** Only an account's latest one works, whether it was replaced by a request or by changing `ADMIN_TOKEN`.
- **The list of deadlines:** finding its lines, and the day on which their grades are due. Its query is compared with the proved rule, for four students' lines on and beside each day that decides.
- **Postings:** that each first grade and each award finds the student's copies, to follow them up or void them.
- **Resending:** what it orders, when it's refused, and which addresses then stand corrected, so that nothing is accepted for them.
- **That nobody is left misled.** After each step of a random history, a recipient whose latest copy is wrong about a grade or degree that they were sent has to be listed, unless that was declined since its last change. So does one whose later copies were lost, if the latest that arrived shows a wrong grade or degree.
- **Text:** which is refused, tried with every character and in every field, and that no letter's case makes another recipient.
- **Fixing a title:** that it's then shown and printed, by each later request, and that it sends nothing and stops nothing.
- **The rest:** that nothing is added to an envelope once it's made, that a released line names the envelope that it's waiting in, that a copy is printed from the stored record, that lines which are ready together are saved in one envelope, that numbers have no gaps, which recipients are the same, when an offer is withdrawn, declined, replaced or made again, that declining never closes an offer that was made, or made again, after the list was read, and who may cancel a replacement.

The tests compare the server with a plain version on random histories of one or two students, with orders, grades, courses that are added, dropped and retitled, degrees, holds, corrections, follow-ups, mailing, voiding, resending, answers from a list that was read earlier, respelled recipients and passing days. They also race requests against each other, crash the server and retry, and upgrade databases that earlier builds left. The scripts in test/ run the largest student, and a race through two servers, on a real database.

To run all of that, use `stet prove --thorough` and then `stet test --thorough --scripts`. Those leave out slow/whole-year.sh, which voids and resends the largest envelope.
