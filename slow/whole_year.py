"""Voids, mails and resends envelopes that have a whole year's lines. whole-year.sh runs this."""
from harness import (
    MAX_LINES, call, correct, enroll, every, grade, largest_student, longest, mail_all, order_a_year, run,
)


def largest_envelope():
    student = largest_student("Bo")
    own = f"student_id={student.id}"
    order_a_year(student, recipients=1)
    enroll(student.seats)
    grade(student.seats, "B")

    # A correction voids it, and then a hold does.
    correct(student.seats[-1], "A")
    hold = call("POST", f"/students/{student.id}/holds", {"reason": longest("", 500)})
    call("DELETE", f"/students/{student.id}/holds/{hold['id']}")
    mail_all()
    made = every("/envelopes", own)
    assert [envelope["status"] for envelope in made] == ["void", "void", "mailed"]
    assert [len(envelope["copies"]) for envelope in made] == [MAX_LINES] * 3
    resent = call("POST", f"/envelopes/{made[-1]['number']}/resend", {})
    assert [line["status"] for line in resent["lines"]] == ["released"] * MAX_LINES

    # Its copies are outdated and replaced. That replacement is lost, and the address was wrong.
    correct(student.seats[0], "F")
    mail_all()
    replacing = every("/envelopes", own)[-1]
    call("POST", f"/envelopes/{replacing['number']}/resend", {})
    [row] = every("/replacements", own)
    assert row["offers_made"] == 2 * MAX_LINES and row["outdated_copies"] == made[-1]["copies"]
    mail_all()
    last = every("/envelopes", own)[-1]
    moved = {"recipient": {"name": "Yale", "address": "2 Elm St"}}
    new_id = call("POST", f"/envelopes/{last['number']}/resend", moved)["lines"][0]["recipient"]["id"]
    mail_all()
    correct(student.seats[0], "D")
    assert [row.get("resent_to") for row in every("/replacements", own)] == [new_id, None]


def largest_resent_order():
    student = largest_student("Di")
    first, *late = student.seats
    order_a_year(student, recipients=1)
    enroll([first])
    grade([first], "B")
    mail_all()
    enroll(late)

    [lost] = every("/envelopes", f"student_id={student.id}")
    resent = call("POST", f"/envelopes/{lost['number']}/resend", {})
    assert [len(line["waiting_for"]) for line in resent["lines"]] == [len(late)] * MAX_LINES
    assert call("GET", f"/orders/{resent['id']}") == resent


run(largest_envelope, largest_resent_order)
