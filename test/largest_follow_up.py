#!/usr/bin/env python3
"""Each of the largest student's recipients is sent a blank for a grade, which is then posted again."""
from harness import (
    MAX_LINES, accept, call, correct, every, grade, largest_student_with_mailed_copies, mail_all, refusal, run,
)


def follow_up():
    student = largest_student_with_mailed_copies()
    seat = student.seats[0]
    correct(seat, None)
    needed = every("/replacements")
    blanks = [accept(row, student.token)["lines"][0]["copy_number"] for row in needed]
    assert blanks == [MAX_LINES + 1 + i for i in range(MAX_LINES)]
    assert [row["to_order"] for row in every("/replacements")] == [[]] * MAX_LINES
    mail_all()
    assert every("/replacements") == []

    grade([seat], "F")
    followed = every("/replacements")
    assert [row["outdated_copies"] for row in followed] == [[number] for number in blanks]
    decline = f"/replacements/{followed[-1]['recipient_id']}/decline"
    assert refusal("POST", decline, {"offers_made": 1}) == "offers_changed"
    call("POST", decline, {"offers_made": 2})
    assert every("/replacements") == followed[:-1]

    # Correcting that grade makes every follow-up again, even the declined one.
    correct(seat, "D")
    assert [row["offers_made"] for row in every("/replacements")] == [row["offers_made"] + 1 for row in followed]


run(follow_up)
