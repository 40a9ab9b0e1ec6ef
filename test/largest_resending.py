#!/usr/bin/env python3
"""Each of the largest student's envelopes is resent to a corrected address."""
from harness import MAX_LINES, call, correct, every, largest_student_with_mailed_copies, longest, refusal, run


def correct_every_address():
    student = largest_student_with_mailed_copies()
    correct(student.seats[0], "F")
    call("POST", f"/students/{student.id}/holds", {"reason": "Fine"})
    new_ids = []
    for i, envelope in enumerate(every("/envelopes")):
        moved = {"recipient": {"name": longest(i, 200), "address": "İ" * 500}}
        new_ids.append(call("POST", f"/envelopes/{envelope['number']}/resend", moved)["lines"][0]["recipient"]["id"])

    needed = every("/replacements")
    assert len(needed) == MAX_LINES and [row["resent_to"] for row in needed] == new_ids
    assert refusal("POST", f"/replacements/{needed[0]['recipient_id']}/accept") == "address_corrected"


run(correct_every_address)
