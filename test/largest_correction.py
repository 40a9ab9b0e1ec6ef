#!/usr/bin/env python3
"""A correction finds all of the largest student's copies, though its course's title has been fixed."""
from harness import MAX_LINES, accept, call, correct, every, largest_student_with_mailed_copies, longest, run


def correct_under_a_new_title():
    student = largest_student_with_mailed_copies()
    title = longest("Fixed", 200)
    call("PUT", f"/courses/{student.courses[-1]}/title", {"title": title}, escaped=True)
    correction = correct(student.seats[-1], "A")
    assert len(call("GET", f"/corrections/{correction['id']}")["offers"]) == MAX_LINES
    needed = every("/replacements")
    assert len(needed) == MAX_LINES

    number = accept(needed[0], student.token)["lines"][0]["copy_number"]
    assert number == MAX_LINES + 1
    assert title in [entry["title"] for entry in call("GET", f"/copies/{number}")["contents"]["entries"]]


run(correct_under_a_new_title)
