#!/usr/bin/env python3
"""A year's lines wait for the most courses that a student may take, and the last grade releases them."""
from harness import (
    MAX_COURSES, MAX_LINES, add_course, call, enroll, every, grade, largest_student, order_a_year, refusal, run,
)


def release():
    student = largest_student("Ann")
    enroll(student.seats)
    extra = add_course(student.term, student.department, "EXTRA", "One too many")
    assert refusal("PUT", f"/courses/{extra}/students/{student.id}") == "too_many_courses"

    order_a_year(student)
    assert [len(item["line"]["waiting_for"]) for item in every("/deadlines")] == [MAX_COURSES] * MAX_LINES

    grade(student.seats, "B")
    assert [envelope["copies"] for envelope in every("/envelopes")] == [[i + 1] for i in range(MAX_LINES)]
    assert len(call("GET", f"/copies/{MAX_LINES}")["contents"]["entries"]) == MAX_COURSES


run(release)
