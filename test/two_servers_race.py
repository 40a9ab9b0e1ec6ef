#!/usr/bin/env python3
"""A class's grades are posted, and then corrected, through two servers on one database at once."""
from concurrent.futures import ThreadPoolExecutor

from harness import PORTS, add_account, add_course, add_term, call, enroll, every, line, run


def class_graded_at_once():
    department, grader = add_account("Mathematics", "department")
    term = add_term("Autumn")
    courses = [add_course(term, department, f"M{i}", "Algebra") for i in range(4)]
    students = [add_account(f"Student {i}", "student") for i in range(50)]
    seats = [f"/courses/{course}/students/{id}" for id, _ in students for course in courses]
    enroll(seats)
    for _, token in students:
        call("POST", "/orders", {"lines": [line("Yale", "1 Main St", term)] * 2}, token)

    with ThreadPoolExecutor(16) as pool:
        list(pool.map(lambda i: call("PUT", f"{seats[i]}/grade", {"grade": "A"}, grader, PORTS[i % 2]), range(len(seats))))

    sent = every("/envelopes")
    assert sorted(envelope["student_id"] for envelope in sent) == [id for id, _ in students]
    numbers = [number for envelope in sent for number in envelope["copies"]]
    assert numbers == list(range(1, 2 * len(students) + 1))

    # One course's grades are all corrected, while the other server fixes its title again and again.
    def correct_and_fix(i):
        call("POST", f"{seats[i * len(courses)]}/corrections", {"grade": "B", "reason": "Mistyped"}, grader, PORTS[i % 2])
        call("PUT", f"/courses/{courses[0]}/title", {"title": f"Algebra {i}"}, port=PORTS[1 - i % 2])

    with ThreadPoolExecutor(16) as pool:
        list(pool.map(correct_and_fix, range(len(students))))

    statuses = [envelope["status"] for envelope in every("/envelopes")]
    assert statuses == ["void"] * len(students) + ["to_mail"] * len(students)


run(class_graded_at_once, ports=PORTS)
