#!/usr/bin/env python3
"""Runs two built servers on one database: first the largest record and orders that the limits
allow, and then a class whose grades are posted and corrected through both servers at once.
slow/whole-year.sh has it try envelopes with a whole year's lines instead."""
import json
import os
import subprocess
import sys
import time
import urllib.error
import urllib.request
from concurrent.futures import ThreadPoolExecutor

ADMIN = "a token for the registrar in this script"
PORTS = [int(os.environ["PORT"]), int(os.environ["PORT"]) + 1]
MAX_COURSES, MAX_LINES_IN_ORDER, MAX_LINES = 300, 50, 300
slowest = {}


def call(method, path, body=None, token=ADMIN, port=PORTS[0], escaped=False):
    request = urllib.request.Request(
        f"http://127.0.0.1:{port}{path}",
        method=method,
        data=None if body is None else json.dumps(body, ensure_ascii=escaped).encode(),
        headers={"authorization": f"Bearer {token}", "content-type": "application/json"},
    )
    began = time.monotonic()
    with urllib.request.urlopen(request, timeout=60) as response:
        reply = response.read()
    route = method + " " + "/".join(":id" if part.isdigit() else part for part in path.split("?")[0].split("/"))
    slowest[route] = max(slowest.get(route, (0, 0)), (time.monotonic() - began, len(reply)))
    return json.loads(reply) if reply.startswith(b"{") else None


def refusal(*request):
    try:
        call(*request)
    except urllib.error.HTTPError as error:
        return json.load(error)["code"]
    raise AssertionError(f"{request[:2]} wasn't refused")


def every(path, query=""):
    page = call("GET", f"{path}?{query}")
    items = page["items"]
    while page.get("next"):
        page = call("GET", f"{path}?{query}&after={page['next']}")
        items += page["items"]
    return items


def mail_all():
    for envelope in every("/envelopes", "status=to_mail"):
        call("POST", f"/envelopes/{envelope['number']}/mail")


def wait_for(port):
    for _ in range(600):
        try:
            return call("GET", "/terms", port=port)
        except OSError:
            time.sleep(0.1)
    raise AssertionError("the server didn't start")


def longest(start, size):
    return str(start).ljust(size, "\U0001d538")  # Each of these takes four bytes.


def add_account(name, role):
    id = call("POST", "/accounts", {"name": name, "role": role})["id"]
    return id, call("POST", f"/accounts/{id}/token")["token"]


def add_term(name):
    return call("POST", "/terms", {"name": name, "grades_due_on": "2999-01-01"})["id"]


def add_course(term, department, code, title):
    body = {"term_id": term, "department_id": department, "code": code, "title": title}
    return call("POST", "/courses", body)["id"]


def line(name, address, term):
    return {
        "recipient": {"name": name, "address": address},
        "document": "transcript",
        "send": {"when": "after_grades", "term_id": term},
        "deadline": "2998-01-01",
    }


def largest_student():
    student, token = add_account(longest("Ann", 200), "student")
    department, _ = add_account(longest("History", 200), "department")
    term = add_term(longest("Spring", 40))
    courses = [add_course(term, department, longest(i, 40), longest(i, 200)) for i in range(MAX_COURSES + 1)]
    *seats, extra = [f"/courses/{course}/students/{student}" for course in courses]
    for seat in seats:
        call("PUT", seat)
    assert refusal("PUT", extra) == "too_many_courses"

    lines = [line(longest(i, 200), longest(i, 500), term) for i in range(MAX_LINES)]
    for at in range(0, MAX_LINES, MAX_LINES_IN_ORDER):
        call("POST", "/orders", {"lines": lines[at : at + MAX_LINES_IN_ORDER]}, token, escaped=at == 0)
    threatened = every("/deadlines")
    assert [len(item["line"]["waiting_for"]) for item in threatened] == [MAX_COURSES] * MAX_LINES

    for seat in seats:
        call("PUT", f"{seat}/grade", {"grade": "B"})
    assert [envelope["copies"] for envelope in every("/envelopes")] == [[i + 1] for i in range(MAX_LINES)]
    assert len(call("GET", f"/copies/{MAX_LINES}")["contents"]["entries"]) == MAX_COURSES
    mail_all()

    # Every copy so far has the title from before it's fixed.
    title = longest("Fixed", 200)
    call("PUT", f"/courses/{courses[-2]}/title", {"title": title}, escaped=True)
    correction = call("POST", f"{seats[-1]}/corrections", {"grade": "A", "reason": longest("", 500)})
    assert len(call("GET", f"/corrections/{correction['id']}")["offers"]) == MAX_LINES
    needed = every("/replacements")
    assert len(needed) == MAX_LINES
    accepted = call("POST", f"/replacements/{needed[0]['recipient_id']}/accept", token=token)
    assert accepted["lines"][0]["copy_number"] == MAX_LINES + 1
    assert title in [entry["title"] for entry in call("GET", f"/copies/{MAX_LINES + 1}")["contents"]["entries"]]
    mail_all()

    # The first grade is taken back, every recipient is sent a blank, and it's posted again.
    call("POST", f"{seats[0]}/corrections", {"grade": None, "reason": "Posted by mistake"})
    for row in needed:
        call("POST", f"/replacements/{row['recipient_id']}/accept", token=token)
    assert [row["to_order"] for row in every("/replacements")] == [[]] * MAX_LINES
    mail_all()
    assert every("/replacements") == []
    call("PUT", f"{seats[0]}/grade", {"grade": "F"})
    followed = every("/replacements")
    assert [row["outdated_copies"] for row in followed] == [[MAX_LINES + 2 + i] for i in range(MAX_LINES)]
    decline = f"/replacements/{followed[-1]['recipient_id']}/decline"
    assert refusal("POST", decline, {"offers_made": needed[-1]["offers_made"]}) == "offers_changed"
    call("POST", decline, {"offers_made": 3})
    assert every("/replacements") == followed[:-1]

    # Correcting that grade makes every follow-up again, even the declined one.
    call("POST", f"{seats[0]}/corrections", {"grade": "D", "reason": "Mistyped"})
    assert [row["offers_made"] for row in every("/replacements")] == [row["offers_made"] + 1 for row in followed]

    # Every address is corrected.
    call("POST", f"/students/{student}/holds", {"reason": "Fine"})
    moved = [{"recipient": {"name": longest(i, 200), "address": "İ" * 500}} for i in range(MAX_LINES)]
    resent = [call("POST", f"/envelopes/{i + 1}/resend", body) for i, body in enumerate(moved)]
    new_ids = [order["lines"][0]["recipient"]["id"] for order in resent]
    assert [row["resent_to"] for row in every("/replacements")] == new_ids
    assert refusal("POST", f"/replacements/{needed[0]['recipient_id']}/accept") == "address_corrected"


def order_for_one_envelope(name):
    """Returns a student whose lines all wait for one term, and the paths that enroll them in it."""
    student, token = add_account(longest(name, 200), "student")
    department, _ = add_account(longest("Art", 200), "department")
    term = add_term(longest(f"{name}'s term", 40))
    courses = [add_course(term, department, longest(i, 40), longest(i, 200)) for i in range(MAX_COURSES)]
    lines = [line(longest("Yale", 200), longest("", 500), term)] * MAX_LINES_IN_ORDER
    for _ in range(MAX_LINES // MAX_LINES_IN_ORDER):
        call("POST", "/orders", {"lines": lines}, token)
    return student, [f"/courses/{course}/students/{student}" for course in courses]


def largest_envelope():
    student, seats = order_for_one_envelope("Bo")
    for seat in seats:
        call("PUT", seat)
    for seat in seats:
        call("PUT", f"{seat}/grade", {"grade": "B"})

    # A correction voids it, and then a hold does.
    call("POST", f"{seats[-1]}/corrections", {"grade": "A", "reason": "Mistyped"})
    hold = call("POST", f"/students/{student}/holds", {"reason": longest("", 500)})
    call("DELETE", f"/students/{student}/holds/{hold['id']}")
    mail_all()
    made = every("/envelopes", f"student_id={student}")
    assert [envelope["status"] for envelope in made] == ["void", "void", "mailed"]
    assert [len(envelope["copies"]) for envelope in made] == [MAX_LINES] * 3
    resent = call("POST", f"/envelopes/{made[-1]['number']}/resend", {})
    assert [line["status"] for line in resent["lines"]] == ["released"] * MAX_LINES

    # Its copies are outdated and replaced. That replacement is lost, and the address was wrong.
    call("POST", f"{seats[0]}/corrections", {"grade": "F", "reason": "Mistyped"})
    mail_all()
    replacing = every("/envelopes", f"student_id={student}")[-1]
    call("POST", f"/envelopes/{replacing['number']}/resend", {})
    moved = {"recipient": {"name": "Yale", "address": "2 Elm St"}}
    [row] = every("/replacements", f"student_id={student}")
    assert row["offers_made"] == 2 * MAX_LINES and row["outdated_copies"] == made[-1]["copies"]
    mail_all()
    last = every("/envelopes", f"student_id={student}")[-1]
    new_id = call("POST", f"/envelopes/{last['number']}/resend", moved)["lines"][0]["recipient"]["id"]
    mail_all()
    call("POST", f"{seats[0]}/corrections", {"grade": "D", "reason": "Mistyped"})
    assert [row.get("resent_to") for row in every("/replacements", f"student_id={student}")] == [new_id, None]


def largest_resent_order():
    student, (first, *late) = order_for_one_envelope("Di")
    call("PUT", first)
    call("PUT", f"{first}/grade", {"grade": "B"})
    mail_all()
    for seat in late:
        call("PUT", seat)

    [lost] = every("/envelopes", f"student_id={student}")
    resent = call("POST", f"/envelopes/{lost['number']}/resend", {})
    assert [len(line["waiting_for"]) for line in resent["lines"]] == [len(late)] * MAX_LINES
    assert call("GET", f"/orders/{resent['id']}") == resent


def class_graded_at_once():
    before = every("/envelopes")
    department, grader = add_account("Mathematics", "department")
    term = add_term("Autumn")
    courses = [add_course(term, department, f"M{i}", "Algebra") for i in range(4)]
    students = [add_account(f"Student {i}", "student") for i in range(50)]
    seats = [f"/courses/{course}/students/{id}" for id, _ in students for course in courses]
    for seat in seats:
        call("PUT", seat)
    for _, token in students:
        call("POST", "/orders", {"lines": [line("Yale", "1 Main St", term)] * 2}, token)

    with ThreadPoolExecutor(16) as pool:
        list(pool.map(lambda i: call("PUT", f"{seats[i]}/grade", {"grade": "A"}, grader, PORTS[i % 2]), range(len(seats))))

    sent = every("/envelopes")
    assert sorted(envelope["student_id"] for envelope in sent[len(before) :]) == [id for id, _ in students]
    numbers = [number for envelope in sent for number in envelope["copies"]]
    assert numbers == list(range(1, len(before) + 2 * len(students) + 1))

    # One course's grades are all corrected, while the other server fixes its title again and again.
    def correct_and_fix(i):
        call("POST", f"{seats[i * len(courses)]}/corrections", {"grade": "B", "reason": "Mistyped"}, grader, PORTS[i % 2])
        call("PUT", f"/courses/{courses[0]}/title", {"title": f"Algebra {i}"}, port=PORTS[1 - i % 2])

    with ThreadPoolExecutor(16) as pool:
        list(pool.map(correct_and_fix, range(len(students))))

    statuses = [envelope["status"] for envelope in every("/envelopes")[len(before) :]]
    assert statuses == ["void"] * len(students) + ["to_mail"] * len(students)


servers = [
    subprocess.Popen([os.environ["PROGRAM"]], env={**os.environ, "PORT": str(port), "ADMIN_TOKEN": ADMIN})
    for port in PORTS
]
try:
    for port in PORTS:
        wait_for(port)
    if sys.argv[1:] == ["whole-year"]:
        largest_envelope()
        largest_resent_order()
    else:
        largest_student()
        class_graded_at_once()
    for route, (seconds, size) in slowest.items():
        print(f"{seconds:6.2f} s {size:10} bytes  {route}")
finally:
    for server in servers:
        server.terminate()
        server.wait()
