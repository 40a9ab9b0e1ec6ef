"""What the scripts share: built servers on a real database, and requests to them."""
import json
import os
import subprocess
import time
import urllib.error
import urllib.request
from types import SimpleNamespace

ADMIN = "a token for the registrar in this script"
PORTS = [int(os.environ["PORT"]), int(os.environ["PORT"]) + 1]
MAX_COURSES, MAX_LINES_IN_ORDER, MAX_LINES = 300, 50, 300
slowest = {}


def call(method, path, body=None, token=ADMIN, port=PORTS[0], escaped=False):
    request = urllib.request.Request(
        f"http://127.0.0.1:{port}{path}",
        method=method,
        data=None if body is None else json.dumps(body, ensure_ascii=escaped).encode(),
        headers={"authorization": f"Bearer {token}", "content-type": "application/json"},
    )
    began = time.monotonic()
    with urllib.request.urlopen(request, timeout=60) as response:
        reply = response.read()
    route = method + " " + "/".join(":id" if part.isdigit() else part for part in path.split("?")[0].split("/"))
    slowest[route] = max(slowest.get(route, (0, 0)), (time.monotonic() - began, len(reply)))
    return json.loads(reply) if reply.startswith(b"{") else None


def refusal(*request):
    try:
        call(*request)
    except urllib.error.HTTPError as error:
        return json.load(error)["code"]
    raise AssertionError(f"{request[:2]} wasn't refused")


def every(path, query=""):
    page = call("GET", f"{path}?{query}")
    items = page["items"]
    while page.get("next"):
        page = call("GET", f"{path}?{query}&after={page['next']}")
        items += page["items"]
    return items


def mail_all():
    for envelope in every("/envelopes", "status=to_mail"):
        call("POST", f"/envelopes/{envelope['number']}/mail")


def wait_for(port):
    for _ in range(600):
        try:
            return call("GET", "/terms", port=port)
        except OSError:
            time.sleep(0.1)
    raise AssertionError("the server didn't start")


def run(*scenes, ports=PORTS[:1]):
    """Plays the scenes with a server on each port, and prints each route's slowest request."""
    servers = [
        subprocess.Popen([os.environ["PROGRAM"]], env={**os.environ, "PORT": str(port), "ADMIN_TOKEN": ADMIN})
        for port in ports
    ]
    try:
        for port in ports:
            wait_for(port)
        for scene in scenes:
            scene()
        for route, (seconds, size) in slowest.items():
            print(f"{seconds:6.2f} s {size:10} bytes  {route}")
    finally:
        for server in servers:
            server.terminate()
            server.wait()


def longest(start, size):
    return str(start).ljust(size, "\U0001d538")  # Each of these takes four bytes.


def add_account(name, role):
    id = call("POST", "/accounts", {"name": name, "role": role})["id"]
    return id, call("POST", f"/accounts/{id}/token")["token"]


def add_term(name):
    return call("POST", "/terms", {"name": name, "grades_due_on": "2999-01-01"})["id"]


def add_course(term, department, code, title):
    body = {"term_id": term, "department_id": department, "code": code, "title": title}
    return call("POST", "/courses", body)["id"]


def line(name, address, term):
    return {
        "recipient": {"name": name, "address": address},
        "document": "transcript",
        "send": {"when": "after_grades", "term_id": term},
        "deadline": "2998-01-01",
    }


def largest_student(name):
    """Adds a student and the most courses that they may take. Each of `seats` enrolls them in one."""
    id, token = add_account(longest(name, 200), "student")
    department, _ = add_account(longest("History", 200), "department")
    term = add_term(longest(f"{name}'s term", 40))
    courses = [add_course(term, department, longest(i, 40), longest(i, 200)) for i in range(MAX_COURSES)]
    seats = [f"/courses/{course}/students/{id}" for course in courses]
    return SimpleNamespace(id=id, token=token, department=department, term=term, courses=courses, seats=seats)


def enroll(seats):
    for seat in seats:
        call("PUT", seat)


def grade(seats, letter):
    for seat in seats:
        call("PUT", f"{seat}/grade", {"grade": letter})


def correct(seat, letter):
    return call("POST", f"{seat}/corrections", {"grade": letter, "reason": longest("", 500)})


def order_a_year(student, recipients=MAX_LINES):
    """Orders a year's lines, which wait for the student's term. The first order is escaped."""
    lines = [line(longest(i % recipients, 200), longest(i % recipients, 500), student.term) for i in range(MAX_LINES)]
    for at in range(0, MAX_LINES, MAX_LINES_IN_ORDER):
        call("POST", "/orders", {"lines": lines[at : at + MAX_LINES_IN_ORDER]}, student.token, escaped=at == 0)


def largest_student_with_mailed_copies():
    """Each of a year's recipients has been mailed a transcript, with a B in every course."""
    student = largest_student("Ann")
    enroll(student.seats)
    grade(student.seats, "B")
    order_a_year(student)
    mail_all()
    return student


def accept(row, token=ADMIN):
    return call("POST", f"/replacements/{row['recipient_id']}/accept", token=token)
