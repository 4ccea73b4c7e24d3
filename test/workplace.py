#!/usr/bin/env python3
"""Runs the built broker on real sockets and the real clock, with the largest plans and messages.

EMPLOYEE_COUNT sets the size of the workplace.
"""
import contextlib
import os
import secrets
import socket
import subprocess
import tempfile
import time

NAMES = [f"person{i}" for i in range(int(os.environ.get("EMPLOYEE_COUNT", "30")))]
TOKENS = {name: secrets.token_hex(16) for name in NAMES + ["sam"]}
PORT = int(os.environ["PORT"])
QUOTA = 1000
MAX_LINE = 32 << 10


class Client:
    def __init__(self, name):
        self.socket = socket.create_connection(("127.0.0.1", PORT), timeout=60)
        self.lines = self.socket.makefile(encoding="utf-8")
        self.ask(f"HELLO {TOKENS[name]}")

    def read_until(self, *starts):
        lines = []
        for line in self.lines:
            lines.append(line.rstrip("\n"))
            if line.startswith(starts):
                return lines
        raise EOFError(lines[-3:])

    def send(self, line):
        self.socket.sendall(f"{line}\n".encode())

    def ask(self, line, expected="OK"):
        self.send(line)
        reply = self.read_until("OK", "ERR")
        assert reply[-1].startswith(expected), reply[-1]
        return reply


def stamp(seconds):
    return time.strftime("%Y-%m-%dT%H:%M:%SZ", time.gmtime(seconds))


def number_in(line):
    return int(line.split()[1])


def send_largest_plans(people, head="30m", kind="task"):
    start = time.time() - 60
    entries = [f"{kind} {stamp(start + i * 3600)}..{stamp(start + (i + 1) * 3600)} {'t' * 200}" for i in range(100)]
    for person in people:
        person.ask(" | ".join([f"PLAN {head}"] + entries))


def check_warning_is_kept(sam, people):
    warning_begins = int(time.time()) + 8
    sam.ask(f"CHANGE * {stamp(warning_begins + 1800)} The lift stops.")
    for person in people:
        person.read_until("END 1")
        assert warning_begins - 5 <= time.time() <= warning_begins
    for person in people:
        person.ask("GOT 1")
    assert [line.split()[0] for line in sam.ask("STATUS 1")] == ["TOLD"] * len(people) + ["OK"]


def fill_quota(sam):
    tomorrow = stamp(time.time() + 86400)
    for number in range(2, QUOTA + 1):
        sam.ask(f"CHANGE * {tomorrow} {number:m>1000}")
    sam.ask(f"CHANGE * {tomorrow} One more.", "ERR too_many_changes")


def check_emergency(sam, people):
    began = time.time()
    sam.send(f"EMERGENCY {'e' * 1000}")
    for person in people:
        assert person.read_until("END")[0].startswith("EMERGENCY")
    elapsed = time.time() - began
    print(f"the emergency reached {len(people)} people in {elapsed:.3f} s")
    assert elapsed < 3
    sam.read_until("OK")


def check_largest_faulty_emergencies(sam, people):
    sam.socket.sendall(b"EMERGENCY ".ljust(MAX_LINE, b"\xe9") + b"\n")
    message = "\ufffd" * 331 + " [cut]"
    for person in people:
        assert person.read_until("END")[1] == f"WHAT {message}"
    reply = sam.read_until("OK")
    assert f"ALTERED {number_in(reply[-1])} {message}" in reply

    ending = f"{','.join(NAMES)} Leave now."
    strangers = [f"{n:04}" for n in range((MAX_LINE - len("EMERGENCY_TO " + ending)) // 5)]
    reply = sam.ask(f"EMERGENCY_TO {','.join(strangers)},{ending}")
    assert [line.split('"')[1] for line in reply if line.startswith("UNKNOWN")] == strangers
    for person in people:
        assert person.read_until("END")[1] == "WHAT Leave now."
    return number_in(reply[-1])


def check_largest_got(sam, number):
    line = f"GOT {number} UNCONFIRMED {','.join(NAMES)}"
    repeat = f",{NAMES[0]}"
    sam.ask(line + repeat * ((MAX_LINE - len(line)) // len(repeat)))
    news = Client("sam").ask("GOT 1")
    assert {number_in(report) for report in news[:-1]} == {number - 2, number - 1}  # the other emergencies


def check_largest_backlog(person):
    person.ask("DONE")
    assert sum(line.startswith("NOTICE") for line in person.read_until(f"END {QUOTA}")) == QUOTA - 1
    assert sum(line.startswith("REMINDER") for line in person.ask("SHOW")) == QUOTA
    person.send("x" * 40_000)
    assert person.read_until("BYE") == ["BYE That line is too long."]


def check_largest_backlog_singly(person):
    send_largest_plans([person], "30m singly", "break")
    began = time.time()
    for number in range(2, QUOTA + 1):
        assert person.read_until("END")[0].startswith(f"NOTICE {number} ")
        assert person.ask(f"GOT {number}") == ["OK"]
    print(f"{QUOTA - 1} notices came one at a time in {time.time() - began:.1f} s")


def check_most_exceptions(sam, person):
    """Each change is in what the others list as the same."""
    start = time.time() + 86400
    for number in range(1, QUOTA + 1):
        period = f"{stamp(start + number * 60)}..{stamp(start + (number + 1) * 60)}"
        sam.ask(f"CHANGE {NAMES[0]} {period} {number:m>1000}")
    person.ask("DONE")
    for number in range(1, QUOTA + 1):
        notice = person.read_until("END")
        assert [number_in(line) for line in notice if line.startswith("EXCEPT")] == list(range(1, min(number, 6)))
        assert notice[-3].startswith("MORE") == (number > 6)


def check_most_marks(sam):
    """Someone who signs in afterward gets them all, in order."""
    marks = "\u200e" * ((MAX_LINE - 100) // 6)
    lines = [f"EMERGENCY_TO {NAMES[0]}{marks},{marks}{NAMES[1]} Fire"]
    lines.append("EMERGENCY_TO " + "\u200e " * ((MAX_LINE - 100) // 4) + f"{NAMES[1]} Fire")
    lines += [f"EMERGENCY_TO {NAMES[1]} Fire"] * QUOTA
    numbers = [number_in(sam.ask(line)[-1]) for line in lines]
    person = Client(NAMES[1])
    for number in numbers:
        assert person.read_until("END")[1:] == ["WHAT Fire", f"END {number}"]


def check_most_stopped_emergencies(sam):
    """One person confirms just the last but one, and another all but the first and the last."""
    numbers = [number_in(sam.ask(f"EMERGENCY {'e' * 1000}")[-1]) for _ in range(QUOTA)]
    for name, confirmed in [(NAMES[2], numbers[-2:-1]), (NAMES[3], numbers[1:-1])]:
        person = Client(name)
        person.read_until(f"END {numbers[-1]}")
        for number in confirmed:
            person.ask(f"GOT {number}")
        began = time.time()
        reply = Client(name).ask(f"GOT {numbers[0]}", "ERR no_such_notice")
        print(f"after {len(confirmed)} confirmed, a new connection took {time.time() - began:.3f} s")
        assert [number_in(line) for line in reply if line.startswith("EMERGENCY")] == numbers[-1:]


def replace_up_to_quota(sam, person):
    """The person is sent every version, and confirms none. Returns the versions' numbers."""
    start = stamp(time.time())
    numbers = []
    for count in range(QUOTA):
        command = f"REPLACE {numbers[-1]}" if numbers else "CHANGE *"
        numbers.append(number_in(sam.ask(f"{command} {start} {count:m>1000}")[-1]))
        person.read_until(f"END {numbers[-1]}")
    sam.ask(f"REPLACE {numbers[-1]} {start} One more.", "ERR too_many_changes")
    return numbers


def check_largest_withdrawal(sam, person, numbers):
    reply = sam.ask(f"WITHDRAW {numbers[-1]} {'w' * 1000}")
    assert sum(line.startswith("SPARED") for line in reply) == len(NAMES) - 1
    latest = number_in(reply[-1])
    person.read_until(f"NOTICE {latest} ")
    assert [number_in(line) for line in person.read_until("END") if line.startswith("CANCELS")] == numbers
    assert person.ask("SHOW")[:QUOTA] == [f"WITHDRAWN {number} by notice {latest}" for number in numbers]


@contextlib.contextmanager
def broker(folder):
    settings = {
        "EMPLOYEES": ",".join(f"{name}:{TOKENS[name]}" for name in NAMES),
        "SUPERVISORS": f"sam:{TOKENS['sam']}",
        "DATA": folder,
    }
    command = [os.environ["PROGRAM"], "--listen", f"127.0.0.1:{PORT}"]
    server = subprocess.Popen(command, env=os.environ | settings, stdout=subprocess.PIPE)
    try:
        assert server.stdout.readline().startswith(b"listening")
        yield
        server.terminate()
        assert server.wait(10) == 0
    finally:
        server.kill()


def main():
    with tempfile.TemporaryDirectory() as folder, broker(folder):
        sam, people = Client("sam"), [Client(name) for name in NAMES]
        send_largest_plans(people)
        check_warning_is_kept(sam, people)
        fill_quota(sam)
        check_emergency(sam, people)
        number = check_largest_faulty_emergencies(sam, people)
        check_largest_got(sam, number)
        check_largest_backlog(people[0])
        check_largest_backlog_singly(people[1])

    with tempfile.TemporaryDirectory() as folder:
        with broker(folder):
            sam, person = Client("sam"), Client(NAMES[0])
            send_largest_plans([person])
            numbers = replace_up_to_quota(sam, person)
            check_emergency(sam, [person])
        with broker(folder):
            check_largest_withdrawal(Client("sam"), Client(NAMES[0]), numbers)

    with tempfile.TemporaryDirectory() as folder, broker(folder):
        sam, person = Client("sam"), Client(NAMES[0])
        send_largest_plans([person])
        check_most_exceptions(sam, person)
        check_most_marks(sam)

    with tempfile.TemporaryDirectory() as folder, broker(folder):
        check_most_stopped_emergencies(Client("sam"))


main()
