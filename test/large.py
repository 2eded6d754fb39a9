#!/usr/bin/env python3
"""Runs the built program, $PROGRAM, on a long career's account, on the longest request and on pipes."""
import contextlib
import datetime
import fcntl
import json
import os
import pty
import re
import select
import struct
import subprocess
import termios
import time


def write_account(years):
    """Each year has a holiday in each month, and a vacation day in every other week."""
    monday = datetime.date(2027, 1, 4)
    vacations = [str(monday + datetime.timedelta(weeks=2 * n)) for n in range(26 * years)]
    holidays = [f"{2027 + n // 12}-{n % 12 + 1:02}-20" for n in range(12 * years)]
    weekdays = ["monday", "tuesday", "wednesday", "thursday", "friday"]
    with open("account.json", "w") as file:
        json.dump({
            "name": "Maya",
            "schedule": {day: {"morning": 4, "afternoon": 4} for day in weekdays},
            "policy": {"monthly_hours": 24, "cap": 200, "carryover_expires": "03-31"},
            "balance": {"as_of": "2027-01-01", "this_year": 24},
            "approved": [{"first": day, "last": day} for day in vacations],
            "holidays": {day: "Holiday" for day in holidays},
        }, file)


def press(keyboard, keys, expected):
    start = time.monotonic()
    os.write(keyboard, keys)
    output = b""
    while expected not in re.sub(rb"\x1b\[[0-9;?]*[a-zA-Z]", b"", output):
        assert select.select([keyboard], [], [], 60)[0], (expected, output)
        output += os.read(keyboard, 65536)
    print(f"{time.monotonic() - start:.2f} s for {keys}")
    return output


@contextlib.contextmanager
def open_form(output=None, today="2027-01-06"):
    keyboard, terminal = pty.openpty()
    fcntl.ioctl(terminal, termios.TIOCSWINSZ, struct.pack("4H", 24, 80, 0, 0))
    command = [os.environ["PROGRAM"], "account.json", "--today", today]
    program = subprocess.Popen(command, stdin=terminal, stdout=output or terminal)
    os.close(terminal)
    try:
        yield keyboard, program
    finally:
        program.kill()


def read_account():
    with open("account.json") as file:
        return json.load(file)


def request(years, first, far, back):
    """Asks for a break from `first` to `far`, which is too long, and then for just the day `far`."""
    write_account(years)
    with open_form() as (keyboard, program):
        # Ctrl-L has the whole screen sent again, and not just what has changed.
        press(keyboard, b"", b"Time off for Maya")
        press(keyboard, b"%s\r%s\r\x0c" % (first, far), b"in any of the next 260 weeks")
        press(keyboard, b"%s\r\t%s\r\x0c" % (first, far), b"Press Enter for the request")
        printed = press(keyboard, b"\r\r", b"saved in your file")
        assert b"Back at work:  %s\r\n" % back in printed, printed
        assert program.wait(60) == 0
        assert [entry["first"] for entry in read_account()["waiting"]] == [far.decode()]


def postpone(moved):
    """Postpones the one day that's waiting, which is the last in her list."""
    expected = read_account()
    expected["waiting"][0].update(first=moved, last=moved)
    with open_form() as (keyboard, program):
        press(keyboard, b"", b"Time off for Maya")
        press(keyboard, b"v\x1b[Fp\x0c", b"Postpone this waiting request")
        assert b"Replaces:" in press(keyboard, b"y", b"saved in your file")
        assert program.wait(60) == 0
        assert read_account() == expected


def set_waiting(first, last):
    account = read_account()
    with open("account.json", "w") as file:
        json.dump({**account, "waiting": [{"first": first, "last": last}]}, file)


def postpone_to_the_end_of_the_calendar():
    write_account(years=1)
    set_waiting("9999-12-24", "9999-12-24")
    postpone("9999-12-31")

    set_waiting("2030-06-04", "9999-12-24")
    with open_form() as (keyboard, _):
        press(keyboard, b"", b"Time off for Maya")
        press(keyboard, b"v\x1b[Fp\x0c", b"It can't be postponed")


def remove_the_whole_calendar():
    """The request has every day that there is. Her balance has paid for half, and the rest are past."""
    write_account(years=1)
    set_waiting("0000-01-01", "9999-12-31")
    account = {**read_account(), "balance": {"as_of": "5000-01-01", "this_year": 24}}
    with open("account.json", "w") as file:
        json.dump(account, file)
    with open_form(today="9999-12-31") as (keyboard, program):
        press(keyboard, b"", b"Time off for Maya")
        press(keyboard, b"vp\x0c", b"because 10435432 h are before your balance's date")
        press(keyboard, b"x\x0c", b"Another 10435496 h have passed")
        press(keyboard, b"yq", b"")
        assert program.wait(60) == 0
        assert read_account() == {**account, "waiting": []}


def approve_and_cancel():
    """Approves the request that's waiting, and then cancels the first vacation that's to come."""
    expected = read_account()
    expected["approved"].append(expected["waiting"].pop())
    del expected["approved"][1]
    with open_form() as (keyboard, program):
        press(keyboard, b"", b"Time off for Maya")
        press(keyboard, b"v\x1b[Fa\x0c", b"Was this waiting request approved?")
        press(keyboard, b"y\x1b[H\x1b[Bx\x0c", b"Cancel this approved vacation?")
        press(keyboard, b"yq", b"")
        assert program.wait(60) == 0
        assert read_account() == expected


def print_to_a_pipe():
    write_account(years=1)
    with open_form(output=subprocess.PIPE) as (_, program):
        assert program.wait(60) == 1 and program.stdout.read() == b""


def submit_from_a_pipe():
    write_account(years=1)
    os.rename("account.json", "plain.json")
    os.mkfifo("account.json")
    with open_form() as (keyboard, program):
        subprocess.run(["cp", "plain.json", "account.json"], check=True, timeout=60)
        press(keyboard, b"", b"Time off for Maya")
        press(keyboard, b"20300604\r20300604\r\r\r\x0c", b"it isn't a plain file")
        press(keyboard, b"q", b"")
        assert program.wait(60) == 0
    os.remove("account.json")


request(years=50, first=b"2070-06-03", far=b"2080-06-04", back=b"Wed 5 Jun 2080, in the morning")
postpone("2080-06-11")
approve_and_cancel()
request(years=1, first=b"2030-06-04", far=b"9999-12-31", back=b"Not before the calendar ends")
approve_and_cancel()
postpone_to_the_end_of_the_calendar()
remove_the_whole_calendar()
print_to_a_pipe()
submit_from_a_pipe()
