#!/usr/bin/env python3
"""Has the demo's tenancy program draw a request over one that has an emoji."""
import pathlib
import sys

from clerk import DEMO, at_window, demo_office, press, wait_for, window


def office_with(first, second):
    address = ("020 7946 0112", "Alder House", "3", "12")
    requests = [("R-1", "Ann Lee", *address, first), ("R-2", "Bob Ray", *address, second)]
    program = (DEMO / "tenancy.py").read_text("utf-8")
    program = program.replace("PROMPT =", f"REQUESTS = {requests!a}\nPROMPT =")
    pathlib.Path("tenancy.py").write_text(program, "utf-8")
    office = demo_office()
    office["source"]["command"] = [sys.executable, "tenancy.py"]
    return office


for first, second in [
    ("\u26a0\ufe0f Key is at flat 12", "Leak. Try flat no 7"),
    ("\u2764\ufe0f Key is at flat 12", "Leak. Try flat no 7"),
    ("1\ufe0f\u20e3 Key is at flat 12", "Leak. Try flat no 7"),
    ("Thanks 👍🏻 key is at flat 12", "Door stuck, key is at flat 37"),
    ("Thanks 👍🏽 key is at flat 12", "Door stuck, key is at flat 37"),
    ("Thanks 👍🏿 key is at flat 12", "Door stuck, key is at flat 37"),
    ("Send a 👩\u200d🔧 key is at flat 12", "Door stuck, key is at flat 37"),
]:
    with at_window(office_with(first, second)):
        wait_for("is at flat 12")
        press("F9")
        wait_for("Nothing was typed. Work can't take the character")
        wait_for("Press F9 to correct it.")
        press("Escape")
        wait_for("Tenancy | F8")

        press("n", "F9")
        wait_for("Copied and checked.")
        press("Enter")
        wait_for("Jobs submitted: 1")
        job = pathlib.Path("jobs.log").read_text().splitlines()[-1]
        assert job == f"R-2|ALD-03-012|3|BOB RAY|020 7946 0112|{second}|||", job

        press("F8")
        wait_for("Tenancy | F8")
        assert f"  Details:    {second}" in window().splitlines(), window()
