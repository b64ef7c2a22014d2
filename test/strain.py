#!/usr/bin/env python3
"""Tries a very large record and paste, a program that floods its terminal, and a window that's closed."""
import pathlib
import sys
import textwrap
import time

from clerk import at_window, demo_office, paste, press, wait_for

# A form that's only rows of text. It saves every byte that it's sent, and ends at Ctrl-X.
FORM = r"""
import os, tty
tty.setraw(0)
os.write(1, b"JOB\r\nWork: ")
with open("typed", "wb", buffering=0) as log:
    while (keys := os.read(0, 4096)) not in (b"", b"\x18"):
        log.write(keys)
        os.write(1, keys.replace(b"\t", b"\r\n      "))
"""

LONG_TEXT = " ".join(f"word{number}" for number in range(2000))


def large_office(text):
    rows = textwrap.wrap(text, 200)
    pathlib.Path("record").write_text("REPAIR\nText: " + "\n      ".join(rows) + "\nCommand:", "utf-8")
    size = {"columns": 250, "rows": 130}
    return {
        "source": {"name": "A", "command": ["sh", "-c", "cat record; read line"], **size},
        "destination": {"name": "B", "command": [sys.executable, "-c", FORM], **size},
        "record": {"title": "REPAIR", "prompt": "Command:",
                   "fields": [{"name": "text", "label": "Text:", "width": 200, "rows": len(rows)}]},
        "form": {"title": "JOB", "submit_key": "enter", "moves_on_when_full": False,
                 "fields": [{"label": "Work:", "width": 150, "rows": 125, "value": "{text}",
                             "editable": True}]},
    }


def copy_a_very_large_record():
    with at_window(large_office(LONG_TEXT), columns=250, rows=131):
        wait_for("Command:")
        press("F9")
        wait_for("Copied and checked.", seconds=100)
    assert pathlib.Path("typed").read_text().split("\t") == textwrap.wrap(LONG_TEXT, 150)


def correct_a_very_large_record():
    with at_window(large_office("£ " + LONG_TEXT), columns=250, rows=131):
        wait_for("Command:")
        press("F8")
        wait_for("JOB Work:")
        press("x", "F8", "F9")
        wait_for("Press F9 to correct it.")
        press("F9")

        # This is more than carry holds of a paste at once.
        paste(" more" * 300_000 + " the end")
        wait_for("more the end", seconds=60)
        press("C-r", "Home", "Delete")
        wait_for(f"In the form: {LONG_TEXT} It fits.")
        press("F9")
        wait_for("Nothing was typed. Work line 1 isn't empty.")

        # The next try has all of that text, and a fresh form.
        press("Escape")
        wait_for("B | F8")
        press("C-x")
        wait_for("B has ended.")
        press("Enter")
        wait_for("JOB Work: B | F8")
        press("F8", "F9")
        wait_for("Press F9 to correct it.")
        press("F9")
        wait_for("Correct Work (your earlier text):")
        press("F9")
        wait_for("Copied and checked, with your changes to Work.", seconds=100)
    assert pathlib.Path("typed").read_text().split("\t") == textwrap.wrap(LONG_TEXT, 150)


def work_beside_a_flood():
    office = demo_office()
    office["source"]["command"] = ["yes", "REPAIR REQUEST"]
    office["timeout_ms"] = 1000
    with at_window(office):
        wait_for("REPAIR REQUEST")
        press("F9")
        wait_for("Nothing was typed. The record keeps changing.")
        press("Escape")
        wait_for("Tenancy | F8")
        press("F8", "abc")
        wait_for("Your ref: abc")


def close_the_window():
    office = demo_office()
    for side in ("source", "destination"):
        line = f"trap 'touch {side}.hung_up; exit' HUP; echo ready; while sleep 0.1; do :; done"
        office[side]["command"] = ["sh", "-c", line]
    with at_window(office):
        wait_for("ready")
        press("F8")
        wait_for("ready Jobs | F8")

    deadline = time.monotonic() + 20
    while len(list(pathlib.Path().glob("*.hung_up"))) < 2:
        assert time.monotonic() < deadline, "both programs should have had SIGHUP"
        time.sleep(0.05)


copy_a_very_large_record()
correct_a_very_large_record()
work_beside_a_flood()
close_the_window()
