#!/usr/bin/env python3
"""Presses the stop key at a real curses program, whose submit key is Esc or Enter."""
import pathlib

from clerk import DEMO, at_window, demo_office, press, wait_for

for submit_key, code, stop_key, pressed, name in (
    ("Escape", "27", "ctrl+g", "C-g", "Ctrl-G"),
    ("Enter", "10", "f5", "F5", "F5"),
):
    pathlib.Path("jobs.py").write_text((DEMO / "jobs.py").read_text().replace(r'ord("\n")', code))
    office = demo_office()
    office["destination"]["command"][1] = "jobs.py"
    office["form"]["submit_key"] = submit_key.lower()
    office["stop_key"] = stop_key
    with at_window(office):
        wait_for("Block: Alder House")
        press("F9")
        wait_for("Copied and checked.")

        # It comes too late to stop the copy, so the form gets it.
        press(pressed, "F8", "F9")
        wait_for(f"Nothing was typed. Your ref isn't empty. Press {name} to go on.")
        press(pressed, pressed, "C-u")
        wait_for("Your ref: __________")
        wait_for("Jobs submitted: 0")

        press(submit_key)
        wait_for("Jobs submitted: 1")
