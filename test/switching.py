#!/usr/bin/env python3
"""Runs the demo's two programs on real pseudo-terminals, and switches between them."""
import pathlib
import sys

from clerk import at_window, demo_office, press, wait_for, window

with at_window(demo_office()):
    wait_for("Block: Alder House")
    press("n", "F8")
    wait_for("NEW JOB")
    press("abc")
    wait_for("Your ref: abc_______")
    press("F8")
    wait_for("Block: Cedar Court")

    press("q")
    wait_for("Tenancy has ended")
    press("F8")
    wait_for("Your ref: abc_______")
    press("C-x")
    wait_for("exit code 0")
    assert "ended" not in window()

# The exit code is followed by what carry wrote to standard error.
office = demo_office()
office["source"]["command"] = ["sh", "-c", "echo no database; exit 3"]
office["destination"]["command"] = ["sh", "-c", "echo no licence >&2; exit 4"]
with at_window(office):
    wait_for("exit code 2")
    wait_for("Tenancy ended with exit code 3. no database Jobs ended with exit code 4. no licence")

office["source"]["command"] = ["sh", "-c", "echo loading; kill -9 $$"]
office["destination"]["command"] = ["true"]
with at_window(office):
    wait_for("exit code 2")
    errors = pathlib.Path("errors").read_text()
    assert "Tenancy was killed by signal 9.\nloading\nJobs has ended.\n" in errors, errors

# Each program is told its own size from the office file, or it would draw its fields elsewhere.
office = demo_office()
for side, rows, columns in (("source", 10, 50), ("destination", 20, 70)):
    office[side].update(command=["sh", "-c", "stty size; read line"], rows=rows, columns=columns)
with at_window(office):
    wait_for("10 50")
    press("F8")
    wait_for("20 70")

# Nor does it get carry's own COLUMNS and LINES, which curses would take for its size.
SHOW_SETTINGS = "import os; print([os.getenv(name) for name in ('TERM', 'COLUMNS', 'LINES')]); input()"
office = demo_office()
office["source"]["command"] = [sys.executable, "-c", SHOW_SETTINGS]
with at_window(office, settings="COLUMNS=132 LINES=50"):
    wait_for("['xterm-256color', None, None]")
