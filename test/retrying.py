#!/usr/bin/env python3
"""Tries the demo's third request again at a real terminal, after a stray letter in the form."""
import pathlib

from clerk import at_window, demo_office, paste, press, wait_for

with at_window(demo_office()):
    wait_for("Block: Alder House")
    press("F8", "x", "F8", "n", "n", "F9")
    wait_for("Press F9 to correct it.")
    press("F9", *["C-w"] * 15)
    paste("Fan off")
    wait_for("It fits.")
    press("F9")
    wait_for("Nothing was typed. Your ref isn't empty.")

    # The clerk ends the job program and starts it again, which clears its form.
    press("Escape")
    wait_for("Jobs | F8")
    press("C-x")
    wait_for("Jobs has ended.")
    press("Enter")
    wait_for("Your ref: __________")

    press("F8", "F9")
    wait_for("Press F9 to correct it.")
    press("F9")
    wait_for("Correct Work (your earlier text): Black mould")
    press(".")
    wait_for("Correct Work: Black mould")
    press("F9")
    wait_for("Copied and checked, with your changes to Work.")
    press("Enter")
    wait_for("Jobs submitted: 1")

    press("F8", "F9")
    wait_for("Press F9 to correct it.")
    press("F9")
    wait_for("Correct Work: Black mould")
    wait_for("is painted shut. In the form:")

assert pathlib.Path("jobs.log").read_text().splitlines() == [
    "R-1043|BIR-00-002|3|MS RUTH ADLER|020 7946 0987|Black mould on the bedroom|"
    "ceiling and behind the wardrobe,|worse since the gutter broke in|November. Fan off.",
]
