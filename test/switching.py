#!/usr/bin/env python3
"""Runs the demo's two programs on real pseudo-terminals, and switches between them."""
from clerk import at_window, demo_office, press, wait_for

with at_window(demo_office()):
    wait_for("Block: Alder House")
    press("n", "F8")
    wait_for("NEW JOB")
    press("abc")
    wait_for("Your ref: abc_______")
    press("F8")
    wait_for("Block: Cedar Court")

    press("q")
    wait_for("Tenancy has ended")
    press("F8")
    wait_for("Your ref: abc_______")
    press("C-x")
    wait_for("exit code 0")
