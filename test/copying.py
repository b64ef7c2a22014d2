#!/usr/bin/env python3
"""Copies each of the demo's requests between real programs, and checks what gets submitted."""
import pathlib

from clerk import at_window, demo_office, press, wait_for

COPIED = "Copied and checked."

with at_window(demo_office()):
    wait_for("Block: Alder House")

    # The form is empty, with its cursor at the start, but its Priority has been changed.
    press("F8", "Tab", "Tab", "BSpace", "1", *["Tab"] * 6, "F8", "F9")
    wait_for('Nothing was typed. Priority shows "1" instead of "3".')
    press("Escape")
    wait_for("Jobs | F8")
    press("C-u", "F8", "F9")
    wait_for(COPIED)
    wait_for("Jobs submitted: 0")

    # The last request is still in the form, so the next one can't be typed over it.
    press("F8", "F9")
    wait_for("Nothing was typed. Your ref isn't empty.")
    press("Escape")
    wait_for("Jobs | F8")
    press("Enter")
    wait_for("Jobs submitted: 1")

    # The hotkey comes while the screen has the new tenant and the old address.
    press("F8", "n", "F9")
    wait_for(COPIED)
    press("Enter")
    wait_for("Jobs submitted: 2")

    press("F8", "n", "F9")
    wait_for('Nothing was typed. Work has no room for "the bathroom has stopped too, and the window')
    press("Escape")
    wait_for("Tenancy | F8")
    press("n", "F9")
    wait_for('Nothing was typed. No rule gives the site for block "Dogwood Lodge".')
    press("Escape")
    wait_for("Tenancy | F8")
    press("F8")
    wait_for("Your ref: __________")

assert pathlib.Path("jobs.log").read_text().splitlines() == [
    "R-1041|ALD-03-012|3|MRS AMINA OKAFOR|020 7946 0112|Kitchen tap drips all night and|"
    "the cupboard below is soaked.|Tenant is at home after 2pm,|please knock loudly.",
    "R-1042|CED-00-004A|3|MR JOSE O'NEILL||Front door won't lock. Block:|the one by the car park.||",
]
