#!/usr/bin/env python3
"""Corrects the demo's third request at a real terminal, and checks what gets submitted."""
import pathlib
import time

from clerk import at_window, demo_office, paste, press, tmux, wait_for, window


def text_before_cursor():
    column, row = map(int, tmux("display-message", "-p", "#{cursor_x} #{cursor_y}").split())
    return window().splitlines()[row][:column]


with at_window(demo_office(), rows=24):
    wait_for("Block: Alder House")
    press("n", "n", "F9")
    wait_for('is painted shut.". Press Esc to go on. Press F9 to correct it.')
    press("F9", "F9", "Enter", *["C-w"] * 15)
    paste("Fan off,\nwindow stuck.")
    wait_for("It fits.")

    press("Home", "C-Right", "C-w", "Delete", "M", "End", "C-Left", "Left", "BSpace", "w", "End", "F8")
    wait_for("Tenant: Ms Ruth Adler")
    press("n", "F8")
    wait_for("Correct Work: Mould on")

    # This is longer than timeout_ms, and the source's clock ticks all the while.
    tmux("resize-window", "-x", "40", "-y", "10")
    time.sleep(6)
    assert text_before_cursor().endswith("stuck."), window()
    tmux("resize-window", "-x", "80", "-y", "24")

    press("F9")
    wait_for("Copied and checked, with your changes to Work.")
    wait_for("Jobs submitted: 0")
    press("Enter")
    wait_for("Jobs submitted: 1")

assert pathlib.Path("jobs.log").read_text().splitlines() == [
    "R-1043|BIR-00-002|3|MS RUTH ADLER|020 7946 0987|Mould on the bedroom ceiling and|"
    "behind the wardrobe, worse since|the gutter broke in November.|Fan off, window stuck.",
]
