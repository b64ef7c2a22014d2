"""Plays a clerk at the built program. The clerk's terminal is a private tmux."""
import contextlib
import json
import os
import pathlib
import shlex
import shutil
import subprocess
import sys
import time

DEMO = pathlib.Path(__file__).resolve().parent.parent / "demo"

# Each window has a socket of its own, since the last window's server may still be exiting.
windows_opened = 0


def tmux(*arguments):
    command = ["tmux", "-u", "-f", "/dev/null", "-S", f"tmux{windows_opened}.socket", *arguments]
    return subprocess.run(command, check=True, capture_output=True, encoding="utf-8").stdout


def demo_office():
    """Returns the demo's office file, set to log the submitted jobs in jobs.log."""
    office = json.loads((DEMO / "office.json").read_text(encoding="utf-8"))
    office["source"]["command"] = [sys.executable, str(DEMO / "tenancy.py")]
    office["destination"]["command"] = [sys.executable, str(DEMO / "jobs.py"), "jobs.log"]
    return office


@contextlib.contextmanager
def at_window(office, columns=80, rows=25, settings=""):
    """Runs carry in a new window. `settings` are more variables for it, as in "LINES=50"."""
    global windows_opened
    windows_opened += 1
    if not shutil.which("tmux"):
        pathlib.Path(os.environ["SKIP_FILE"]).write_text("tmux isn't installed")
        sys.exit(0)

    pathlib.Path("office.json").write_text(json.dumps(office))
    program = shlex.quote(os.environ["PROGRAM"])

    # A development build may write a note to standard error, which would land in carry's window.
    line = (f"LC_ALL=C.UTF-8 {settings} timeout --foreground 120 {program} office.json 2>errors; "
            "echo exit code $?; cat errors; sleep 30")
    tmux("new-session", "-d", "-x", str(columns), "-y", str(rows), "sh", "-c", line)
    try:
        yield
    finally:
        tmux("kill-server")


def press(*keys):
    tmux("send-keys", *keys)


def paste(text):
    pathlib.Path("pasted").write_text(text, encoding="utf-8")
    tmux("load-buffer", "pasted")
    tmux("paste-buffer", "-p")


def window():
    return tmux("capture-pane", "-p")


def wait_for(text, seconds=30):
    """Waits for the window to show the text, however it's spaced or wrapped."""
    deadline = time.monotonic() + seconds
    while text not in " ".join(window().split()):
        assert time.monotonic() < deadline, f"expected {text!r} in:\n{window()}"
        time.sleep(0.02)
