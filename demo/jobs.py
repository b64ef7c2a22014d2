"""A made-up contractor's job program. It appends each submitted job to the file that it's given."""
import curses
import sys

# Label, row and width. The cursor leaves a field by itself once that's full.
FIELDS = [
    ("Your ref:", 2, 10), ("Location:", 3, 12), ("Priority:", 4, 1), ("Contact:", 6, 24),
    ("Tel:", 7, 14), ("Work:", 9, 32), ("", 10, 32), ("", 11, 32), ("", 12, 32),
]
EMPTY = ["3" if label == "Priority:" else "" for label, _, _ in FIELDS]
COLUMN = 14
CTRL_U, CTRL_X = 21, 24


def main(screen):
    values, current, submitted = list(EMPTY), 0, 0
    screen.addstr(0, 0, "  FIXWELL LTD - NEW JOB".ljust(80), curses.A_REVERSE)
    screen.addstr(14, 2, "Tab next field, Enter submit, Ctrl-U clear, Ctrl-X quit")
    while True:
        screen.addstr(16, 2, f"Jobs submitted: {submitted}")
        for (label, row, width), value in zip(FIELDS, values):
            screen.addstr(row, 2, label)
            screen.addstr(row, COLUMN, value.ljust(width, "_"))
        _, row, width = FIELDS[current]
        screen.move(row, COLUMN + len(values[current]))

        key = screen.getch()
        if key == CTRL_X:
            return
        if key == ord("\n"):
            submitted += 1
            if len(sys.argv) > 1:
                with open(sys.argv[1], "a") as log:
                    print("|".join(values), file=log)
        if key in (ord("\n"), CTRL_U):
            values, current = list(EMPTY), 0
        elif key == ord("\t"):
            current = (current + 1) % len(FIELDS)
        elif key in (curses.KEY_BACKSPACE, 127):
            values[current] = values[current][:-1]
        elif 32 <= key < 127 and len(values[current]) < width:
            values[current] += chr(key)
            if len(values[current]) == width and current + 1 < len(FIELDS):
                current += 1


curses.wrapper(main)
