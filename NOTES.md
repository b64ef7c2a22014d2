# Notes

## Open questions
- The spec names neither program, and gives none of the office's codes. So the screens, the keys and
  the rules all come from an office file, and demo/ has made-up ones. Do the real programs fit it?
- When text won't fit, nothing at all is typed. Would clerks rather have the other fields filled in?
- A terminal can't say that a program has finished drawing. A screen counts as settled once the
  program has been silent for a while, with its cursor back at its prompt. Does the real tenancy
  program have such a prompt?
- A row is typed whole, and then read back. If the job program doubles or adds a character, and moves
  on by itself from a full row, the rest lands in the next field, against rule 7. That's reported,
  unless only the last character was doubled and the next field is stepped over. From a last field,
  it could submit a form that submits itself. Does the real program do that? Typing a character at a
  time would stop most of it, but would take about 60 ms for each.

## Rules that must always hold
1. Two tenants' details are never mixed. Every field comes from one settled screen, and goes into an
   empty form.
2. The switcher never presses the submit key.
3. If anything won't fit, I'm told before a single key is typed.
4. No part of a description is lost, repeated or reordered when it's divided among the lines.
5. A block, floor or apartment that the office has no rule for is never guessed.
6. I'm told that a request was copied only if the form shows exactly what was meant for it.
7. Text is only typed into the field that it's meant for.

## Other rules
- A copy only begins with the cursor at the start of the form's first listed field. It never clears a
  form, so after a copy that stopped partway, the clerk corrects or clears what was typed.
- A field that's stepped over isn't checked. To have one be empty, give it `"value": ""`.
- Labels are matched exactly, from the title on, and never inside a field. A label or a title that
  shows twice stops the copy.
- A value whose first or last word runs past its field's edge stops the copy. O'Neill and 12/3 are
  each one word, so to read just one part of a code like that, list the part beside it as a field too.
- Runs of spaces become one, and a word is only split if it's wider than a whole line.
- Filler characters at the end of a field count as padding. So if the filler is `.`, a final full stop
  isn't copied from a record, and a form that loses one isn't caught.
- The first code that has no rule is reported alone. Otherwise every field that won't fit is
  reported, with the first 120 columns of what's left over.
- Any output, even a clock's, restarts the wait for silence. A screen that never pauses for
  `settle_ms` can't be copied.
- Each program's terminal keeps its size when the window is resized. In a window with no spare row,
  the bar covers the last rows only while it has something to say.
- The mouse and the bell aren't passed on.
- When the window closes or carry is signaled, both programs get SIGHUP, and 2 seconds to exit.
- Nothing is saved or logged, so nothing stops a clerk from copying the same request twice.
