# Notes

## Rules that must always hold
These are in the clerk's words.

1. Two tenants' details are never mixed. Every field comes from one settled screen and goes into an
   empty form, and my corrections are only typed with the record that I made them for.
2. carry never presses the submit key, and a key that it tells me to press to stop or to go on never
   submits a job.
3. If anything won't fit, I'm told before a single key is typed. From that refusal until I've accepted
   the last field, nothing is typed, and none of my keys reaches either program.
4. No part of a description is lost, beyond my own changes and the limits that README.md gives. Nor is
   any repeated or reordered when it's divided among the lines.
5. A block, floor or apartment that the office has no rule for is never guessed.
6. I'm told that a request was copied only if the form shows exactly what was meant for it, and
   every field with `shows` showed that text before the first key, and shows it at the end.
7. Text is only typed into the field that it's meant for.
8. A corrected field gets exactly the rows that the editor showed when I accepted it. Every other field
   gets what the record and the office's rules give.
9. When I try a copy again, the text that I accepted is still there, until a copy succeeds or carry
   exits. It's never typed until I've seen it in the editor and accepted it again.
10. A number is never copied without its sign.
11. Nothing that the tenancy program has erased or written over gets into a job, within the limits that
    README.md gives.
12. If neither program starts, I'm told why.

## Other rules
### Reading a screen
- Labels are matched exactly, from the title on, and never inside a field. A label or a title that
  shows twice stops the copy.
- A value whose first or last word runs past its field's edge stops the copy. O'Neill and 12/3 are
  each one word, so to read just one part of a code like that, list the part beside it as a field too.
- A +, - or − directly before a digit is part of that word, unless it's in a listed label or another
  listed field, it touches the text of two listed fields, or the digit begins a listed label. So "3-12"
  can be read as 3 and 12, but "3 -12" stops the copy, even if the space is the first field's padding.
- A filler in a row's last column is lone unless another comes right before it, so "of ." and "5 mm"
  are read as "of .5 mm".
- U+2063, an invisible separator, is left out of what's read from a screen.
- Any output, even a clock's, restarts the wait for silence. A screen that never pauses for
  `settle_ms` can't be copied.

### Filling in the form
- Runs of spaces become one, and a word is only split if it's wider than a whole line.
- A field in capitals uses a letter's own stand-in, or else its capital's.
- `shows` isn't reshaped by `upper` or `replace`, and spaces at its ends are ignored. What the field
  shows between the first key and the read-back doesn't matter.
- If `moves_on_when_full` is wrong, the copy stops at the first full row that has more text after it,
  unless it's `false` and the form takes longer than `settle_ms` to move.

### Reports
- A screen that can't be followed is reported before any other problem, the source's first, at any stage
  of a copy. Its program has until the screen settles to clear it.
- The first code that has no rule is reported alone. Otherwise every field that won't fit is
  reported, with the first 120 columns of what's left over.
- The offer to correct works whichever program is showing. If a program ends at that report, the report
  stays, and taking the offer fails the copy.
- After the last correction, a source that can't be read or doesn't settle counts as a changed record.

### The editor
- Only U+0020 with no accent on it divides words.
- In a paste, CR LF is one line break, and so are CR, LF, a vertical tab, a form feed, U+0085, U+2028
  and U+2029.
- Ctrl-H is taken for Backspace, since some terminals send that.
- A correction is blank if it would be typed as nothing but spaces and characters that take no room.
- While its text is refused, the editor shows the rows that the field has room for, dimmed. Any row
  that's wider than the window ends in "…".

### Keys, the window and the programs
- The stop key can't be the form's `submit_key` or `next_key` under another name, as Ctrl-J is Enter.
  Where the submit key is concerned, Alt with a letter or Enter counts as Esc too, and Esc twice as
  Alt-Esc.
- The mouse, the bell and keys that carry doesn't know, such as the keypad's middle key, aren't
  passed on.
- Each program's terminal has the size that the office file gives it, whatever the window's.
- In a window with no spare row, the bar covers the last rows only while it has something to say. That
  includes how to return to the editor, while the clerk consults the source.
- Programs that end before any key has reached them count as not starting, even with exit code 0. A
  paste counts as a key. The hotkeys, what a copy types and the Enter that starts a program again don't.
- When the window closes or carry is signaled, both programs get SIGHUP, and 2 seconds to exit.
