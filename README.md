# carry

Runs two terminal programs in one window, and at a hotkey copies the record on one's screen into the
other's form. It converts codes by the office's rules, divides long text among short lines, types it
in and reads it back. The clerk submits the form.

## Running it
It needs Linux and a window of at least 80 by 24. The demo's two programs need Python 3.

    stet build
    tmp/main demo/office.json

- **F9** copies the visible record. The bar at the bottom says how that went.
- **F8** switches between the programs, which both keep running.
- **Esc** stops a copy, or dismisses the report of a failed one. Until then, no key reaches either
  program. At other times, every key but F8 and F9 goes to the visible program.

To leave, end both programs, or close the window. A program that has ended can be started again with
Enter. If carry can't start, it says why and exits with 2.

In the demo, press F9, and Enter to submit the job. Then F8, `n` and F9 copy the next request. The
third is too long for the form, and the fourth is in a block that has no code. `q` ends the tenancy
program, and Ctrl-X the job program.

## The office file
[demo/office.json](demo/office.json) is a complete one. Defaults are in brackets.

| Key | What it says |
|-|-|
| `source`, `destination` | Each program's `name` and `command`, and its terminal's `columns` [80] and `rows` [24]. Commands run in the current folder, with no shell |
| `record` | What to read from the source |
| `codes` | How to convert values |
| `form` | What to type into the destination |
| `switch_key` [f8], `copy_key` [f9] | The hotkeys, such as `f2` or `ctrl+t` |
| `settle_ms` [300] | How long a program has to be silent before its screen is trusted |
| `timeout_ms` [5000] | How long a copy waits for any one step |

**Screens.** `record` and `form` each have a `title`, which is text above their fields, a `filler`
[a space], which is drawn in the unused part of a field, and `fields`. A field has a `label`, a
`width` and `rows` [1]. It begins `right` columns [one space after the label] and `down` rows [0]
from its label's first character.

**`record`** also needs a `prompt`: the text that the cursor rests after once a record has been drawn.
That's how a program that has paused halfway through a record is told from one that has finished.
Write `""` only if there's no such place, and then set `settle_ms` above the program's longest pause.
Each field has a `name`, and can't be blank unless it's `optional`. Set `breaks_words` if its rows may
end in the middle of a word.

**A code** has a `name`, the `field` that it converts, and `rules`. The first rule whose `from` is the
whole value, in any case, gives its `to`. In `from`, `{n}` is a number from `min` to `max`. In `to`,
it's that number plus `add`, and `{nn}` or `{nnn}` pads it with zeros. `when` limits a rule to certain
values of other fields or earlier codes. This makes Cedar Court's floor 1 the contractor's 00:

    { "when": { "site": "CED" }, "from": "{n}", "min": 1, "max": 22, "add": -1, "to": "{nn}" }

**`form`** has a `submit_key`, and a `next_key`, which is `tab` [the default], `enter` or `down` and
has to be a different key. List the fields in the order that `next_key` visits them. A field's `value`
has the names of fields and codes in braces, as in `"{site}-{level}"`, and `upper` puts it in
capitals. A field with no `value` is stepped over. `replace` gives stand-ins for single characters.
Anything else outside ASCII is refused, unless you set `accepts_unicode`. The form has to show its
cursor. If it submits itself when its last field is full, give that field a `width` of one less.

## How far it's checked
**Proved:**
- Nothing that a copy sends is the submit key or the start of it, and it sends nothing to the source.
  It only presses the next-field key while the cursor is in a listed row that isn't the last.
- While a copy or a failure's report is showing, none of the clerk's keys is passed on.
- All that will be typed is worked out from one snapshot of the source, which had been quiet for
  `settle_ms`, before any key is pressed. It doesn't change afterward.
- Dividing text among lines drops nothing but spaces at the breaks, keeps its order, and makes no line
  too wide.
- A converted code is always what one of the office's rules gives.
- No key is pressed until the fields to be filled have been seen empty, and text is only typed with
  the cursor at the start of its own empty row.
- A copy is only verified when one settled screen shows every entry, and only reported as copied when
  the source still shows the same record.

**Only tested:** those proofs take the following as given.
- Measuring the silence, checking the prompt, and finding the labels, the fields and the cursor.
- Comparing a row with its text, which also decides whether it's empty.
- Matching a rule, reshaping text, measuring characters, keeping words whole, giving each line its
  row, and refusing text that needs more lines than its field has.
- Which bytes the submit key's name stands for, and passing keys and output to and from the terminals.

The tests include generated programs that pause while drawing, lag, and lose or double keys. The
scripts in test/ drive the built program through tmux, with real curses programs.

**Checked at run time:** the office file as it's read, and indexes and arithmetic. A bug there would
end carry and both programs.
