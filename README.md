# carry

carry is for clerks who retype each repair request from a tenancy program into a contractor's job program.
It runs both terminal programs in one window. At a hotkey, it reads the record that's showing in one of
them, the *source*, and types it into the form of the other, the *destination*. On the way it converts
codes by the office's rules and divides long text among short lines. It then reads the form back, and
leaves you to submit it.

## Copying a request
You need Linux and a window of at least 80 by 24. An [office file](#the-office-file) tells carry about the
two programs. The demo has one for two made-up programs, which need Python 3. Run it from this folder:

    stet build
    tmp/main demo/office.json

The window shows the tenancy program's first request:

    Request no: R-1041

    Tenant:     Mrs Amina Okafor               Phone: 020 7946 0112

    Block:      Alder House          Floor: 3    Apartment: 12

    Details:    Kitchen tap drips all night and the cupboard below is
                soaked. Tenant is at home after 2pm, please knock loudly.

Press F9. The window switches to the job program, and carry fills in its form:

    Your ref:   R-1041____
    Location:   ALD-03-012__
    Priority:   3

    Contact:    MRS AMINA OKAFOR________
    Tel:        020 7946 0112_

    Work:       Kitchen tap drips all night and_
                the cupboard below is soaked.___
                Tenant is at home after 2pm,____
                please knock loudly.____________

The bar at the bottom of the window then says:

    Copied and checked. Look it over, and press ENTER to submit it.

Press Enter to submit the job. Then press F8 to return to the tenancy program, `n` to show its next
request and F9 to copy that. The third request has to be shortened, as below, and the fourth is refused,
since its block has no code. `q` ends the tenancy program, and Ctrl-X ends the job program.

carry has three keys of its own:
- **F9** copies the visible record. The form has to be empty, with its cursor at the start of the first
  field that the office file lists. carry never clears a form, so if a copy stops partway, you correct or
  clear what was typed.
- **F8** switches between the programs, which both keep running.
- **Esc**, or the office's `stop_key`, stops a copy, or dismisses the report of a failed one. Until
  then, no key reaches either program. At other times, every key but F8 and F9 goes to the visible
  program.

To leave, end both programs, or close the window. A program that has ended can be started again with
Enter. If carry can't start, it says why and exits with 2. So it does if both programs end before any of
your keys has reached either: it prints how each one ended, and the text on its screen.

## Correcting text that won't fit
If a copy is refused only for the size or characters of fields that the office has made editable, the
report ends with "Press F9 to correct it." F9 then opens an editor on each of those fields in turn.
Below your text are the rows that would be typed, and the bar says whether they fit.

Try it on the demo's third request. Press F9, wait for the report, and press F9 again. Press Ctrl-W 15
times, and type a shorter ending:

    Correct Work:
    Black mould on the bedroom ceiling and behind the wardrobe, worse since the
    gutter broke in November. Fan off, window stuck.
    In the form:
    Black mould on the bedroom
    ceiling and behind the wardrobe,
    worse since the gutter broke in
    November. Fan off, window stuck.

     It fits. F9 accepts. F8 shows Tenancy. Esc stops.

| Key | What it does |
|-|-|
| A character, or a paste | Goes in at the cursor. A paste's line breaks and tabs become spaces |
| Left, Right, Backspace, Delete | Move or delete by one character, with its accents |
| Home, End | Go to the text's start or end |
| Ctrl-Left, Ctrl-Right | Go to the nearest start of a word. Only spaces divide words |
| Ctrl-W | Deletes back to where Ctrl-Left would go |
| Ctrl-R | Restores the record's own text |
| F8 | Shows the record, and then the editor again. Only F8 and Esc work at the record |
| F9 | Accepts the text, if it fits and isn't blank |
| Esc | Stops the copy |

Other keys, including Enter, do nothing, and the office's own hotkeys and stop key come before the
editor's. There's no time limit. Once you accept the last field, the copy goes on as usual if the source
still shows the same record, and otherwise nothing is typed. Your changes only go into the form.

**If the copy then fails, or you stop it,** carry keeps the text that you accepted for each field.
Dismiss the report, clear the form, show the same record and press F9. It's refused as before, and F9
opens the editor on your own wording, with the cursor at the end:

    Correct Work (your earlier text):
    Black mould on the bedroom ceiling and behind the wardrobe, worse since the
    gutter broke in November. Fan off, window stuck.

Read it, change it if you like, and press F9. Each field has to be accepted again, and what you accept
replaces what was kept. Changes that you didn't accept are dropped, and a field that you don't accept
keeps what it had. The heading only says "your earlier text" while the text is just what was kept.

Kept text only comes back for its own record, and only if none of that record's fields has changed. It
lasts until any copy succeeds or carry exits, even if a program is started again. It's never saved to
disk.

## The office file
[demo/office.json](demo/office.json) is a complete one. Defaults are in brackets.

| Key | What it says |
|-|-|
| `source`, `destination` | Each program's `name` and `command`, and its terminal's `columns` [80] and `rows` [24]. Commands run in the current folder, with no shell |
| `record` | What to read from the source |
| `codes` | How to convert values |
| `form` | What to type into the destination |
| `switch_key` [f8], `copy_key` [f9] | The hotkeys, such as `f2` or `ctrl+t`. Neither can be the form's `submit_key` |
| `stop_key` [escape] | `escape`, or any key that could be a hotkey. It can't be either hotkey, the form's `next_key` or `submit_key` with or without Alt, or any other key that the form could take for its `submit_key`. If Esc submits, that's every key that's sent beginning with Esc, as `f5` is, so choose one such as `ctrl+g` |
| `settle_ms` [300] | How long a program has to be silent before its screen is trusted |
| `timeout_ms` [5000] | How long a copy waits for any one step |

**Screens.** `record` and `form` each have a `title`, which is text above their fields, a `filler`
[a space], which is drawn in the unused part of a field, and `fields`. A field has a `label`, a
`width` and `rows` [1]. It begins `right` columns [one space after the label] and `down` rows [0]
from its label's first character.

**`record`** also needs a `prompt`: the text that the cursor rests after once a record has been drawn.
That's how a program that has paused halfway through a record is told from one that has finished.
It can't be only white space. Write `""` only if there's no such place.
Each field has a `name`, and can't be blank unless it's `optional`. Set `breaks_words` if its rows may
end in the middle of a word.

**A code** has a `name`, the `field` that it converts, and `rules`. The first rule whose `from` is the
whole value gives its `to`. In `from`, `{n}` is a number from `min` to `max`. In `to`, it's that
number plus `add`, and `{nn}` or `{nnn}` pads it with zeros. `when` limits a rule to certain values of
other fields or earlier codes. Both ignore case and extra spaces, but to `when`, 03 isn't 3. This
makes Cedar Court's floor 1 the contractor's 00:

    { "when": { "site": "CED" }, "from": "{n}", "min": 1, "max": 22, "add": -1, "to": "{nn}" }

**`form`** has a `submit_key`, and a `next_key`, which is `tab` [the default], `enter` or `down` and
has to be a different key. List the fields in the order that `next_key` visits them. A field's `value`
has the names of fields and codes in braces, as in `"{site}-{level}"`, and `upper` puts it in
capitals. `replace` gives stand-ins for single characters. Anything else outside ASCII is refused,
unless you set `accepts_unicode`. The form has to show its cursor.

Set `"editable": true` on a field to let the clerk correct its text when it's refused. The field needs a
`value` that uses no code.

A field with no `value` is stepped over. Give it `shows`: the text of its first row on a fresh form,
with any other rows empty. If it shows anything else before the first key, nothing is typed, and if it
does at the end, the copy fails. `shows` can't be beside a `value`, or wider than the field. Without
it the field isn't checked, which suits one that the form fills in itself, but an earlier tenant's
text can stay there. To require that a field is empty, give it `"shows": ""` or `"value": ""`.

The form also needs `moves_on_when_full`: whether its cursor leaves a full row by itself. If so, carry
waits for that, and presses no key. A field that differs from the rest can have its own. If the form
submits itself when its last field is full, give that field a `width` of one less, and
`"moves_on_when_full": false`.

## Screens that carry can't follow
carry tells each program that it's on an xterm, and follows what curses sends to one: moving the cursor,
erasing, inserting, deleting, scrolling and the alternate screen, in UTF-8, line drawing or the British
character set. If a program draws in one of the ways below, a copy is refused, or stopped, with "Tenancy
draws its screen in a way that carry can't follow.". The window may then be showing wrong text too.
- Erasing selectively (`ESC [ ? J` and `ESC [ ? K`), or erasing, filling or copying a rectangle.
- Inserting or deleting columns, scrolling sideways, left and right margins, and locked rows.
- Text in any other character set or encoding, from the G2 or G3 set, or in a guarded area (`ESC V`).
- Double-size rows, the alignment pattern and pictures, and switching between 80 and 132 columns once the
  program has enabled that.
- Moving left while reverse wrapping is on, and a tab in mode 41.
- Repeating (`ESC [ b`) anything but the plain character just before.
- Going back to the alternate screen without clearing it.
- VT52 or Tektronix mode, and output to a printer or a status line.
- A control that's garbled, or that carry doesn't know to be harmless.

A refusal lasts until that program is started again or clears its whole screen, as `ESC [ 2 J`, `ESC [ J`
from the top left and `ESC c` do. It comes back if the program then draws in a mode or a character set that
it left on, or returns from the alternate screen to a main one that was refused. The controls that carry
knows to change no text, such as colours, titles, the bell, the cursor's shape and queries, don't cause one.

## Limits
### Those that can send a wrong job
With these, the bar can say "Copied and checked" though the job is wrong.
- **The office file stands for the real programs.** It's all that carry knows of their screens, keys
  and codes, and the demo's are made up. If a screen doesn't match it as a copy begins, or any field's
  text won't fit, nothing at all is typed.
- **A record can look finished when it isn't,** if the source rests at its prompt halfway through
  drawing it, or `prompt` is `""`. Then set `settle_ms` above the program's longest pause. Otherwise
  two tenants can be mixed, and that's only reported if the rest is drawn before the copy ends.
- **Each code point takes its own columns,** as in the demo's programs, so ⚠️ takes one and 👍🏽 four. The
  widths are those of Unicode 17. If a program counts a character differently, as one that joins emoji
  does, or an older system does for ☰, the rest of that row is misplaced. Part of it can then stay in the
  next record, and be copied with no warning. An emoji may look plainer in the window, or be shown as its
  parts, but it's read whole.
- **carry's picture differs from an xterm's in a few ways that aren't refused.** Straight after a row's
  last column has been written, erasing the rest of the row leaves that column, and the next character
  starts a new row despite an erase or a scroll. Once the alternate screen has been used, restoring a
  cursor that wasn't just saved on the same screen can misplace it. A character with more than 13 accents
  can lose some, and shift its row. Concealed text is read as spaces, and a request to resize the terminal
  is ignored.
- **Each record field needs its full `width` and `rows`.** Whole words beyond those are left behind
  with no warning.
- **`breaks_words` joins every full row to the next.** On a program that wraps whole words, "flat 1" at
  the end of a full row and "2 doors" on the next become "flat 12 doors".
- **A screen can't show whether a `filler` that ends a row is text or padding.** With `breaks_words`, a
  lone one in the last column is text if the next row has text, so 12.5 across two rows is kept. If it
  was really one column of padding, it's copied too, and no space comes between those rows. Any other
  filler that ends a row is padding, even if spaces follow it. So a record that pads with `.` loses a
  full stop or "..." there, and a form that does can lose a row's final full stop without the read-back
  noticing.
- **A word that's wrapped at its hyphen gains a space,** so Smith-Jones can be copied as "Smith- Jones".
- **carry can't tell whether you've read kept text.** It ignores an F9 that it reads before it has drawn
  that text, but takes the next one. So don't hold F9 down.
- **The same request can be copied twice.** Nothing is saved or logged, so carry doesn't notice.

With these, a form can be submitted before it's right.
- **A row is typed whole,** and then read back. So a form that doubles a key can misplace text. That's
  reported, unless all that's wrong is in a stepped-over field with no `shows`. In the last field, an
  extra character could submit a form that submits itself when that's full.
- **A stop key that's pressed too late goes to the form.** It's never the `submit_key` or the
  `next_key`, but carry knows of no other way to submit. So choose a key that the form ignores.
- **A second Esc dismisses a stopped copy's warning,** however soon it comes. Enter would then submit
  the half-filled form.

### Those that can stop a good copy
- **With a clock in each program, a long `settle_ms` can fail every copy.** A copy only succeeds at a
  moment when both programs have been silent for that long, and clocks that tick in turn may leave none.
- **A whole row has to be echoed within `timeout_ms`,** even if the form is still making progress.
- **Fields that touch can stop a copy.** On a form that doesn't move on by itself, the cursor after a
  full field looks as if it has moved into one that begins in the very next column. If there's more to
  type, the copy stops there.
- **A control that carry doesn't know can be refused though it changes no text,** as the `ESC [ 0 % m`
  that Vim sends is.

### Those that are only awkward
- **An invisible character is refused with what look like empty quotation marks.** For U+200B, the bar
  says `Work can't take the character "".`. In the editor, delete the words around it and type them again.
- **The editor needs three rows more than the field's text fills,** besides the bar, to show all of it
  at once. In a shorter window it shows the rows near the cursor, and says which those are.
- **A second Enter, after starting a program again, goes to that program.**

## What's proved, and what's only tested
`stet prove --thorough` checks the proofs, which hold for every input. `stet test --thorough --scripts`
runs the tests, which only try some.

**The proofs are about carry's own picture of each screen.** Building that from a program's output is
only tested, and it can be wrong, as when a program counts columns differently. A screen can also look
finished while it shows parts of two records. The [limits](#limits) have both, and either can mix two
tenants though every proof holds.

The numbers below are those of the rules in [NOTES.md](NOTES.md). A screen is *settled* after `settle_ms`
with no output and no key.

### 1. Tenants aren't mixed
It's proved that everything to be typed is worked out before the first key, and doesn't change. It comes
from your corrections and from one settled screen, whose cursor is at the prompt. Only padding is left out
of a field's rows. Typing waits for a settled form whose fields to be filled are empty, and whose `shows`
are right.

It's also proved that your corrections are only used if the source has settled again on the record that
was refused, and that the editor is only given text that was kept for that record. Two records count as
the same if all of their listed fields are.

Refusing a value that runs past its field's edge is only tested, and so is removing all of the padding.

### 2. carry never submits
It's proved that a copy never types the submit key or the start of it, and types nothing into the source.
It only presses the next-field key in a listed row. It never does so in the last one, or in a full one that
the office says moves on by itself.

It's also proved that none of your keys is passed on during a copy or a failure's report, and that at other
times a key sends only itself. The stop key stops a copy or dismisses a report, and nothing is sent when it
does. No other key does either, except that the copy key takes up an offer to correct.

What a terminal sends for each key is only tested, as is what it answers when its program asks it
something. So is refusing an office file whose stop key could be taken for its `submit_key` or `next_key`,
which is what keeps a late stop key from submitting.

### 3. What won't fit is reported first
It's proved that if any field's text won't fit its rows, the copy is refused at once and no key is pressed.
Text that fits on one row is never refused for its size. No key is passed on and nothing is typed at the
offer, in the editor or while you look at the record from there. The copy only goes on when the copy key
accepts the last field, and it fails if a program has ended while the editor is open.

It's only tested that characters are measured rightly, that all longer text that fits is accepted, that the
report names every refused field, and that the editor closes when it should.

### 4. No text is lost
It's proved that a field's text is its `value`, filled in from the record and its codes, or else your
correction. Once that's reshaped, the field's rows hold exactly that text, in order, less only spaces at the
breaks. Unless `accepts_unicode` is set, it's all printable ASCII.

Reshaping, which deals with `replace`, `upper` and accents, is only tested. So is keeping words whole.

### 5. No code is guessed
It's proved that nothing is typed unless every code is the `to` of one of its rules. That rule's `from` is
the whole value, its `when` holds, and the number is from `min` to `max`.

It's only tested that a rule which matches is never passed over, and that a field with a code can't be
editable.

### 6. "Copied" is true
It's proved that a copy only succeeds when one settled screen shows every filled row's text and every
`shows`, with only spaces before and padding after. The source has to have settled on the same record
again, and none of your keys can make a copy succeed.

It's only tested that a right form is accepted.

### 7. Text goes in its own field
It's proved that text is only sent while its own row is empty, with the cursor at the start.

What the program does with it is only tested. A row is sent whole, as the limits say.

### 8. Corrections are typed as shown
It's proved that text is only accepted if it fits and isn't empty. Accepting it changes that field alone,
which then gets the rows of that text's preview. The other fields come from the record.

It's only tested that the editor shows that preview, that each key changes the text as it should, and that
the editor is offered just when every refused field is editable, and on just those fields.

### 9. Accepted text is kept, and has to be accepted again
It's proved that accepting a field keeps its text for that record. Fields that you haven't accepted in this
try, and all other records, keep what they had. No other key changes what's kept, and nor does a program's
output, its end or a failed copy. A success drops all of it.

It's also proved that a copy only uses corrections that you accepted in that try, and that a field with kept
text can't be accepted until the editor has been drawn at that field.

It's only tested that a field opens with its kept text, that the drawing shows it, and that the cursor, the
heading and Ctrl-R are as described above. Nothing checks that you had time to read the text.

### 10. A number keeps its sign
This is only tested. A sign is a +, - or − directly before a digit. The tests show that one inside its field
is read, and that one across the field's edge is refused.

### 11. Erased text isn't copied
It's proved that while either screen is marked as one that carry can't follow, a copy reads no record, types
nothing and doesn't succeed.

Marking the right screens is only tested, and so is following the rest. The tests' answers were worked out by
hand, and not taken from a real xterm.

### 12. A failed start is reported
This is only tested.

### What several rules rely on
- It's proved that a field is measured from a place where its label is shown, from the title on. Choosing
  the right place is only tested. That means refusing a label that shows twice, and ignoring one that's
  inside a field or a longer word.
- It's proved that a silence is counted from that program's own last output or key, and that a pause of
  carry's own isn't taken for one. Turning `settle_ms` into a time is only tested.
- Passing keys and output to and from the programs is only tested. So are noticing that one has ended,
  making runs of spaces one, reading the braces in `from`, `to` and `value`, and all that the bar says.
- The office file is checked as it's read. Indexes and arithmetic are checked as carry runs, and so is the
  rule that a code never replaces another value. The proofs are about calls that don't panic, and a panic
  would end carry and both programs.
- Nothing checks a stepped-over field with no `shows`, the parts of the form outside the office file's
  widths and rows, or a change that a program makes once the copy is over.

Few of the proofs would object to a carry that refused every copy. Tests show that good ones go
through. They include generated programs that pause while drawing or before they leave a row, lag, and
lose or double keys, a form that changes after the last key, and a machine or a window that holds carry
up. Those in src/demo/ play a clerk against models of the demo's programs, and the scripts in test/ drive the
built program through tmux, with real curses programs.
