# Reviews
Bugs 1, 2, 3 and 5 have since been fixed, and README.md gives bug 4 as a limit.

## 2027-01-08, at e63612b
I drove the built program through tmux, with the demo's programs and altered copies of them. I tried
kept text across failures, stops and other records; 18 choices of stop key; the editor in windows down
to 1 by 1; every control key; text that looks like labels; rows that are just full and one over; the
edges of the code rules; 200 records drawn over one another; and Latin-1, emoji and names in a dozen
scripts. I found two bugs, neither of them in kept text.

### Bug 1: an emoji in one request puts part of it into the next tenant's job
**Input.** Use the demo's office file and programs, with these as `REQUESTS` in demo/tenancy.py. The
first description begins with ⚠️, as a phone writes it. Press `n`, F9 and, after the copy, Enter.

    ("R-1", "Ann Lee", "020 7946 0112", "Alder House", "3", "12", "\u26a0\ufe0f Key is at flat 12"),
    ("R-2", "Bob Ray", "020 7946 0112", "Alder House", "3", "12", "Leak. Try flat no 7"),

**Right answer.** Work is "Leak. Try flat no 7", or the copy is refused. That's Bob's description, and
what the tenancy program shows when it's run in tmux without carry. SPEC.md and rule 1 say that two
tenants' details are never mixed.

**What it did.** It said "Copied and checked.", and the job was submitted with Work as
"Leak. Try flat no **72**". The 2 is from Ann's request. Bob's is plain ASCII, and Ann's only had to be
on the screen before it. carry's window shows the same wrong text as the record, so comparing the two
doesn't help the clerk.

❤️ (U+2764 U+FE0F) does the same, and ⚠ without U+FE0F doesn't. So does a skin tone: after "Thanks 👍🏽
key is at flat 12", "Door stuck, key is at flat 37" was copied as "Door stuck,ey is at flat 1237".
README.md's limit on skin tones only said that the emoji's own row is read two columns to the left.

### Bug 2: a sign just outside a field's edge is dropped, so floor -1 becomes floor 1
This one needs an office file that's a column out, as it could be if numbers are aligned to the right.

**Input.** In the demo's office file, give `Floor:` `"right": 8, "width": 3`. Copy a request for Alder
House, floor `-1`, apartment 12, so that the minus sign is in the column before the field.

**Right answer.** Nothing is typed. NOTES.md says that a value whose first or last word runs past its
field's edge stops the copy, and the office has no rule for floor -1 (rule 5).

**What it did.** It typed Location as `ALD-01-012`, and said "Copied and checked.". In the same way,
"+44 20 7946 0112" was copied as "44 20 7946 0112".

### Known gaps that could hurt, for the owner to decide
Each did what README.md or NOTES.md says. These two came with kept text:
- **Holding F9 types kept text unread.** With F9 repeating about every 30 ms from the record, the copy
  went through the offer and the editor, and was typed. The ticket says "never typed until I've seen it".
- **Kept text is dropped with no warning.** I accepted Work for R-1, the copy failed, and I copied R-3.
  R-1 then opened with its original text. It did so too when only its phone number differed.

The rest are older, and the owner has settled most of them as limits. All but the last ended in "Copied
and checked.":
- A source that rested at its prompt for 4 s, halfway through a record, gave Bob's name with Ann's
  address and description.
- Too small a `width` dropped a surname, and too few `rows` dropped the closing words "Gas smell".
- With `.` as the filler, a record lost its final "...", and a form lost a final full stop.
- A stepped-over Priority with no `shows` kept an earlier 1, and took a doubled letter from Location.
- The same request was copied and submitted twice.
- With F2 as the stop key, on a form where F2 also submits, a late press submitted the job.
- A doubled last character submitted a form that submits itself when it's full. carry reported the
  failure, but the job had gone.

## 2027-01-08, at e36867a
The code is as it was above, so bugs 1 and 2 are still open. I drove the built program through tmux, and
looked at what that review didn't: 59 uses of terminal controls and the width of most characters; xterm's
keys and other terminals' function keys; 24 forms that differ in next-field key, moving on, lag and
reaching the last column; misspelt and cut-short office files; programs that fail, stop, leave children
or are restarted hundreds of times; pausing and resizing during a copy; and carry inside carry. I found
three more bugs.

### Bug 3: a record that's cleared by "selective erase" stays in the next tenant's job
This needs a tenancy program that protects its labels and erases the rest, as a VT220 form can. The
demo's doesn't.

**Input.** Use the demo's office file, with `["sh", "source.sh"]` as the source's `command`, and this as
source.sh. Press Enter, F9 and, after the copy, Enter.

    at() { printf '\033[%s;%sH%s' "$@"; }
    show() {
      printf '\033[?2J'
      at 3 15 "$1" 5 15 "$2" 5 53 "$3" 7 15 'Alder House' 7 43 3 7 59 "$4" 9 15 "$5" 15 12 ''
      read key
    }
    printf '\033[1"q'
    at 1 3 'REPAIR REQUEST' 3 3 'Request no:' 5 3 Tenant: 5 46 Phone: 7 3 Block: 7 36 Floor:
    at 7 48 Apartment: 9 3 Details: 15 3 Command:
    printf '\033[0"q'
    show R-1 'Ann Lee' '020 7946 0112' 12 'Tap drips. Key is under the mat'
    show R-2 'Bob Ray' '' 7 'Door stuck'

**Right answer.** Bob's job has ALD-03-007, no phone number and "Door stuck", or the copy is refused
(rule 1). That's the record as Vim's `:terminal` shows it, and carry tells the program that it's on an
xterm. I had no xterm to try. tmux 3.3a ignores this erase too, so it's no use for comparing.

**What it did.** It said "Copied and checked.", and Bob's job was submitted with apartment **072**,
**Ann's phone number**, and "Door stuck **Key is under the mat**". carry's window shows the same mixture.

Clearing each field by `ESC [ ? K`, or as a rectangle by `ESC [ … $ z`, did the same, and `ESC [ n X` was
right. Also, "Tap £5" in the British character set (`ESC ( A`) was copied and checked as "Tap #5".

### Bug 4: with a clock in each program, a correct copy can fail every time
**Input.** Give each of the demo's programs a clock that ticks once a second, the form's half a second
after the record's. Set `settle_ms` to 600, as README.md advises for a source that pauses for half a
second. Press F9 at the first request.

**Right answer.** "Copied and checked.". The record never changes, the form is right, and each screen is
silent for nearly a second at a time. NOTES.md only rules out a screen that never pauses for `settle_ms`.

**What it did.** In four tries of four, it typed the whole form and then said "Don't submit this form as
it is. The record changed while it was being copied.". At 850, it said "The form keeps changing.". At
the default of 300 it copied, and at 600 and 850 it did with clocks that weren't held half a second apart.

### Bug 5: if both programs fail as they start, carry says nothing and exits with 0
**Input.** Run the demo from the wrong folder: `cd demo; ../tmp/main office.json`.

**Right answer.** A message, and exit code 2. README.md says "If carry can't start, it says why and
exits with 2.". When only one program fails, its error and its exit code are shown.

**What it did.** It went straight back to the shell, with nothing printed and exit code 0. Python's
"can't open file" was lost. It did the same for two scripts whose `#!` line names a missing interpreter.

### More gaps that could hurt, for the owner to decide
- **A quick second Esc takes the warning away.** Two presses 150 ms apart stopped a copy and dismissed
  "Don't submit this form as it is.". Enter then submitted a job with no contact and no work.
- **A word that's wrapped at its hyphen gains a space.** The demo's own wrapping gave "Mrs Smith- Jones".
  `breaks_words` didn't help, and with it a full row that ended "flat 1", before "2 doors along", gave
  "flat 12 doors along". Each was "Copied and checked.".
- **A row that the office file leaves out keeps earlier text.** With `"rows": 3` for Work, "Key under
  mat" stayed in its fourth row, and the copy passed. README.md says that this isn't checked.
- **An invisible character is reported as `Work can't take the character ""`.** With U+200B in the
  description, the report doesn't tell the clerk what to delete.
