# Reviews

## 2027-01-08, at e63612b
I drove the built program through tmux, with the demo's programs and altered copies of them. I tried
kept text across failures, stops and other records; 18 choices of stop key; the editor in windows down
to 1 by 1; every control key; text that looks like labels; rows that are just full and one over; the
edges of the code rules; 200 records drawn over one another; and Latin-1, emoji and names in a dozen
scripts. I found two bugs, neither of them in kept text.

### Bug 1: an emoji in one request puts part of it into the next tenant's job
**Input.** Use the demo's office file and programs, with these as `REQUESTS` in demo/tenancy.py. The
first description begins with ⚠️, as a phone writes it. Press `n`, F9 and, after the copy, Enter.

    ("R-1", "Ann Lee", "020 7946 0112", "Alder House", "3", "12", "\u26a0\ufe0f Key is at flat 12"),
    ("R-2", "Bob Ray", "020 7946 0112", "Alder House", "3", "12", "Leak. Try flat no 7"),

**Right answer.** Work is "Leak. Try flat no 7", or the copy is refused. That's Bob's description, and
what the tenancy program shows when it's run in tmux without carry. SPEC.md and rule 1 say that two
tenants' details are never mixed.

**What it did.** It said "Copied and checked.", and the job was submitted with Work as
"Leak. Try flat no **72**". The 2 is from Ann's request. Bob's is plain ASCII, and Ann's only had to be
on the screen before it. carry's window shows the same wrong text as the record, so comparing the two
doesn't help the clerk.

❤️ (U+2764 U+FE0F) does the same, and ⚠ without U+FE0F doesn't. So does a skin tone: after "Thanks 👍🏽
key is at flat 12", "Door stuck, key is at flat 37" was copied as "Door stuck,ey is at flat 1237".
README.md's limit on skin tones only said that the emoji's own row is read two columns to the left.

### Bug 2: a sign just outside a field's edge is dropped, so floor -1 becomes floor 1
This one needs an office file that's a column out, as it could be if numbers are aligned to the right.

**Input.** In the demo's office file, give `Floor:` `"right": 8, "width": 3`. Copy a request for Alder
House, floor `-1`, apartment 12, so that the minus sign is in the column before the field.

**Right answer.** Nothing is typed. NOTES.md says that a value whose first or last word runs past its
field's edge stops the copy, and the office has no rule for floor -1 (rule 5).

**What it did.** It typed Location as `ALD-01-012`, and said "Copied and checked.". In the same way,
"+44 20 7946 0112" was copied as "44 20 7946 0112".

### Known gaps that could hurt, for the owner to decide
Each did what README.md or NOTES.md says. These two came with kept text:
- **Holding F9 types kept text unread.** With F9 repeating about every 30 ms from the record, the copy
  went through the offer and the editor, and was typed. The ticket says "never typed until I've seen it".
- **Kept text is dropped with no warning.** I accepted Work for R-1, the copy failed, and I copied R-3.
  R-1 then opened with its original text. It did so too when only its phone number differed.

The rest are older, and the owner has settled most of them as limits. All but the last ended in "Copied
and checked.":
- A source that rested at its prompt for 4 s, halfway through a record, gave Bob's name with Ann's
  address and description.
- Too small a `width` dropped a surname, and too few `rows` dropped the closing words "Gas smell".
- With `.` as the filler, a record lost its final "...", and a form lost a final full stop.
- A stepped-over Priority with no `shows` kept an earlier 1, and took a doubled letter from Location.
- The same request was copied and submitted twice.
- With F2 as the stop key, on a form where F2 also submits, a late press submitted the job.
- A doubled last character submitted a form that submits itself when it's full. carry reported the
  failure, but the job had gone.
