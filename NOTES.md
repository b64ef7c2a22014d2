# Notes

## Open questions
- The spec names neither program, and gives none of the office's codes. So the screens, the keys and
  the rules all come from an office file, and demo/ has made-up ones. Do the real programs fit it?
- When text won't fit, nothing at all is typed. Would clerks rather have the other fields filled in?
- A terminal can't say that a program has finished drawing. A screen counts as settled once the
  program has been silent for a while, with its cursor back at its prompt. Does the real tenancy
  program have such a prompt?

## Rules that must always hold
1. Two tenants' details are never mixed. Every field comes from one settled screen, and goes into an
   empty form.
2. The switcher never presses the submit key.
3. If anything won't fit, I'm told before a single key is typed.
4. No part of a description is lost, repeated or reordered when it's divided among the lines.
5. A block, floor or apartment that the office has no rule for is never guessed.
6. I'm told that a request was copied only if the form shows exactly what was meant for it.
7. Text is only typed into the field that it's meant for.
