# Notes

## Open questions
- **Is a full but wrong entry "finished"?** We say yes: an entry is finished once every square has a letter. Suggesting it again would tell her that it's wrong before she asked. She finds out by asking why she's stuck.
- **May a hint give letters away?** She asked for the hint, so it may. But a puzzle is refused if a clue or a hint spells out its own answer. Beyond that, what the words say, and whether each hint is stronger than the last, is up to the setter.
- **Who is a setter?** Any member. Every member can solve every puzzle as soon as it's submitted.
- **Can a puzzle be corrected or withdrawn?** No, since solvers' letters depend on it. It stays even if its setter leaves.

## What must always hold
1. I'm never shown a letter that I haven't entered or asked to see.
2. My hints come one level at a time.
3. A square that I had revealed never counts as solved unaided, across or down.
4. I'm never told to try an entry that I've finished.
5. My letters are there on my next ride, and nobody else can see or change them.
6. When I ask why I'm stuck, the entry I'm shown really is wrong, and no wrong entry blocks more.

## Other rules
