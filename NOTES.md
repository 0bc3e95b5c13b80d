# Notes

## Open questions
None.

## What must always hold
1. I'm never shown a letter that I haven't entered or asked to see.
2. My hints come one level at a time.
3. A square that I had revealed stays revealed, even through an undo, and never counts as solved unaided, across or down.
4. I'm never told to try an entry that I've finished.
5. My letters are there on my next ride, and nobody else can see or change them.
6. When I ask why I'm stuck, the entry I'm shown really is wrong, and no other wrong entry comes before it in README.md's order of blame.
7. My record, my suggestions, my nudges and my passes never let on whether my letters are right, in any puzzle.
8. With a setter key set, nobody publishes without it, and it never appears in a reply, a log or the stored data.
9. `next` never sends me to a clue that's passed while there's an unfinished one that isn't.
10. My pass lasts until I take it back, that entry's letters change or I get a new hint for it, and no longer.
11. Passing never changes my letters, my hints or my credit.
12. An undo changes no square that my last write didn't change. Straight after a write that changed my grid, it gives me the grid that I had before.
13. Within README.md's limits, a move that I send again under its key changes nothing, whether it was done or refused.
14. A retry never tells me more about my letters than the first reply and my view of the puzzle do.

## Other rules

### Letters and undo
- Erasing an entry erases its crossing letters too, but leaves revealed ones. Writing another letter over a revealed one gets 409, and none of that entry is saved.
- An undo whose squares have all been revealed still gets 200, and is used up.

### Suggestions and passes
- A suggestion scores up to 500 for the share of the entry's squares that are filled crossings, 300 for her rate with its type, and 200 for the entries that it would give a letter to. A tie goes to the lowest number, with across before down. Her rate comes from her record in other puzzles, and just the entries that she has finished in this one.
- A second nudge may stay on the same clue, up to its strongest hint, unless she passes on it and another comes first.
- Writing the same letters again, revealing a letter that she already has, or being told that the entry is wrong leaves it passed. An undo ends the passes of the entries whose letters it changes, and doesn't bring back one that the write ended.

### Blame and credit
- A wrong entry is one that holds a wrong letter, finished or not. It blocks each entry that crosses it at a wrong letter, but an unfinished entry never blocks a finished one.
- Asking why she's stuck doesn't tell her how many letters are wrong, and costs nothing when none is.
- Help is permanent, even if it came after she had the entry right. A hint counts only against its own entry.
- In her record, an entry is tried once she has finished it or had help with it.
- A puzzle is started, for her limit and for its report, once she has entered a letter, had help or passed, even if she takes the letter or the pass back. A report leaves out the setter, and members who have left.

### Publishing
- A published puzzle stays even if its setter leaves.
- The setter key is checked after the token and before the puzzle, so a bad puzzle without it gets 403. A retry under an `Idempotency-Key` needs it too. A `Setter-Key` header that's sent twice is a wrong key.
- A hint's words are the setter's, and may give letters away. Nothing checks that each hint is stronger than the last. The title or another entry's clue may contain an answer.
- The s of "80's" is a number's ending, as in "80s". A ‘ counts as an apostrophe only straight after a letter or digit, and otherwise opens a quotation.
- A clue or a hint is read both with and without its signs, raised letters and flags, and is refused if either reading spells out the answer. So "Cafe™" gives away CAFE, "ᶜᵃᵗ" CAT, "🆕" NEW and "🇮🇹" IT. © and ® aren't letters.
