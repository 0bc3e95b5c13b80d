# A Nudge for the Crossword

An HTTP service that coaches a stuck solver. It keeps her letters, lets her undo her last write, picks the clue to try next, lets her pass on one and come back to it, gives the gentlest hint that she hasn't had, and finds the wrong entry that's most in her way. Setters see which clues needed help.

## Running it

    stet build
    tmp/main

It listens on `HOST` and `PORT` (127.0.0.1:8080), and saves its data in the folder `DATA` (data/). Join, and put the token that comes back in `TOKEN`:

    curl 127.0.0.1:8080/join --json '{"name": "ann", "password": "a long password"}'

Submit a puzzle, and put its id in `ID`:

    api() { curl -H "Authorization: Bearer $TOKEN" "127.0.0.1:8080$@"; }
    api /puzzles --json '{"title": "Monday", "grid": ["CAT", "O##", "W##"], "clues": [
      {"entry": "1-across", "type": "anagram", "clue": "Pet in a strange act",
       "hints": ["Strange means rearranged", "It purrs"]},
      {"entry": "1-down", "type": "definition", "clue": "Jersey, say",
       "hints": ["Think of a farm", "It moos"]}]}'

Then solve it:

    api /puzzles/$ID/entries/1-across/passed -X PUT     # It suggests 1-down instead.
    api /puzzles/$ID/entries/1-across/passed -X DELETE  # It suggests 1-across again.
    api /puzzles/$ID/nudge -X POST
    api /puzzles/$ID/entries/1-across -X PUT --json '{"letters": "RAT"}'
    api /puzzles/$ID/entries/1-down -X PUT --json '{"letters": "..."}'  # That erases the R.
    api /puzzles/$ID/undo -X POST                                       # RAT is back.
    api /puzzles/$ID/next
    api /puzzles/$ID/stuck -X POST

**Set `SETTER_KEY` before you open the service to the public.** Without it, anyone can join and fill the server with puzzles, which can't be removed. With it, `POST /puzzles` also needs a `Setter-Key` header with exactly that value, and otherwise gets 403 `setter_key`. No other route needs it. The server won't start if it's under 16 bytes, even empty. Make it random, as with `openssl rand -hex 16`. A header can't carry a line break, or a space at either end, so a key with one lets nobody publish.

**A setter key doesn't stop strangers from filling the server.** Anyone can still join and start puzzles, and their attempts are kept until they leave. Once memory is full, solvers get 507.

A token lasts 30 days. A retried `POST /join` gets 409 `taken`, even under the same `Idempotency-Key`, so she has to log in instead. From ten minutes after she logs in, `DELETE /me` needs her `password`.

## Routes

| Route | What it does |
|-|-|
| `POST /join`, `POST /login`, `POST /logout`, `DELETE /me` | Accounts. The routes below need a token |
| `POST /puzzles` | Publishes a puzzle. It needs a `Setter-Key` header if `SETTER_KEY` is set |
| `GET /puzzles?limit=&from=` | Lists puzzles, newest first. Pass a page's `next` as `from` |
| `GET /puzzles/:id` | The clues, her letters and the hints that she has taken. Once it's `solved`, it lists the entries `solved_unaided` |
| `PUT /puzzles/:id/entries/:entry` | Saves `letters`, one for each square, with `.` for an empty one |
| `POST /puzzles/:id/undo` | Takes back her last write, and replies with the puzzle, as a write does. If there's none, or it's already undone, she gets 409 `nothing_to_undo` |
| `GET /puzzles/:id/next` | The `suggestion`, or null if the grid is full. It doesn't count as help |
| `PUT /puzzles/:id/entries/:entry/passed` | Passes on an entry, or makes it her most recent pass, and replies as `next` now would. A finished entry gets 409 `finished` |
| `DELETE /puzzles/:id/entries/:entry/passed` | Takes back the pass, if there is one, and replies as `next` now would |
| `POST /puzzles/:id/nudge` | A `suggestion` with its next hint, or null if no unfinished entry has one. Send an `Idempotency-Key` header to make a retry safe |
| `PUT /puzzles/:id/entries/:entry/hints/:level` | Takes a hint. Levels start at 1, and skipping one gets 409 |
| `PUT /puzzles/:id/entries/:entry/revealed/:position` | Reveals one square of the entry, counting from 1 |
| `POST /puzzles/:id/stuck` | The `wrong_entry` and how many it `blocks`, or null if no letter is wrong |
| `GET /record` | How many clues of each type she has tried, and solved unaided |
| `GET /puzzles/:id/report` | For the setter alone: how many solvers needed help with each clue, what kind, and how many have ever `passed` on it |

An entry has had help if she took a hint for it, was told that it's wrong, or had any of its squares revealed. Errors are `{"error": code, "message": text}`.

Her last write is the most recent one that changed a square of that puzzle, however long ago, and clearing an entry counts. An undo puts each square that it changed back as it was, except one that she has had revealed since. There's one step, and no redo. Undoing isn't help, and it works in a solved puzzle.

Every entry that she's shown says whether it's `passed`. A pass lasts until she takes it back, the entry's letters change from either direction, or she gets a new hint for it. Passing isn't help, but it does start the puzzle. `next` skips passed entries until no other is unfinished, and then suggests the one passed longest ago. A nudge chooses from the first of these that has an unfinished entry with a hint left:
1. Passed entries that have had no hint, by score.
2. Entries that aren't passed, by score.
3. Passed entries that have had a hint, by the fewest hints and then the oldest pass.

Her record takes her letters on trust, so that she can't test a guess with it. It counts an entry as solved unaided once it's finished with no help. That credits a wrong entry until she's told of it. A solved puzzle's list and the setter's report credit only right entries. Both her record and the report go by the letters that she has now, so clearing an entry takes its credit out of them, even in a puzzle that she had solved.

"Why am I stuck" names the wrong entry that blocks the most. A tie goes to the fewest empty squares, then to the most wrong letters, and then to the lowest number, across before down. Where a shared letter is the only wrong one in both entries, that's a guess. With CAT right across and then BOW for COW down, it names the across entry, which loses its credit. A half-written wrong word can put the blame on a right one too, as `PI.` down does over that CAT.

A write that's sent again within a day under the same `Idempotency-Key` isn't done twice. It gets the first reply. For a nudge, a hint, a pass, taking one back or "why am I stuck", that holds however full the server is, unless an earlier version sent the reply and couldn't keep it, which gets 409 `already_done`. Writing letters, an undo or a reveal gets the puzzle as it is now if the first reply was over 16 KiB, or over 2,000 bytes while the server's memory was half full. A member may use 10,000 keys a day, and then gets 429 for a new one.

A move that was refused with 400, 404 or 409 gets that refusal again under its key for a day, and changes nothing. Other refusals, such as a missing setter key, may be retried. A refusal isn't always remembered:
- A key remembers only its latest request, so give each move its own. A different request may use the key of a refused one. If that's done, a retry of the first gets 409 `key_reused`. If it's refused too, the first is forgotten.
- A refusal isn't kept while the server's memory is half full or its disk can't save it, or once she has used 5,000 keys in a day. One that's kept counts among her keys.
- `key_reused` isn't kept, so it lasts only for the day of the request that used the key.

A retry of a refusal that isn't remembered is a new move, and may be accepted.

A grid is up to 25 by 25 capital letters, with `#` for a block, and is numbered as in a newspaper. Each run of two or more letters needs a clue and 1 to 5 hints, gentlest first, of up to 400 bytes each. Its type is `definition`, `fill_in_the_blank`, `trivia`, `pun`, `anagram`, `charade`, `container`, `deletion`, `hidden`, `homophone`, `reversal`, `double_definition`, `cryptic_definition` or `other`. A puzzle's JSON may be up to 2 MiB, counting its escapes. A member may submit 200,000 clues and start 10,000 puzzles. All the data has to fit in memory. Data from before passing or undo still loads. Back it up before you upgrade, since those versions won't start on it once this one has saved a write. Any earlier version would answer a retry of this one's nudges and hints with their texts blank.

A puzzle gets 400 `gives_answer` if a clue or a hint spells out its own answer, whatever its case, accents or style of letter. Small capitals, and letters in circles or squares, count as plain letters. Lookalikes from other alphabets, such as a Cyrillic С for a C, don't, so they can get an answer past this check. No rule judges every clue rightly, and this is the one that's used:
- An *ending* is a run of just one or two letters, straight after a digit or a joined apostrophe. An apostrophe is joined if a letter or digit comes before it, with no space, hyphen or dash between them. It may also be typed as ’, ´ or `` ` ``.
- An answer can't start with an ending, include a number's ending, or stop in the middle of `n't`. So `Dad's on` is fair for SON, `My 4th` for MYTH, and `Don't` for DON.
- Otherwise, whole words in a row spell it out, as in `ice cream` or `C-A-T`. They may stop at an apostrophe, as in `cat's`. Part of a word is fair, as in `Scatter` for CAT.

## What's proved, and what isn't

Her *attempt* is all that's saved of her work on one puzzle. A *move* is one thing that she does to it, such as a write, a hint or an undo. Most proofs are about a move. It's only tested that each route makes the right move, saves what it leaves, and sends its reply or refusal and nothing more. A retry can get the first reply again, which may be out of date.

**No letter is given away.**
- Proved: only the reveal route reads a letter of the answers, and it reveals just the square that she named. The grid in her view has the puzzle's shape and her own letters.
- Proved in src/secrecy.stet, refusals included: the answers make no difference to a suggestion, a nudge, a hint, passing, taking a pass back or what a puzzle adds to her record. Her view, and the reply to a write, an undo or a reveal, depend on them only for a square that she asked to see and for whether the puzzle is solved. "Why am I stuck" depends on them only for which of her letters are right.
- Proved: her record, suggestions and nudges never check her letters, in any puzzle. Nothing checks them but "why am I stuck", the setter's report and her view, which tells her whether a full grid is right.
- Only tested: that a write or a reveal replies with her view as it then is, and that a clue or a hint that spells out its own answer is refused. Nothing else is checked about what a setter's words give away, and nothing about how long a reply takes.

**Hints come one level at a time.**
- Proved for every route: a save adds at most one hint to an attempt, and takes none back.
- Proved: a request for a hint is accepted exactly when that level exists and skips none. An entry shows just the hints that she has taken. A nudge is null exactly when no unfinished entry has a hint left. Otherwise it takes one hint, for the entry that it names.
- Only tested: that a retried nudge doesn't take a second hint, and that nudges sent at once get one each.

**A revealed square is never unaided.**
- Proved for every route: a revealed square stays revealed, being told that an entry is wrong stays too, and an attempt is deleted only once its solver has left.
- Proved: an entry is unaided exactly when every square has the right letter, entered and not revealed, and she had no hint for it and wasn't told that it's wrong. Just those entries are listed in a solved puzzle, or credited when an attempt is added to a report. Adding one to her record credits the same entries, and those that fall short only by a wrong letter.
- Only tested: finding the attempts to add up, and the report's counts of help.

**A finished entry is never suggested.**
- Proved: the entry in a suggestion or a nudge has an empty square. A suggestion is null exactly when every entry is finished.
- Proved: the ranking picks an entry that no other comes ahead of, by the rules for passes above and the score in NOTES.md. More filled crossings, more openings, or more successes in as many tries never lower a score.
- Only tested: that the ranking is given her own passes, letters and record. So are the score's exact weights, the counts that go into it, and its ties.

**A pass lasts just as long as it should, and costs nothing.**
- Proved: a suggestion names a passed entry only if every unfinished one is passed.
- Proved for every route: no pass outlasts a change to its entry's letters or hints, and a pass that's recorded for the report stays recorded while she's a member.
- Proved: writing, undoing or revealing ends just the passes of the entries whose letters change. A new hint, or taking a pass back, ends just that entry's. Asking why she's stuck ends none, and nor does a refused move. The rest keep their order.
- Proved: a pass is accepted exactly when the entry has an empty square, and becomes her most recent. Making one or taking it back changes nothing in her attempt but her passes, and never checks her letters.
- Only tested: recording and counting passes for the report, that passes don't change a score, and that they survive crashes, retries and requests that are sent at once.

**The entry that's blamed is the worst.**
- Proved: an entry is named exactly when some entry has a wrong letter. The one that's named is wrong, no other wrong entry blocks more, and ties go by the order above. `blocks` is how many it blocks. Being told counts as help with that entry.
- Only tested: that it counts against no other entry, and that if she writes one whole entry wrong and the rest right, that's the one named, unless its only wrong letter is shared.

**Her letters are kept, and are hers.**
- Proved for every route: only she changes her attempts, none is started without a letter, help or a pass, and a published puzzle never changes.
- Proved: an attempt is only read for its solver, or for a report to its puzzle's setter.
- Proved: putting letters in squares changes no other square, and each gets its letter unless it's revealed. That step fails only if it would contradict a revealed letter.
- Proved: loading finds the attempt that she saved, and saving stores any attempt that has changed.
- Only tested: that a write of the right length is accepted, and puts her letters, as capitals, in the entry that she named. It's also only tested that a report shows no letters, and that letters survive crashes and requests that are sent at once.

**An undo takes back her last write, and nothing else.**
- Proved in src/round_trip.stet: straight after a write that changed her grid, an undo is accepted and gives her the grid that she had before.
- Proved: a write that changes her grid remembers just the squares that it changed, and what they held. A write that's refused or changes nothing leaves what's remembered alone, and so does all that she can ask of the coach.
- Proved: an undo is refused exactly when nothing is remembered, and then changes nothing. Otherwise it puts back each remembered square that isn't revealed, changes no other, and leaves nothing to undo. It never changes her hints or what she was told.
- Only tested: that older data has nothing to undo, and that undoing survives restarts, crashes, retries and requests that are sent at once.

**A retry changes nothing, and tells her nothing new.**
- Proved: an entry that's kept without its texts is the same as it was once they're put back, whatever moves she has made since. Putting them back changes nothing else in it, and adds no hint.
- Only tested: that the store keeps a reply or a refusal and doesn't make the move again, that a kept reply is small enough and is read back as it was written, and that a retry is sent it.

**Nobody publishes without the setter key.**
- Proved: once the server has a key, a value is accepted exactly when it's that key, and a member is let in to publish only after one was accepted. Code outside src/state.stet that adds a puzzle without that check doesn't compile.
- Only tested: reading the setting and the header, refusing a short key, and that the key is never in a reply, a log or the stored data.

What's proved for every route is also checked at each save. The quotas, and that a puzzle belongs to the member who submitted it, are checked at each save but not proved. The limits on what's kept for retries are only tested.

The proofs are about calls that don't panic, and they trust the library's store and sign-in. They start from a stored puzzle, so numbering a grid and finding its squares and crossings are only tested. For that and the rest, src/model.tests plays generated rides on generated grids, and compares the replies word for word with a plain model's.
