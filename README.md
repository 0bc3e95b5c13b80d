# A Nudge for the Crossword

This is an HTTP service that coaches a stuck crossword solver without handing her the answers. It keeps her letters, picks the clue that she should try next, gives the gentlest hint that she hasn't had, and finds the wrong entry that's most in her way. Setters publish the puzzles, and see which clues needed help.

[Try it](#try-it), and then read about [solving](#solving), [retries](#retries), [setting puzzles](#setting-puzzles), [running a server](#running-a-server) or [what's proved](#whats-proved-and-whats-only-tested). NOTES.md has the finer rules.

## Try it

Build the server and start it:

    stet build
    tmp/main

Paste this into another shell. It uses curl and jq to join, publish a small puzzle and ask for a nudge.

    TOKEN=$(curl -s 127.0.0.1:8080/join --json '{"name": "ann", "password": "a long password"}' | jq -r .token)
    api() { curl -s -H "Authorization: Bearer $TOKEN" "127.0.0.1:8080$@"; }

    ID=$(api /puzzles --json '{"title": "Monday", "grid": ["CAT", "O##", "W##"], "clues": [
      {"entry": "1-across", "type": "anagram", "clue": "Pet in a strange act",
       "hints": ["Strange means rearranged", "It purrs"]},
      {"entry": "1-down", "type": "definition", "clue": "Jersey, say",
       "hints": ["Think of a farm", "It moos"]}]}' | jq -r .id)

    api /puzzles/$ID/nudge -X POST

The nudge replies with the clue to try, and its first hint:

    {"suggestion": {"entry": "1-across", "row": 1, "column": 1, "length": 3,
      "clue": "Pet in a strange act", "type": "anagram", "letters": "...",
      "finished": false, "passed": false, "revealed": [],
      "hints": ["Strange means rearranged"], "hints_left": 1,
      "filled_crossings": 0, "opens": 1}}

Now write a wrong answer, and ask why you're stuck. The reply names 1-across, but not what it should be.

    api /puzzles/$ID/entries/1-across -X PUT --json '{"letters": "RAT"}'
    api /puzzles/$ID/stuck -X POST

## Solving

An *entry* is the place for one answer, such as `1-across`. It's *finished* once every square has a letter, even a wrong one. She has had *help* with it if she took a hint for it, was told that it's wrong, or had any of its squares revealed.

| Route | What it does |
|-|-|
| `GET /puzzles?limit=&from=` | Lists puzzles, newest first. Pass a page's `next` as `from` |
| `GET /puzzles/:id` | Shows her view: the clues, her letters and the hints that she has taken. Once it's `solved`, it lists the entries `solved_unaided` |
| `PUT /puzzles/:id/entries/:entry` | Writes `letters`, one for each square, with `.` for an empty one |
| `POST /puzzles/:id/undo` | Takes back her last write, and replies with her view, as a write does |
| `GET /puzzles/:id/next` | Gives a `suggestion`, or null if the grid is full. It isn't help |
| `POST /puzzles/:id/nudge` | Gives a `suggestion` with its next hint, or null if no unfinished entry has one |
| `PUT /puzzles/:id/entries/:entry/passed` | Passes on an entry, or makes it her most recent pass, and replies as `next` now would. A finished entry gets 409 `finished` |
| `DELETE /puzzles/:id/entries/:entry/passed` | Takes back any pass, and replies as `next` now would |
| `PUT /puzzles/:id/entries/:entry/hints/:level` | Takes a hint. Levels start at 1, and skipping one gets 409 |
| `PUT /puzzles/:id/entries/:entry/revealed/:position` | Reveals one square of the entry, counting from 1 |
| `POST /puzzles/:id/stuck` | Names the `wrong_entry` and how many it `blocks`, or null if no letter is wrong |
| `GET /record` | Counts the clues of each type that she has tried, and solved unaided |

Errors are `{"error": code, "message": text}`. A member may start 10,000 puzzles.

### Accounts
Each of those routes needs a token from `POST /join` or `POST /login`. It lasts 30 days, or until `POST /logout`. `DELETE /me` removes her account, and needs her `password` from ten minutes after she logs in.

### Undo
Her last write is the most recent one that changed a square of that puzzle, however long ago, and clearing an entry counts. An undo puts those squares back as they were, except any that she has had revealed since. There's one step and no redo, and with nothing to undo she gets 409 `nothing_to_undo`. Undoing isn't help, and it works in a solved puzzle.

### Passes
Every entry that she's shown says whether it's `passed`. A pass lasts until she takes it back, the entry's letters change from either direction, or she gets a new hint for it. Passing isn't help, but it does start the puzzle.

`next` skips passed entries until no other is unfinished, and then suggests the one passed longest ago. A nudge chooses from the first of these groups that has an unfinished entry with a hint left:
1. Passed entries that have had no hint, by the score in NOTES.md.
2. Entries that aren't passed, by that score.
3. Passed entries that have had a hint, by the fewest hints and then the oldest pass.

### Blame
"Why am I stuck" names the wrong entry that blocks the most. A tie goes to the fewest empty squares, then to the most wrong letters, and then to the lowest number, across before down.

**It can blame an entry that she had right.** Where a shared letter is the only wrong one in both entries, it has to guess. With CAT across and then BOW for COW down, it names the across entry, which loses its credit. A half-written wrong word can do that too, as `PI.` down does over that CAT.

### Credit
Her record takes her letters on trust, so that she can't test a guess with it. It counts an entry as solved unaided once it's finished with no help, which credits a wrong entry until she's told of it. A solved puzzle's list and the setter's report credit only right entries.

**Clearing an entry takes its credit out of her record and the report,** even in a puzzle that she had solved.

## Retries

Send each change with an `Idempotency-Key` header of its own. If it's sent again within a day, it isn't done twice, and it gets the first reply, which may be out of date. A member may use 10,000 keys a day, and then gets 429 for a new one.
- A nudge, a hint, a pass, taking one back or "why am I stuck" gets its first reply however full the server is. If an earlier version sent that reply and couldn't keep it, the retry gets 409 `already_done`.
- A write, an undo or a reveal gets her view as it is now if the first reply was over 16 KiB, or over 2,000 bytes while the server's memory was half full.
- A retried `POST /join` gets 409 `taken`, even under the same key, so she has to log in instead.

A move that was refused with 400, 404 or 409 gets that refusal again under its key for a day, and changes nothing. Other refusals, such as a missing setter key, may be retried.

**A refusal isn't always remembered.** Its retry is then a new move, and may be accepted.
- A key remembers only its latest request, and a different request may use the key of a refused one. If the second is done, a retry of the first gets 409 `key_reused`. If it's refused too, the first is forgotten.
- A refusal isn't kept while the server's memory is half full or its disk can't save it, or once she has used 5,000 keys in a day. One that's kept counts among her keys.
- `key_reused` isn't kept, so it lasts only for the day of the request that used the key.

## Setting puzzles

A member publishes with `POST /puzzles`, as in the example, and adds a `Setter-Key` header if the server has a setter key. Only its setter may call `GET /puzzles/:id/report`, which says how many solvers needed help with each clue, what kind, and how many have ever `passed` on it.

- A grid is up to 25 by 25 capital letters, with `#` for a block, and is numbered as in a newspaper.
- Each run of two or more letters needs a clue and 1 to 5 hints, gentlest first, of up to 400 bytes each.
- A clue's type is `definition`, `fill_in_the_blank`, `trivia`, `pun`, `anagram`, `charade`, `container`, `deletion`, `hidden`, `homophone`, `reversal`, `double_definition`, `cryptic_definition` or `other`.
- A puzzle's JSON may be up to 2 MiB, counting its escapes, and a member may submit 200,000 clues.
- A published puzzle can't be corrected or removed.

### Clues that spell out their answer
A puzzle gets 400 `gives_answer` if a clue or a hint spells out its own answer, whatever its case, accents or style of letter. No rule judges every clue rightly, and this is the one that's used:
- An *ending* is a run of just one or two letters, straight after a digit or a joined apostrophe. An apostrophe is joined if a letter or digit comes before it, with no space, hyphen or dash between them. It may also be typed as ’, ´ or `` ` ``.
- An answer can't start with an ending, include a number's ending, or stop in the middle of `n't`. So `Dad's on` is fair for SON, `My 4th` for MYTH, and `Don't` for DON.
- Otherwise, whole words in a row spell it out, as in `ice cream` or `C-A-T`. They may stop at an apostrophe, as in `cat's`. Part of a word is fair, as in `Scatter` for CAT.
- Small capitals, and letters in circles or squares, count as plain letters. Lookalikes from other alphabets, such as a Cyrillic С for a C, don't, so they can get an answer past this check.

## Running a server

The server listens on `HOST` and `PORT` (127.0.0.1:8080), and saves its data in the folder `DATA` (data/). All the data has to fit in memory.

**Set `SETTER_KEY` before you open the service to the public.** Without it, anyone can join and fill the server with puzzles, which can't be removed. With it, `POST /puzzles` gets 403 `setter_key` unless its `Setter-Key` header has exactly that value. No other route needs it.

Make the key random, as with `openssl rand -hex 16`. The server won't start if it's under 16 bytes, even empty. A header can't carry a line break, or a space at either end, so a key with one lets nobody publish.

**A setter key doesn't stop strangers from filling the server.** Anyone can still join and start puzzles, and their attempts are kept until they leave. Once memory is full, solvers get 507.

**Back up the data before you upgrade.** Data from before passing or undo still loads, but those versions won't start on it once this one has saved a write. Any version that kept whole replies for retries would answer a retry of this one's nudges and hints with their texts blank.

## What's proved, and what's only tested

`stet prove` checks the proofs, and `stet test --scripts` runs the tests. Her *attempt* is all that's saved of her work on one puzzle, and a *move* is one thing that she does to it, such as a write or a hint. Most proofs are about a move. It's only tested that each route makes the right move, saves what it leaves, and sends its reply or refusal and nothing more.

**No letter is given away.**
- It's proved that the answers make no difference to a suggestion, a nudge, a hint, a pass, taking one back or what a puzzle adds to her record, even in a refusal. Her view, and the reply to a write, an undo or a reveal, depend on them only for a square that she asked to see and for whether a full grid is right. "Why am I stuck" depends only on which of her letters are right. Nothing else checks her letters but the setter's report.
- It's only tested that a write or a reveal replies with her view as it then is, and that a clue or a hint that spells out its answer is refused. Nothing else is checked about what a setter's words give away, and nothing about how long a reply takes.

**Hints come one level at a time.**
- It's proved for every route that a save adds at most one hint, and takes none back. It's proved that a request for a hint is accepted exactly when that level exists and skips none, that an entry shows just the hints that she has taken, and that a nudge takes one for the entry that it names.
- It's only tested that a retried nudge takes no second hint, and that nudges sent at once get one each.

**A revealed square is never unaided.**
- It's proved for every route that help is never forgotten while she's a member. It's proved that a solved puzzle and a report credit just the entries that she got right with no help, and her record just those that she finished with none.
- Finding the attempts to add up, and the report's counts of help, are only tested.

**A finished entry is never suggested.**
- It's proved that the entry in a suggestion or a nudge has an empty square, and that the ranking picks an entry that no other comes ahead of. A suggestion is proved to be null only when the grid is full, and a nudge only when no unfinished entry has a hint left.
- It's only tested that the ranking is given her own passes, letters and record, and that the score has the right weights, counts and ties.

**A pass lasts just as long as it should, and costs nothing.**
- It's proved for every route that no pass outlasts a change to its entry's letters or hints. It's proved that no move ends one early, that any unfinished entry can be passed on, that this changes only her passes, and that a suggestion names a passed entry only if every unfinished one is passed.
- It's only tested that passes are recorded and counted for the report, and don't change a score.

**The entry that's blamed is the worst.**
- It's proved that an entry is named exactly when one is wrong, that it's the first in the order of [blame](#blame), that `blocks` is right, and that being told counts as help with it.
- It's only tested that this counts against no other entry, and that if she writes one whole entry wrong and the rest right, that's the one named, unless its only wrong letter is shared.

**Her letters are kept, and are hers.**
- It's proved for every route that only she changes her attempts, that none starts without a letter, help or a pass, and that a published puzzle never changes. It's proved that an attempt is read only for her or for its setter's report, that loading finds what she saved, and that putting letters in squares changes no others.
- It's only tested that a write of the right length is accepted and puts her letters, as capitals, in the entry that she named, and that a report shows no letters.

**An undo takes back her last write, and nothing else.**
- It's proved that an undo straight after a write that changed her grid gives her back the grid that she had. Whatever she has asked of the coach since, it puts back just the squares of that write that aren't revealed, only once, and leaves her help alone.
- It's only tested that older data has nothing to undo.

**A retry changes nothing, and tells her nothing new.**
- It's proved that an entry that's kept for a retry without its clue and hints is the same once they're put back, whatever moves she has made since.
- It's only tested that the store keeps a reply or a refusal within the limits above, sends it as it was, and doesn't make the move again. It's also only tested that letters, passes and undo survive crashes, retries and requests that are sent at once.

**Nobody publishes without the setter key.**
- It's proved that once the server has a key, a member is let in to publish only with exactly that value. Code outside src/state.stet that adds a puzzle without that check doesn't compile.
- Reading the setting and the header, refusing a short key, and keeping the key out of replies, logs and the stored data are only tested.

What's proved for every route is also checked at each save. The quotas, and that a puzzle belongs to the member who submitted it, are checked at each save but not proved.

The proofs are about calls that don't panic, and they trust the library's store and sign-in. They start from a stored puzzle, so numbering a grid and finding its squares and crossings are only tested. For that and the rest, src/scenes/rides.tests plays generated moves on generated grids, and compares the replies word for word with a plain model's.
