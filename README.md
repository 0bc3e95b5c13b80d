# A Nudge for the Crossword

An HTTP service that coaches a stuck solver. It keeps her letters, picks the clue to try next, gives the gentlest hint that she hasn't had, and finds the wrong entry that's most in her way. Setters see which clues needed help.

## Running it

    stet build
    tmp/main

It listens on `HOST` and `PORT` (127.0.0.1:8080), and saves its data in the folder `DATA` (data/). Join, and put the token that comes back in `TOKEN`:

    curl 127.0.0.1:8080/join --json '{"name": "ann", "password": "a long password"}'

Submit a puzzle, and put its id in `ID`:

    api() { curl -H "Authorization: Bearer $TOKEN" "127.0.0.1:8080$@"; }
    api /puzzles --json '{"title": "Monday", "grid": ["CAT", "O##", "W##"], "clues": [
      {"entry": "1-across", "type": "anagram", "clue": "Pet in a strange act",
       "hints": ["Strange means rearranged", "It purrs"]},
      {"entry": "1-down", "type": "definition", "clue": "Jersey, say",
       "hints": ["Think of a farm", "It moos"]}]}'

Then solve it:

    api /puzzles/$ID/nudge -X POST
    api /puzzles/$ID/entries/1-across -X PUT --json '{"letters": "RAT"}'
    api /puzzles/$ID/next
    api /puzzles/$ID/stuck -X POST

## Routes

| Route | What it does |
|-|-|
| `POST /join`, `POST /login`, `POST /logout`, `DELETE /me` | Accounts. The routes below need a token |
| `POST /puzzles` | Publishes a puzzle |
| `GET /puzzles?limit=&from=` | Lists puzzles, newest first. Pass a page's `next` as `from` |
| `GET /puzzles/:id` | The clues, her letters and the hints that she has taken. Once it's `solved`, it lists the entries `solved_unaided` |
| `PUT /puzzles/:id/entries/:entry` | Saves `letters`, one for each square, with `.` for an empty one |
| `GET /puzzles/:id/next` | The `suggestion`, or null if the grid is full. It doesn't count as help |
| `POST /puzzles/:id/nudge` | A `suggestion` with its next hint, or null if no unfinished entry has one. Send an `Idempotency-Key` header to make a retry safe |
| `PUT /puzzles/:id/entries/:entry/hints/:level` | Takes a hint. Levels start at 1, and skipping one gets 409 |
| `PUT /puzzles/:id/entries/:entry/revealed/:position` | Reveals one square of the entry, counting from 1 |
| `POST /puzzles/:id/stuck` | The `wrong_entry` and how many it `blocks`, or null if no letter is wrong |
| `GET /record` | How many clues of each type she has tried, and solved unaided |
| `GET /puzzles/:id/report` | For the setter alone: how many solvers needed help with each clue, and what kind |

An entry has had help if she took a hint for it, was told that it's wrong, or had any of its squares revealed. Errors are `{"error": code, "message": text}`.

A grid is up to 25 by 25 capital letters, with `#` for a block, and is numbered as in a newspaper. Each run of two or more letters needs a clue and 1 to 5 hints, gentlest first, of up to 400 bytes each. Its type is `definition`, `fill_in_the_blank`, `trivia`, `pun`, `anagram`, `charade`, `container`, `deletion`, `hidden`, `homophone`, `reversal`, `double_definition`, `cryptic_definition` or `other`. A member may submit 200,000 clues and start 10,000 puzzles. All the data has to fit in memory.

## What's proved, and what isn't

| Rule | Proved | Checked at every save | Only tested |
|-|-|-|-|
| No letter is given away | Only the reveal route reads a letter of the answers. Other routes can only ask whether an entered letter is right. Revealing a square changes no other | | That it's the square she named, and that her replies are the same for two puzzles whose unseen letters differ |
| Hints come one level at a time | Taking a hint raises that entry's level by one, and no other's. Hints can only be read up to an attempt's level | A request adds at most one hint, and takes none back | That a retry doesn't take a second |
| A revealed square is never unaided | An entry counts as unaided exactly when every square has the right letter, entered and not revealed, and she had no hint for it and wasn't told that it's wrong. Writing can't change a revealed square | A revealed square stays revealed | The totals in her record and the setter's report |
| A finished entry is never suggested | A suggested entry has an empty square, and no unfinished candidate scores higher | | The score, and which entries are the candidates |
| The entry that's blamed is the worst | One is named exactly when an entry has a wrong letter. It has one, and no such entry blocks more | | Finding the crossings, and counting those that are blocked |
| Her letters are kept, and are hers | An attempt is only read for its solver, or for a report to its puzzle's setter | Only she changes it, and a published puzzle never changes | That a report shows no letters, and that letters survive crashes and requests that are sent at once |

Nothing is proved about what a setter writes in a title, a clue or a hint.
