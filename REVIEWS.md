# Reviews

## 2027-01-08, at b238bcf

Three small bugs, each seen in the built server.

### Bugs, worst first

**1. A retry of a refused undo erases a later write.** In the grid `CAT`, `O#U`, `WEB`, with nothing to undo:
1. She sends `POST /puzzles/:id/undo` with `Idempotency-Key: a`. The reply is 409 `nothing_to_undo`, which a tunnel may lose.
2. She writes CAT in 1-across.
3. The undo is sent again under the same key.

- Right: 409 again, and CAT stays. README.md says that a write sent again under the same key "gets the first reply", and makes no exception for a refusal.
- Seen: 200, and the grid is empty. There's no redo. Other refusals are run again too: hint 2 gets 409 under a key, and its retry gives her that hint once she has taken hint 1.

**2. A clue or a hint can spell out its answer in small capitals.** Publish the grid `CAT` with the clue `The Cᴀᴛ in the Hat` (U+1D00, U+1D1B), or with the hint `It is ᴄᴀᴛ`.
- Right: 400 `gives_answer`, which that clue gets in plain or italic letters. NOTES.md says "whatever its case, accents or style of letter".
- Seen: 201. Her first view shows her that clue, and a nudge hands her that hint. The clues `🅲🅰🆃`, `🅒🅐🅣` and `𝐂𝐚𝐭™` are accepted too.

**3. A fair clue is refused if its `'s` follows a full stop or a quotation mark.** Publish the grid `SAND` with the clue `L.A.'s and Miami's beaches have it`.
- Right: 201, which it gets with `LA's`. NOTES.md says that an answer can't start with the end of a contraction, so that "Dad's on" is fair for SON.
- Seen: 400 `gives_answer`. So do `J.R.'s car hides a mark` for SCAR, and `Jr.'s on the phone` and `"Jaws"'s on` for SON.

### For the owner to decide

These follow README.md and NOTES.md, but could hurt a user. The first four use the grid of bug 1.
- **A slip of the thumb can cost her credit that an undo doesn't return.** She writes CAT across and then BOW down, asks why she's stuck, and is shown 1-across. She undoes, has CAT again, and solves the puzzle. 1-across isn't in `solved_unaided`, and 1-down, which she got wrong, is.
- **A full grid checks a guess for free.** With the rest right, she writes WAB, WBB, WCB, WDB and WEB in 3-across. `solved` turns true at the last, and all four entries count as unaided.
- **An undo doesn't bring back a pass.** She passes on 1-down, writes BAT across by mistake, and undoes. The grid is as it was, but 1-down is no longer passed.
- **A late retry shows an old reply.** A nudge under a key names 1-across, and she fills it in. The retry names it again, with `finished` false. A retried write likewise shows the grid as it was then, though nothing is lost.
- **The start of any contraction counts as a word.** `Refuge for those who haven't a home` is refused for HAVEN, and `Don't take off` for DON. The setter has to reword them.

On the open question in NOTES.md: after BAT, a reveal of its first square and an undo, the row is `C..`. That seems the safe answer.

### What else was tried, with nothing found

- 40,000 random moves by 80 solvers on 120 grids, with sides from 1 to 25, against a model in Python. It had retries under keys, and 51 kills. Every reply matched, and each refusal had the right status.
- Strangers, leaving and joining again under the same name, keys reused on other routes and in other sessions, and 16 nudges or undos at once.
- Bad grids, letters, levels and positions, paging, accents and ligatures, and near misses of the setter key, which wasn't in the log or the data.
- One solver with 10,000 started puzzles of 400 entries. `next` took 0.2 s at most, a write or an undo 2 ms, and a restart 2 s, in 1 GB. Both quotas held. The slowest puzzle took 0.13 s to publish.
- A data file cut in half, or with a byte changed, stops the server from starting. So does another server on the same folder. A linked folder works.

Data from older versions wasn't tried.

### What's called proved

In a throwaway copy, `stet prove` still passed with all six of these slips in it. None is in the program, and README.md now calls these jobs only tested.
- A write goes to the first entry's squares, whichever she named.
- Every write of ten letters or more is refused.
- A write, an undo or a reveal that's refused or isn't saved gets 200.
- The reply to a reveal has no rows in its grid.
- A nudge chooses as if she had passed on nothing.
- A pass is never recorded for the setter's report.
