# Reviews

Bugs 1 to 5 below have been fixed, and so has the refusal of `Don't` for DON. The owner has decided that the other points stay as they are.

## 2027-01-08, at b238bcf

Three small bugs, each seen in the built server.

### Bugs, worst first

**1. A retry of a refused undo erases a later write.** In the grid `CAT`, `O#U`, `WEB`, with nothing to undo:
1. She sends `POST /puzzles/:id/undo` with `Idempotency-Key: a`. The reply is 409 `nothing_to_undo`, which a tunnel may lose.
2. She writes CAT in 1-across.
3. The undo is sent again under the same key.

- Right: 409 again, and CAT stays. README.md says that a write sent again under the same key "gets the first reply", and makes no exception for a refusal.
- Seen: 200, and the grid is empty. There's no redo. Other refusals are run again too: hint 2 gets 409 under a key, and its retry gives her that hint once she has taken hint 1.

**2. A clue or a hint can spell out its answer in small capitals.** Publish the grid `CAT` with the clue `The Cᴀᴛ in the Hat` (U+1D00, U+1D1B), or with the hint `It is ᴄᴀᴛ`.
- Right: 400 `gives_answer`, which that clue gets in plain or italic letters. NOTES.md says "whatever its case, accents or style of letter".
- Seen: 201. Her first view shows her that clue, and a nudge hands her that hint. The clues `🅲🅰🆃`, `🅒🅐🅣` and `𝐂𝐚𝐭™` are accepted too.

**3. A fair clue is refused if its `'s` follows a full stop or a quotation mark.** Publish the grid `SAND` with the clue `L.A.'s and Miami's beaches have it`.
- Right: 201, which it gets with `LA's`. NOTES.md says that an answer can't start with the end of a contraction, so that "Dad's on" is fair for SON.
- Seen: 400 `gives_answer`. So do `J.R.'s car hides a mark` for SCAR, and `Jr.'s on the phone` and `"Jaws"'s on` for SON.

### For the owner to decide

These follow README.md and NOTES.md, but could hurt a user. The first four use the grid of bug 1.
- **A slip of the thumb can cost her credit that an undo doesn't return.** She writes CAT across and then BOW down, asks why she's stuck, and is shown 1-across. She undoes, has CAT again, and solves the puzzle. 1-across isn't in `solved_unaided`, and 1-down, which she got wrong, is.
- **A full grid checks a guess for free.** With the rest right, she writes WAB, WBB, WCB, WDB and WEB in 3-across. `solved` turns true at the last, and all four entries count as unaided.
- **An undo doesn't bring back a pass.** She passes on 1-down, writes BAT across by mistake, and undoes. The grid is as it was, but 1-down is no longer passed.
- **A late retry shows an old reply.** A nudge under a key names 1-across, and she fills it in. The retry names it again, with `finished` false. A retried write likewise shows the grid as it was then, though nothing is lost.
- **The start of any contraction counts as a word.** `Refuge for those who haven't a home` is refused for HAVEN, and `Don't take off` for DON. The setter has to reword them.

On the open question in NOTES.md: after BAT, a reveal of its first square and an undo, the row is `C..`. That seems the safe answer.

### What else was tried, with nothing found

- 40,000 random moves by 80 solvers on 120 grids, with sides from 1 to 25, against a model in Python. It had retries under keys, and 51 kills. Every reply matched, and each refusal had the right status.
- Strangers, leaving and joining again under the same name, keys reused on other routes and in other sessions, and 16 nudges or undos at once.
- Bad grids, letters, levels and positions, paging, accents and ligatures, and near misses of the setter key, which wasn't in the log or the data.
- One solver with 10,000 started puzzles of 400 entries. `next` took 0.2 s at most, a write or an undo 2 ms, and a restart 2 s, in 1 GB. Both quotas held. The slowest puzzle took 0.13 s to publish.
- A data file cut in half, or with a byte changed, stops the server from starting. So does another server on the same folder. A linked folder works.

Data from older versions wasn't tried.

### What's called proved

In a throwaway copy, `stet prove` still passed with all six of these slips in it. None is in the program, and README.md now calls these jobs only tested.
- A write goes to the first entry's squares, whichever she named.
- Every write of ten letters or more is refused.
- A write, an undo or a reveal that's refused or isn't saved gets 200.
- The reply to a reveal has no rows in its grid.
- A nudge chooses as if she had passed on nothing.
- A pass is never recorded for the setter's report.

## 2027-01-08, a second review, at a06415c

Two more small bugs, each seen in the built server. The code hasn't changed, so the three above are still open.

### Bugs, worst first

**4. Once the server's memory is about half used, a retried nudge can get an error in place of her hint.** Start it with `STET_MEMORY=256M`.
1. Publish the grid `CAT`, with a clue and five hints of 400 bytes each. Publish 100 puzzles as large as the one in test/run.stet.
2. She writes `B..` in the first, and takes three nudges.
3. She sends a fourth with an `Idempotency-Key`, and then sends it again.

- Right: 200, with the first reply, which was 2,225 bytes. README.md promises that up to 16 KiB, and gives no case that ends in an error.
- Seen: 409 `already_done`. The hint is taken once and is in her view, but the reply doesn't say which entry it was for. A retried hint, pass or "why am I stuck" of that size gets the same. A reply of 1,822 bytes came back, and with 80 puzzles they all did. On a server of 1 GB with a setter key, four new accounts brought this on in 15 s, with 10,000 keyed writes each.

**5. A fair clue is refused for the end of some contractions, or of a number.** Publish the grid `AMI` with the clue `Ma'am, I have a French friend`, or `ERA` with `Ne'er a short time`.
- Right: 201, which they get with `Madam` and `Never`. NOTES.md says that an answer can't start with the end of a contraction.
- Seen: 400 `gives_answer`. So does `My 4th tall tale` for MYTH, though NOTES.md counts only whole words. So does NOTES.md's own example for SON, if it's typed as `Dad´s on` (U+00B4).

### For the owner to decide

These follow README.md and NOTES.md, but could hurt a user.
- **Strangers can still fill the server, with a setter key set.** A server of 1 GB had 1,500 puzzles of 15 by 15. From one address, 440 new accounts each asked for a hint in every puzzle. After three minutes, a solver got 507 when she started a puzzle. A restart let her next write in, but those attempts are kept until their solvers leave, and no route removes another member. With only four puzzles, about 300 accounts did the same by their keys, which last a day.
- **She can be blamed for an entry that she never wrote.** In the grid `CAT`, `ORE`, `WED`, she writes only across: BAT, ARE and WED. She's shown 1-down, with `blocks` 2. Once she has solved it, 1-down is the only entry without credit. Her two wrong words keep theirs.
- **A half-written wrong word puts the blame on a right one.** In the grid `CAT`, `O#U`, `WEB`, she writes CAT across and then `PI.` down. She's shown 1-across, which loses its credit. An earlier ticket mended this for the whole word PIG.
- **`blocks` checks her crossing letters for free.** In the grid `CAT`, `ORE`, `WED`, she writes ZZZ, CZZ and CAZ in 1-across, and asks why she's stuck after each. `blocks` goes 3, 2, 1, so it confirms the C and the A. Only 1-across loses its credit.
- **Clearing a solved puzzle wipes out her credit.** She solves one unaided, and clears each entry to do it again. Her record is then `{"types": []}`, and the report has `solved_unaided` 0 for every clue.
- **A retried `POST /join` gets 409 `taken`,** even under the same key, so she has to think of logging in. README.md makes no exception for accounts. Nor does it say that a token lasts 30 days, or that `DELETE /me` needs her password ten minutes after she logs in.

### What else was tried

- Data from three older versions (e19b0fc, edc956d and ccdc78d), each built, given 1,500 random requests, and killed or stopped. Her views, the reports, tokens and retries all carried over, with nothing to undo. Going back after a write is refused, and harms nothing. It was also refused with no new write, once the store had rewritten its log, so the backup that README.md asks for is needed even then.
- A report of 30,000 solvers on the largest grid took 0.45 s, and didn't hold up a write. One solver filled 10,000 daily puzzles, sent 200 `next` at once, and left, with no error and no stall.
- Leaving during 24 writes and nudges, 150 times. No report counted her afterward.
- With files that couldn't grow, a nudge, a reveal, an undo and "why am I stuck" got 507 and gave nothing away. Their retries worked once there was room.
- Data files removed, replaced or emptied while in use. Writes then get 503. One write may still get 200 just after the whole folder is swapped or its files are emptied. After a swap, it's in the old folder.
- A key reused after a reply that was too large to keep, odd keys, names, methods, paths and JSON, control characters in clues, and text that grows under Unicode's normal forms.
