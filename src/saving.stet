// How a move is saved, and what a retry of it is sent.
//
// The store keeps the reply to a request that has an Idempotency-Key, and answers a retry with it
// instead of making the move again. But it keeps no reply of over 16 KiB, which `main` sets, or of
// over 2,000 bytes once memory is short. So:
// - A whole puzzle is kept if it fits, and otherwise a retry gets the puzzle as it is now.
// - A reply about one entry is kept with its texts blank, so that it always fits. They're put back
//   each time that it's sent. round_trip.stet proves that this loses nothing.
import error
import json { Json }
import server/http { Request, Response, SignedIn }
import ./access
import ./attempt { Attempt }
import ./puzzle { Entry, Puzzle }
import ./record { Record }
import ./state { database }
import ./views { Advice, EntryView, Explanation, PuzzleView }

pub fn load_view(caller: SignedIn<Text>, request: Request, id: Str) -> PuzzleView {
  database.read(request, state => {
    views.of_puzzle(state.puzzle(id), access.viewer_for(caller).attempt(state, id))
  })
}

pub fn move_and_send_puzzle(
  caller: SignedIn<Text>,
  request: Request,
  id: Str,
  move: fn(Puzzle, edit Attempt) -> PuzzleView fails error.Error,
) -> Response {
  move_and_save(caller, request, id, (puzzle, attempt) => {
    http.json_of(200, move(puzzle, edit attempt))
  }) catch error.Error { cause: :already_done, .. } {
    // This is a retry, and the first reply was too large to keep.
    http.json_of(200, load_view(caller, request, id))
  }
}

pub fn move_and_send_entry<R: AboutEntry + Json + Owned>(
  caller: SignedIn<Text>,
  request: Request,
  id: Str,
  move: fn(Puzzle, edit Attempt) -> R fails error.Error,
) -> Response {
  kept = move_and_save(caller, request, id, (puzzle, attempt) => {
    var reply = move(puzzle, edit attempt)
    reply.edit_entry(view => blank_texts(edit view))
    http.json_of(200, reply)
  })

  var reply = decode_kept<R>(kept) else return kept
  load_texts(caller, id, edit reply)
  response = http.json_of(200, reply)
  if kept.is_repeat { response.as_repeat() } else { response }
}

// The move is given her record from her other puzzles.
pub fn move_and_send_advice(
  caller: SignedIn<Text>,
  request: Request,
  id: Str,
  move: fn(Puzzle, edit Attempt, Record) -> Advice fails error.Error,
) -> Response {
  // The move counts this puzzle itself.
  claim before access.Viewer.record(_, _, left_out) { left_out == id }

  // This may read years of puzzles, so it's kept out of the change, which other writers wait for.
  elsewhere = database.read(request, state => access.viewer_for(caller).record(state, except: id))
  move_and_send_entry(caller, request, id, (puzzle, attempt) => {
    move(puzzle, edit attempt, elsewhere)
  })
}

// Edits the caller's attempt at a puzzle in one change. If the move fails, nothing is saved. For a
// retry, the move isn't made, and this returns the reply that was kept.
fn move_and_save(
  caller: SignedIn<Text>,
  request: Request,
  id: Str,
  move: fn(Puzzle, edit Attempt) -> Response fails error.Error,
) -> Response {
  database.write(request, caller, (state, tx) => {
    // She's never sent help that isn't saved.
    claim if succeeds { access.Viewer.save(puzzle_id: id) returned _ }

    viewer = access.writer_for(tx)
    original = viewer.attempt(state, id)
    var attempt = copy original
    response = move(state.puzzle(id), edit attempt)
    viewer.save(edit state, id, original, attempt)
    response
  })
}

// Returns none for a reply from a version before passing, which has no `passed`. That version kept
// its replies whole, so they can be sent as they are.
fn decode_kept<R: Json + Owned>(kept: Response) -> R? {
  body = kept.bytes() else panic("a move's reply has no token")
  json.decode<R>(body) catch _ { return none }
}

// Fails with 401 if she has left since the move was saved, as her hints are then gone.
fn load_texts<R: AboutEntry>(caller: SignedIn<Text>, id: Str, edit reply: R) {
  state = database.state()
  (puzzle, attempt) = (state.puzzle(id), access.viewer_for(caller).attempt(state, id))
  reply.edit_entry(view => {
    has_left = attempt.hint_level(view.entry) < view.hints.size
    if has_left { fail error.new(401) }
    restore_texts(edit view, puzzle.entry(view.entry), attempt)
  })
}

// The setter's texts are most of a view, and they never change.
pub fn blank_texts(edit view: EntryView) {
  view.clue = ""
  view.hints = List.filled(view.hints.size, "")
}

// `attempt` may be a later one, since it still has every hint that she has taken.
pub fn restore_texts(edit view: EntryView, entry: Entry, attempt: Attempt) {
  require view.hints.size <= attempt.hint_level(entry.label)

  // It tells her nothing new about her letters, and shows no further hint.
  claim identical(view, EntryView { ..old view, clue: view.clue, hints: view.hints })
  claim view.hints.size == (old view.hints).size

  view.clue = entry.clue
  view.hints = attempt.hints_taken(entry)[..view.hints.size]
}

// A reply that shows at most one entry.
pub trait AboutEntry {
  edit_entry(edit self, change: fn(edit EntryView) fails error.Error) fails error.Error
}

pub EntryView is AboutEntry {
  fn edit_entry(edit self, change: fn(edit EntryView) fails error.Error) { change(edit self) }
}

pub Advice is AboutEntry {
  fn edit_entry(edit self, change: fn(edit EntryView) fails error.Error) {
    if edit @suggestion is some(sent) { change(edit sent.entry.value) }
  }
}

pub Explanation is AboutEntry {
  fn edit_entry(edit self, change: fn(edit EntryView) fails error.Error) {
    if edit @wrong_entry is some(view) { change(edit view) }
  }
}
