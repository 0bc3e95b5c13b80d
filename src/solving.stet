// The routes for finding a puzzle and filling it in.
import error
import json { Json }
import server/http { Request, Response, SignedIn }
import server/verbs { Verbs }
import ./access
import ./attempt { Attempt }
import ./grid { Label }
import ./moves
import ./puzzle { Puzzle }
import ./state { database }
import ./views { PuzzleView }

pub fn add_routes(edit router: http.Router<Text>) {
  router.read("GET /puzzles", list)
  router.read("GET /puzzles/:id", show)
  router.write("PUT /puzzles/:id/entries/:entry", fill_in)
  router.write("POST /puzzles/:id/undo", undo)
}

type PageSize = Int where 1 <= it <= 200
data Wanted is http.Query { from: Text = "", limit: PageSize = 50 }

data Listing { id: Text, title: Text, width: Int, height: Int }
data Listings { puzzles: List<Listing>, next: Text? }
Listings is Json { writes_null = true }

fn list(_: SignedIn<Text>, request: Request, wanted: Wanted) -> Listings {
  database.read(request, state => {
    page = state.puzzles.all().reversed().page(wanted.from, wanted.limit, (id, puzzle) => {
      Listing { id, title: puzzle.title, width: puzzle.width, height: puzzle.height }
    })

    Listings { puzzles: page.items, next: page.next }
  })
}

fn show(caller: SignedIn<Text>, request: Request, id: Str) -> PuzzleView {
  database.read(request, state => {
    views.of_puzzle(state.puzzle(id), access.viewer_for(caller).attempt(state, id))
  })
}

// Edits the caller's attempt at a puzzle in one change. If `act` fails, nothing is saved.
pub fn change_attempt(
  caller: SignedIn<Text>,
  request: Request,
  id: Str,
  act: fn(Puzzle, edit Attempt) -> Response fails error.Error,
) -> Response {
  database.write(request, caller, (state, tx) => {
    // She's never sent help that isn't saved.
    claim if succeeds { access.Viewer.save(puzzle_id: id) returned _ }

    viewer = access.writer_for(tx)
    original = viewer.attempt(state, id)
    var attempt = copy original
    response = act(state.puzzle(id), edit attempt)
    viewer.save(edit state, id, original, attempt)
    response
  })
}

// This is for a move that replies with the whole puzzle, which may be too large to keep. A retry
// under the same key then gets the puzzle as it is now, and the move isn't made again.
pub fn change_grid(
  caller: SignedIn<Text>,
  request: Request,
  id: Str,
  move: fn(Puzzle, edit Attempt) -> PuzzleView fails error.Error,
) -> Response {
  change_attempt(caller, request, id, (puzzle, attempt) => {
    http.json_of(200, move(puzzle, edit attempt))
  }) catch error.Error { cause: :already_done, .. } {
    http.json_of(200, show(caller, request, id))
  }
}

type Pattern = Text
  where it.bytes.all(byte => byte.is_letter() or byte == '.'),
    "must be letters, with . for an empty square"

data Filling is Json { letters: Pattern }

pub fn fill_in(
  caller: SignedIn<Text>,
  request: Request,
  id: Str,
  entry: Label,
  sent: Filling,
) -> Response {
  claim before moves.fill_in(_, _, named, letters) {
    named.label == entry and letters == sent.letters
  }

  change_grid(caller, request, id, (puzzle, attempt) => {
    moves.fill_in(puzzle, edit attempt, puzzle.entry(entry), sent.letters)
  })
}

pub fn undo(caller: SignedIn<Text>, request: Request, id: Str) -> Response {
  change_grid(caller, request, id, (puzzle, attempt) => moves.undo(puzzle, edit attempt))
}
