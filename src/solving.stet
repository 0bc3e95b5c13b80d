// The routes for finding a puzzle and filling it in.
import json { Json }
import server/http { Request, Response, SignedIn }
import server/verbs { Verbs }
import ./grid { Label }
import ./moves
import ./saving
import ./state { database }
import ./views { Listing, Listings, PuzzleView }

pub fn add_routes(edit router: http.Router<Text>) {
  router.read("GET /puzzles", list)
  router.read("GET /puzzles/:id", show)
  router.write("PUT /puzzles/:id/entries/:entry", fill_in)
  router.write("POST /puzzles/:id/undo", undo)
}

type PageSize = Int where 1 <= it <= 200
data Wanted is http.Query { from: Text = "", limit: PageSize = 50 }

fn list(_: SignedIn<Text>, request: Request, wanted: Wanted) -> Listings {
  database.read(request, state => {
    page = state.puzzles.all().reversed().page(wanted.from, wanted.limit, (id, puzzle) => {
      Listing { id, title: puzzle.title, width: puzzle.width, height: puzzle.height }
    })

    Listings { puzzles: page.items, next: page.next }
  })
}

fn show(caller: SignedIn<Text>, request: Request, id: Str) -> PuzzleView {
  saving.load_view(caller, request, id)
}

type Pattern = Text
  where it.bytes.all(byte => byte.is_letter() or byte == '.'),
    "must be letters, with . for an empty square"

data Filling is Json { letters: Pattern }

pub fn fill_in(
  caller: SignedIn<Text>,
  request: Request,
  id: Str,
  entry: Label,
  sent: Filling,
) -> Response {
  claim before moves.fill_in(_, _, named, letters) {
    named.label == entry and letters == sent.letters
  }

  saving.move_and_send_puzzle(caller, request, id, (puzzle, attempt) => {
    moves.fill_in(puzzle, edit attempt, puzzle.entry(entry), sent.letters)
  })
}

pub fn undo(caller: SignedIn<Text>, request: Request, id: Str) -> Response {
  saving.move_and_send_puzzle(caller, request, id, (puzzle, attempt) => {
    moves.undo(puzzle, edit attempt)
  })
}
