// The routes for finding a puzzle and filling it in.
import json { Json }
import server/http { Request, SignedIn }
import server/verbs { Verbs }
import ./state { database }
import ./views { PuzzleView }

pub fn add_routes(edit router: http.Router<Text>) {
  router.read("GET /puzzles", list)
  router.read("GET /puzzles/:id", show)
}

type PageSize = Int where 1 <= it <= 200
data Wanted is http.Query { from: Text = "", limit: PageSize = 50 }

data Listing { id: Text, title: Text, width: Int, height: Int }
data Listings { puzzles: List<Listing>, next: Text? }
Listings is Json { writes_null = true }

fn list(_: SignedIn<Text>, request: Request, wanted: Wanted) -> Listings {
  database.read(request, state => {
    page = state.puzzles.all().reversed().page(wanted.from, wanted.limit, (id, puzzle) => {
      Listing { id, title: puzzle.title, width: puzzle.width, height: puzzle.height }
    })

    Listings { puzzles: page.items, next: page.next }
  })
}

fn show(_: SignedIn<Text>, request: Request, id: Str) -> PuzzleView {
  database.read(request, state => views.of_puzzle(state.puzzle(id)))
}
