// The routes for setters.
import json { Json }
import server/http { Created, Reply, Request, Response, SignedIn }
import server/verbs { Verbs }
import ./state { database }
import ./submission { Submission }

pub fn add_routes(edit router: http.Router<Text>) {
  // The largest puzzle has about 1 MB of clues and hints.
  router.with(http.Options { max_body: 2 << 20, cpu: 1s }, group => {
    group.write("POST /puzzles", submit)
  })
}

data Published is Json { id: Text }

fn submit(caller: SignedIn<Text>, request: Request, sent: Submission) -> Response {
  // This is done first, so that other writers don't wait while a large puzzle is checked.
  puzzle = Frozen.of(sent.to_puzzle(caller.id))
  database.write(request, caller, (state, tx) => {
    id = tx.new_id()
    state.puzzles.insert(id, puzzle)
    Created(Published { id }).respond()
  })
}
