// The routes for setters.
import json { Json }
import server/http { Created, Reply, Request, Response, SignedIn }
import server/verbs { Verbs }
import ./state { database }
import ./submission { Submission }

pub fn add_routes(edit router: http.Router<Text>) { router.write("POST /puzzles", submit) }

data Published is Json { id: Text }

fn submit(caller: SignedIn<Text>, request: Request, sent: Submission) -> Response {
  database.write(request, caller, (state, tx) => {
    id = tx.new_id()
    state.puzzles.insert(id, sent.to_puzzle(tx.user_id))
    Created(Published { id }).respond()
  })
}
