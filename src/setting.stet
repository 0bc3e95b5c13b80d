// The routes for setters.
import json { Json }
import server/http { Created, Reply, Request, Response, SignedIn }
import server/verbs { Verbs }
import ./access { Setter }
import ./report { Report }
import ./state { database }
import ./submission { Submission }

pub fn add_routes(edit router: http.Router<Text>) {
  router.read("GET /puzzles/:id/report", show_report)

  // The largest puzzle has about 1 MB of clues and hints.
  router.with(http.Options { max_body: 2 << 20, cpu: 1s }, group => {
    group.write("POST /puzzles", submit)
  })
}

data Published is Json { id: Text }

fn submit(setter: Setter, request: Request, sent: Submission) -> Response {
  // This is done first, so that other writers don't wait while a large puzzle is checked.
  puzzle = Frozen.of(sent.to_puzzle(setter.member.id))
  database.write(request, setter.member, (state, tx) => {
    id = tx.new_id()
    state.publish(setter, id, puzzle)
    Created(Published { id }).respond()
  })
}

fn show_report(caller: SignedIn<Text>, request: Request, id: Str) -> Report {
  current = database.members()
  database.read(request, state => access.viewer_for(caller).report(state, current, id))
}
