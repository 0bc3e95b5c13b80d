// The routes for a solver who wants help.
import server/http { Request, Response, SignedIn }
import server/verbs { Verbs }
import ./access
import ./grid { Label }
import ./moves
import ./saving
import ./solution { Solution }
import ./state { database }
import ./views { Advice, RecordView }

pub fn add_routes(edit router: http.Router<Text>) {
  router.read("GET /puzzles/:id/next", suggest)
  router.write("POST /puzzles/:id/nudge", nudge)
  router.write("PUT /puzzles/:id/entries/:entry/passed", pass_on)
  router.write("DELETE /puzzles/:id/entries/:entry/passed", take_pass_back)
  router.write("PUT /puzzles/:id/entries/:entry/hints/:level", give_hint)
  router.write("PUT /puzzles/:id/entries/:entry/revealed/:position", reveal_square)
  router.write("POST /puzzles/:id/stuck", explain_stuck)
  router.read("GET /record", show_record)
}

fn suggest(caller: SignedIn<Text>, request: Request, id: Str) -> Advice {
  // The choice can't let on whether her letters are right, in any puzzle.
  claim never uses Solution.confirms

  // The move counts this puzzle itself.
  claim before access.Viewer.record(_, _, left_out) { left_out == id }

  // What she has finished is judged by her attempt at this puzzle.
  claim before moves.suggest(_, given, _) {
    any access.Viewer.attempt(_, _, opened) returned hers {
      opened == id and identical(given, hers)
    }
  }

  database.read(request, state => {
    viewer = access.viewer_for(caller)
    moves.suggest(state.puzzle(id), viewer.attempt(state, id), viewer.record(state, except: id))
  })
}

pub fn nudge(caller: SignedIn<Text>, request: Request, id: Str) -> Response {
  // The choice can't let on whether her letters are right, in any puzzle.
  claim never uses Solution.confirms

  saving.move_and_send_advice(caller, request, id, (puzzle, attempt, record) => {
    moves.nudge(puzzle, edit attempt, record)
  })
}

pub fn pass_on(caller: SignedIn<Text>, request: Request, id: Str, entry: Label) -> Response {
  claim never uses Solution.confirms
  claim before moves.pass_on(_, _, named, _) { named.label == entry }

  saving.move_and_send_advice(caller, request, id, (puzzle, attempt, record) => {
    moves.pass_on(puzzle, edit attempt, puzzle.entry(entry), record)
  })
}

pub fn take_pass_back(caller: SignedIn<Text>, request: Request, id: Str, entry: Label) -> Response {
  claim never uses Solution.confirms
  claim before moves.take_pass_back(_, _, named, _) { named.label == entry }

  saving.move_and_send_advice(caller, request, id, (puzzle, attempt, record) => {
    moves.take_pass_back(puzzle, edit attempt, puzzle.entry(entry), record)
  })
}

pub fn give_hint(
  caller: SignedIn<Text>,
  request: Request,
  id: Str,
  entry: Label,
  level: Int,
) -> Response {
  claim before moves.take_hint(_, _, named, asked) { named.label == entry and asked == level }

  saving.move_and_send_entry(caller, request, id, (puzzle, attempt) => {
    moves.take_hint(puzzle, edit attempt, puzzle.entry(entry), level)
  })
}

pub fn reveal_square(
  caller: SignedIn<Text>,
  request: Request,
  id: Str,
  entry: Label,
  position: Int,
) -> Response {
  claim before moves.reveal_square(_, _, named, asked) {
    named.label == entry and asked == position
  }

  saving.move_and_send_puzzle(caller, request, id, (puzzle, attempt) => {
    moves.reveal_square(puzzle, edit attempt, puzzle.entry(entry), position)
  })
}

pub fn explain_stuck(caller: SignedIn<Text>, request: Request, id: Str) -> Response {
  saving.move_and_send_entry(caller, request, id, (puzzle, attempt) => {
    moves.ask_why(puzzle, edit attempt)
  })
}

fn show_record(caller: SignedIn<Text>, request: Request) -> RecordView {
  claim never uses Solution.confirms

  views.of_record(database.read(request, state => access.viewer_for(caller).record(state)))
}
