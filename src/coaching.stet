// The routes for a solver who wants help.
import error
import json { Json }
import server/http { Request, Response, SignedIn }
import server/verbs { Verbs }
import ./access
import ./attempt { Attempt }
import ./grid { Label }
import ./moves { Advice }
import ./puzzle { ClueType, Puzzle }
import ./record { Record }
import ./solution { Solution }
import ./solving { change_attempt, change_grid }
import ./state { database }
import ./views { AboutEntry }

pub fn add_routes(edit router: http.Router<Text>) {
  router.read("GET /puzzles/:id/next", suggest)
  router.write("POST /puzzles/:id/nudge", nudge)
  router.write("PUT /puzzles/:id/entries/:entry/passed", pass_on)
  router.write("DELETE /puzzles/:id/entries/:entry/passed", take_pass_back)
  router.write("PUT /puzzles/:id/entries/:entry/hints/:level", give_hint)
  router.write("PUT /puzzles/:id/entries/:entry/revealed/:position", reveal_square)
  router.write("POST /puzzles/:id/stuck", explain_stuck)
  router.read("GET /record", show_record)
}

fn suggest(caller: SignedIn<Text>, request: Request, id: Str) -> Advice {
  // The choice can't let on whether her letters are right, in any puzzle.
  claim never uses Solution.confirms

  // The move counts this puzzle itself.
  claim before access.Viewer.record(_, _, left_out) { left_out == id }

  // What she has finished is judged by her attempt at this puzzle.
  claim before moves.suggest(_, given, _) {
    any access.Viewer.attempt(_, _, opened) returned hers {
      opened == id and identical(given, hers)
    }
  }

  database.read(request, state => {
    viewer = access.viewer_for(caller)
    moves.suggest(state.puzzle(id), viewer.attempt(state, id), viewer.record(state, except: id))
  })
}

// This is for a move that replies with one entry. Once memory is short, the store keeps only 2,000
// bytes for a retry. So it keeps the reply with its texts blank, and they're put back to send it.
fn change_entry<R: AboutEntry + Json + Owned>(
  caller: SignedIn<Text>,
  request: Request,
  id: Str,
  move: fn(Puzzle, edit Attempt) -> R fails error.Error,
) -> Response {
  kept = change_attempt(caller, request, id, (puzzle, attempt) => {
    var reply = move(puzzle, edit attempt)
    reply.edit_entry(view => view.blank_texts())
    http.json_of(200, reply)
  })

  // A version from before passing kept its replies whole, with no `passed`.
  body = kept.bytes() else panic("a move's reply has no token")
  var reply = json.decode<R>(body) catch _ { return kept }

  state = database.state()
  (puzzle, attempt) = (state.puzzle(id), access.viewer_for(caller).attempt(state, id))
  reply.edit_entry(view => {
    // Her hints are only gone if she has just left.
    if attempt.hint_level(view.entry) < view.hints.size { fail error.new(401) }
    view.restore_texts(puzzle.entry(view.entry), attempt)
  })

  response = http.json_of(200, reply)
  if kept.is_repeat { response.as_repeat() } else { response }
}

// This is for a move that replies with a suggestion. It's given her record from her other puzzles.
fn change_and_advise(
  caller: SignedIn<Text>,
  request: Request,
  id: Str,
  move: fn(Puzzle, edit Attempt, Record) -> Advice fails error.Error,
) -> Response {
  // The move counts this puzzle itself.
  claim before access.Viewer.record(_, _, left_out) { left_out == id }

  // This may read years of puzzles, so it's kept out of the change, which other writers wait for.
  elsewhere = database.read(request, state => access.viewer_for(caller).record(state, except: id))
  change_entry(caller, request, id, (puzzle, attempt) => move(puzzle, edit attempt, elsewhere))
}

pub fn nudge(caller: SignedIn<Text>, request: Request, id: Str) -> Response {
  // The choice can't let on whether her letters are right, in any puzzle.
  claim never uses Solution.confirms

  change_and_advise(caller, request, id, (puzzle, attempt, record) => {
    moves.nudge(puzzle, edit attempt, record)
  })
}

pub fn pass_on(caller: SignedIn<Text>, request: Request, id: Str, entry: Label) -> Response {
  claim never uses Solution.confirms
  claim before moves.pass_on(_, _, named, _) { named.label == entry }

  change_and_advise(caller, request, id, (puzzle, attempt, record) => {
    moves.pass_on(puzzle, edit attempt, puzzle.entry(entry), record)
  })
}

pub fn take_pass_back(caller: SignedIn<Text>, request: Request, id: Str, entry: Label) -> Response {
  claim never uses Solution.confirms
  claim before moves.take_pass_back(_, _, named, _) { named.label == entry }

  change_and_advise(caller, request, id, (puzzle, attempt, record) => {
    moves.take_pass_back(puzzle, edit attempt, puzzle.entry(entry), record)
  })
}

pub fn give_hint(
  caller: SignedIn<Text>,
  request: Request,
  id: Str,
  entry: Label,
  level: Int,
) -> Response {
  claim before moves.take_hint(_, _, named, asked) { named.label == entry and asked == level }

  change_entry(caller, request, id, (puzzle, attempt) => {
    moves.take_hint(puzzle, edit attempt, puzzle.entry(entry), level)
  })
}

pub fn reveal_square(
  caller: SignedIn<Text>,
  request: Request,
  id: Str,
  entry: Label,
  position: Int,
) -> Response {
  claim before moves.reveal_square(_, _, named, asked) {
    named.label == entry and asked == position
  }

  change_grid(caller, request, id, (puzzle, attempt) => {
    moves.reveal_square(puzzle, edit attempt, puzzle.entry(entry), position)
  })
}

pub fn explain_stuck(caller: SignedIn<Text>, request: Request, id: Str) -> Response {
  change_entry(caller, request, id, (puzzle, attempt) => moves.ask_why(puzzle, edit attempt))
}

data TypeRecord { clue_type: ClueType, tried: Int, solved_unaided: Int }
TypeRecord is Json { clue_type as "type" }

data RecordView is Json { types: List<TypeRecord> }

fn show_record(caller: SignedIn<Text>, request: Request) -> RecordView {
  claim never uses Solution.confirms

  record = database.read(request, state => access.viewer_for(caller).record(state))
  types = ClueType.all.map(clue_type => {
    tally = record.tally(clue_type)
    TypeRecord { clue_type, tried: tally.tried, solved_unaided: tally.solved_unaided }
  })

  RecordView { types: types.filter(line => line.tried > 0) }
}
