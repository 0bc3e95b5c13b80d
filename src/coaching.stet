// The routes for a solver who wants help.
import error
import format
import json { Json }
import server/http { Request, Response, SignedIn }
import server/verbs { Verbs }
import ./access
import ./attempt { Attempt }
import ./blockers
import ./grid { Label }
import ./puzzle { ClueType, Entry, Puzzle }
import ./record { Record }
import ./solution { Solution }
import ./solving { change_attempt }
import ./state { database }
import ./suggestions
import ./views { EntryView }

pub fn add_routes(edit router: http.Router<Text>) {
  router.read("GET /puzzles/:id/next", suggest)
  router.write("POST /puzzles/:id/nudge", nudge)
  router.write("PUT /puzzles/:id/entries/:entry/hints/:level", give_hint)
  router.write("PUT /puzzles/:id/entries/:entry/revealed/:position", reveal_square)
  router.write("POST /puzzles/:id/stuck", explain_stuck)
  router.read("GET /record", show_record)
}

data Suggestion { entry: format.Flat<EntryView>, filled_crossings: Int, opens: Int }
data Advice { suggestion: Suggestion? }
Advice is Json { writes_null = true }

fn advice(puzzle: Puzzle, attempt: Attempt, record: Record, chosen: Entry?) -> Advice {
  proved require if chosen is some(suggested) { not attempt.has_finished(suggested) }

  entry = chosen else return Advice { suggestion: none }
  suggestions.Prospect { filled_crossings, opens, .. } =
    suggestions.prospect_of(entry, attempt, record)
  view = views.of_entry(puzzle, attempt, entry)
  Advice { suggestion: Suggestion { entry: format.Flat(view), filled_crossings, opens } }
}

fn suggest(caller: SignedIn<Text>, request: Request, id: Str) -> Advice {
  // Only other puzzles are checked, so the choice can't let on whether her letters here are right.
  claim never uses Solution.confirms except [access.Viewer.record]
  claim before access.Viewer.record(_, _, left_out) { left_out == id }

  database.read(request, state => {
    viewer = access.viewer_for(caller)
    (puzzle, attempt) = (state.puzzle(id), viewer.attempt(state, id))
    var record = viewer.record(state, except: id)
    record.add_unchecked(puzzle, attempt)
    advice(puzzle, attempt, record, suggestions.best(puzzle.entries, attempt, record))
  })
}

// Suggests a clue that has a hint left, and gives her the gentlest one.
fn nudge(caller: SignedIn<Text>, request: Request, id: Str) -> Response {
  // Only other puzzles are checked, so the choice can't let on whether her letters here are right.
  claim never uses Solution.confirms except [access.Viewer.record]
  claim before access.Viewer.record(_, _, left_out) { left_out == id }

  // This may read years of puzzles, so it's kept out of the change, which other writers wait for.
  elsewhere = database.read(request, state => access.viewer_for(caller).record(state, except: id))
  change_attempt(caller, request, id, (puzzle, attempt) => {
    var record = copy elsewhere
    record.add_unchecked(puzzle, attempt)
    with_hints = puzzle.entries.filter(entry => attempt.has_hint_left(entry))
    chosen = suggestions.best(with_hints, attempt, record)
    if chosen is some(entry) { attempt.take_next_hint(entry) }
    http.json_of(200, advice(puzzle, attempt, record, chosen))
  })
}

// She names the level, so that a request that's sent twice can't cost her a second hint.
fn give_hint(
  caller: SignedIn<Text>,
  request: Request,
  id: Str,
  entry: Label,
  level: Int,
) -> Response {
  change_attempt(caller, request, id, (puzzle, attempt) => {
    found = puzzle.entry(entry)
    if not (1 <= level <= found.hints.levels()) { fail error.not_found() }
    next = attempt.hint_level(entry) + 1
    if level > next {
      fail error.conflict("hint {next} comes first", code: "hint_out_of_order")
    }

    if level == next { attempt.take_next_hint(found) }
    http.json_of(200, views.of_entry(puzzle, attempt, found))
  })
}

pub fn reveal_square(
  caller: SignedIn<Text>,
  request: Request,
  id: Str,
  entry: Label,
  position: Int,
) -> Response {
  change_attempt(caller, request, id, (puzzle, attempt) => {
    found = puzzle.entry(entry)
    if not (1 <= position <= found.squares.size) { fail error.not_found() }
    square = found.squares[position - 1]
    if not attempt.is_revealed(square) { attempt.reveal_square(puzzle, square) }
    http.json_of(200, views.of_puzzle(puzzle, attempt))
  })
}

// It doesn't say which entries are blocked, since that would point to the wrong squares.
data Explanation { wrong_entry: EntryView?, blocks: Int }
Explanation is Json { writes_null = true }

fn explain_stuck(caller: SignedIn<Text>, request: Request, id: Str) -> Response {
  change_attempt(caller, request, id, (puzzle, attempt) => {
    found = blockers.worst(puzzle, attempt)
      else return http.json_of(200, Explanation { wrong_entry: none, blocks: 0 })

    attempt.tell_wrong(found)
    http.json_of(200, Explanation {
      wrong_entry: views.of_entry(puzzle, attempt, found),
      blocks: blockers.blocked_by(puzzle, attempt, found),
    })
  })
}

data TypeRecord { clue_type: ClueType, tried: Int, solved_unaided: Int }
TypeRecord is Json { clue_type as "type" }

data RecordView is Json { types: List<TypeRecord> }

fn show_record(caller: SignedIn<Text>, request: Request) -> RecordView {
  record = database.read(request, state => access.viewer_for(caller).record(state))
  types = ClueType.all.map(clue_type => {
    tally = record.tally(clue_type)
    TypeRecord { clue_type, tried: tally.tried, solved_unaided: tally.solved_unaided }
  })

  RecordView { types: types.filter(line => line.tried > 0) }
}
