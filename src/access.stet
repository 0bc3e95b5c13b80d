// Who may publish, and who may see what. Every member may solve any puzzle, but an attempt is its
// solver's alone.
import error
import settings
import server/http
import server/members { Members }
import server/private_rows { Private, Reader }
import server/saved_state { Tx }
import server/verbs
import ./attempt { Attempt }
import ./record { Record }
import ./report { Report }
import ./setter_key { SetterKey }
import ./state { State }

// A member who may publish.
pub check Setter { pub readonly member: http.SignedIn<Text> }

pub data Asked { request: http.Request }

// This runs before the puzzle is read, and for a retry too.
pub Setter is verbs.Caller<Text> {
  checks = ["setter_key"]

  fn admit(take by: http.SignedIn<Text>, given: Asked, edit _tx: verbs.NoDatabase) -> Setter {
    claim succeeds == SetterKey.admits returned true

    // A header that can't be read, as when it's sent twice, is no key.
    sent = given.request.header_bytes("setter-key") catch error.Error { status: 400, .. } { none }
    if not settings.Given<SetterKey>.get().admits(sent) {
      fail error.forbidden("publishing needs the right Setter-Key header", code: "setter_key")
    }

    Setter { member: by }
  }
}

// Who is asking. The field is private, so that handlers can't read a row themselves.
pub check Viewer { reader: Reader }

pub fn viewer_for(caller: http.SignedIn<Text>) -> Viewer {
  claim result.reader.owner == caller.id

  Viewer { reader: private_rows.read_as(caller.id) }
}

// Who a change is for, which a handler can't set.
pub fn writer_for(tx: Tx) -> Viewer {
  claim result.reader.owner == tx.user_id

  Viewer { reader: private_rows.read_as(tx.user_id) }
}

// Returns none for someone else's attempt.
pub fn Viewer.read(self, stored: Private<Attempt>) -> Attempt? {
  claim if result is not none { stored.owner == @reader.owner }

  stored.read(@reader)
}

pub spec fn Viewer.has_saved(self, state: State, puzzle_id: Str, attempt: Attempt) -> Bool {
  state.attempts.row((@reader.owner, puzzle_id)) is some(row)
    and row.read(@reader) is some(saved)
    and identical(saved, attempt)
}

// Returns an empty grid if the viewer hasn't started this puzzle, and fails if there isn't one.
pub fn Viewer.attempt(self, state: State, puzzle_id: Str) -> Attempt {
  // `State.rules` compares each save with this, so they'd mean nothing if it missed her row.
  claim if state.attempts.row((@reader.owner, puzzle_id)) is not none {
    succeeds and @has_saved(state, puzzle_id, result)
  } else {
    if succeeds {
      every mark in result.marks { mark is :empty }
    }
  }

  stored =
    state.attempts.get((@reader.owner, puzzle_id)) else return Attempt(state.puzzle(puzzle_id))
  @read(stored) else panic("an attempt is stored under its solver's id")
}

// Saves nothing if the attempt is still as it was loaded.
pub fn Viewer.save(
  self,
  edit state: State,
  puzzle_id: Str,
  loaded: Attempt,
  take attempt: Attempt,
) {
  claim attempt == loaded or @has_saved(state, puzzle_id, attempt)

  if attempt == loaded { return }
  state.attempts.put((@reader.owner, puzzle_id), Private(@reader.owner, attempt))
}

// `except` is the id of a puzzle to leave out.
pub fn Viewer.record(self, state: State, except: Str? = none) -> Record {
  claim before State.puzzle(_, opened) { except != opened }

  var record = Record()
  for (_, puzzle_id) in state.attempts.all().under(@reader.owner).keys() {
    if except == puzzle_id[..] { continue }
    record.add(state.puzzle(puzzle_id), @attempt(state, puzzle_id))
  }

  record
}

// Only a puzzle's setter may see its report. Their own trial run isn't counted.
pub fn Viewer.report(self, state: State, current: Members, puzzle_id: Str) -> Report {
  claim if succeeds {
    state.puzzles.row(puzzle_id) is some(row) and row.setter == @reader.owner
  }

  puzzle = state.puzzle(puzzle_id)
  if puzzle.setter != @reader.owner {
    fail error.forbidden("only its setter may see this", code: "not_setter")
  }

  var report = Report(puzzle)
  for row in state.attempts.all_with_key(it => it.puzzle, puzzle_id) {
    stored = row.value()
    if stored.owner == puzzle.setter { continue }

    // A member's attempts are deleted in the background, a little after she has left.
    if current.get(stored.owner) is none { continue }
    attempt = stored.read(private_rows.read_as(stored.owner)) else panic("an owner can read a row")
    report.add(puzzle, attempt)
  }

  report
}
