// A crossword coach. accounts.stet, setting.stet, solving.stet and coaching.stet have its routes.
// moves.stet says what each of a solver's moves does, and saving.stet how it's saved and retried.
//
// What must never happen, and what stops it:
// - A solver is shown a letter that she didn't enter or ask for. The claims below limit who reads a
//   Solution, and secrecy.stet proves that her replies don't give it away.
// - She skips a level of hint. It's proved in `State.rules` that no route lets her.
// - A revealed square counts as unaided. `Attempt.solved_unaided` claims that it doesn't, and
//   `State.rules` keeps the square revealed.
// - Help that she has had is forgotten, or a report counts someone who never started. `State.rules`
//   rules out both.
// - Her record, a suggestion or a nudge lets on whether her letters are right. A claim below lists
//   all that may check them.
// - A finished entry is suggested. `moves.advice` can't be given one.
// - She's sent to a passed clue while there's another to try. `moves.suggest` claims otherwise.
// - A pass outlasts a change to its entry's letters or hints. `State.rules` refuses that.
// - A pass ends early. Each move claims which passes it leaves, and claims below limit what else
//   can end one.
// - Passing changes her letters, her hints or her credit, or tells her whether a letter is right.
//   Its two moves claim that they change only her passes, and secrecy.stet covers their replies.
// - An undo straight after a write doesn't give her back her grid. round_trip.stet proves that it
//   does.
// - An undo changes a square that her last write didn't. `moves.fill_in` claims what's remembered,
//   `moves.undo` that only that goes back, and the other moves that they leave it alone.
// - An undo takes back a square that she has had revealed since. `State.rules` keeps it revealed.
// - Someone else sees or changes her letters. access.stet and `State.rules` refuse that.
// - She's told that a right entry is wrong, or is shown a wrong one ahead of a worse one.
//   `blockers.worst` claims that she isn't.
// - A move that was refused is made when it's sent again under its key. `main` has the store keep
//   refusals, and scenes/rides.tests retries every kind of move.
// - A retry loses the entry that her first reply named, or checks her letters again. The reply is
//   kept in a form that always fits, and `saving.restore_texts` only puts its texts back.
// - A member fills the store with the replies that are kept for retries. `main` limits their size
//   and their number.
// - Someone publishes without the setter key. `State.publish` needs an `access.Setter`.
// - The setter key is sent, logged or stored. package.stet lets only setter_key.stet read it.

import cores
import settings
import system
import server/auth
import server/config
import server/http
import server/members
import server/private_rows
import server/saved_state
import ./access
import ./accounts
import ./attempt { Attempt }
import ./coaching
import ./hints { Hints }
import ./moves
import ./round_trip
import ./secrecy
import ./setter_key { SetterKey }
import ./setting
import ./solution { Solution }
import ./solving
import ./state { database }
import ./submission { Submission }
import ./views

// An attempt can only be read for its solver, or counted in a report for its puzzle's setter.
// That takes these two claims and those in access.stet.
claim never uses private_rows.read_as except [
  access.viewer_for,
  access.writer_for,
  access.Viewer.report,
]

claim never uses private_rows.Private.read_for_index

// A hint's text can only be read through an attempt that has taken it.
claim never uses Hints.up_to except [Attempt.hints_taken]

// The answers can only be compared with a letter that she has entered, or be revealed a square at a
// time by the route that's for that.
claim never uses Solution.confirms except [Attempt.is_wrong_at]
claim never uses Solution.letter_at except [Attempt.reveal_square]
claim never uses Attempt.reveal_square except [moves.reveal_square]
claim never uses moves.reveal_square except [coaching.reveal_square]

// Her letters are checked only to say that a puzzle is solved, when she asks why she's stuck, and
// for the setter's report. Anything else that checked them would let her test a guess unasked.
claim never uses Attempt.is_wrong_at except [views.of_puzzle, moves.ask_why, access.Viewer.report]

claim never uses moves.ask_why except [coaching.explain_stuck]

// A guess can't be made into a Solution, to be compared with the real one.
claim never uses Solution.new except [Submission.to_puzzle]

// No other route can try letters or take hints, even on a copy of her attempt that it doesn't save.
claim never uses Attempt.write except [solving.fill_in]
claim never uses Attempt.take_next_hint except [coaching.give_hint, coaching.nudge]

// Only a write gives her something to undo, and only she undoes it.
claim never uses Attempt.remember_write_since except [moves.fill_in]
claim never uses Attempt.undo_write except [moves.undo]
claim never uses moves.undo except [solving.undo]

// Only she makes a pass or takes it back. Otherwise it takes a hint or a letter to end one.
claim never uses Attempt.pass_on except [coaching.pass_on]

claim never uses Attempt.end_pass except [
  Attempt.pass_on,
  coaching.take_pass_back,
  Attempt.take_next_hint,
]

claim never uses Attempt.end_passes_changed_since except [
  moves.fill_in,
  moves.undo,
  moves.reveal_square,
]

fn add_routes(edit router: http.Router<Text>) {
  accounts.add_routes(edit router)
  setting.add_routes(edit router)
  solving.add_routes(edit router)
  coaching.add_routes(edit router)
  router.health("/healthz", () => true)
}

fn sign_in(request: http.SignInRequest) -> auth.SignIn<Text> {
  members.identify_caller(request, database.members())
}

// HOSTS lists the names that the server answers to, and DATA is the folder for its data. If
// SETTER_KEY is set, a member needs it to publish.
fn main() {
  system.private_file_modes()  // so that this machine's other users can't read what it saves
  host = settings.host("HOST") else "127.0.0.1"
  port = settings.port("PORT") else 8080
  key = SetterKey.from_settings()

  http_config = http.Config {
    max_body: 65_536,
    max_kept_response: 16_384,  // A larger view of a puzzle is made afresh for a retry.
    logged_params: ["id"],      // The log shows each write's :id, so it mustn't be a secret.
  }

  // Check the settings first, since opening the data may upgrade it, and that can't be undone.
  http_config.validate(host)
  store_options = saved_state.Options {
    max_idempotency_keys_per_caller: 10_000,
    keep_rejections_for: 24h,
  }

  with saved_state.Store = database.open(store_options), settings.Given = settings.give(key) {
    // Up to four cores serve requests. They share what's provided above, and each has its own
    // copy of anything that's created inside this call.
    cores.each(config.core_count(port), _ => {
      http.serve(
        host,
        port,
        http_config,
        sign_in,
        http.coded_errors,
        add_routes,
        store: database.upkeep(),
      )
    })
  }
}
