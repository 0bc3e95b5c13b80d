// The stored data, and the rules that it follows. Rows are kept in memory, and each change is
// synced to a log on disk before its response is sent.
import error
import server/private_rows { Private }
import server/saved_state { Tx }
import server/store
import ./access { Setter }
import ./attempt { Attempt }
import ./puzzle { Puzzle }

const max_clues_per_setter = 200_000
const max_attempts_per_solver = 10_000

pub data PuzzleIndexes { clues_set_by: store.Index<Text> }

pub PuzzleIndexes is store.Indexes<Text, Frozen<Puzzle>> {
  fn add_keys(edit self, _id: Text, puzzle: Frozen<Puzzle>) {
    @clues_set_by.add_amount(puzzle.setter, puzzle.entries.size)
  }
}

pub data AttemptIndexes { puzzle: store.Index<Text> }

pub AttemptIndexes is store.Indexes<(Text, Text), Private<Attempt>> {
  fn add_keys(edit self, key: (Text, Text), _row: Private<Attempt>) { @puzzle.add(key.1) }
}

pub type State {
  pub readonly puzzles: store.Table<Text, Frozen<Puzzle>, store.InMemory, PuzzleIndexes> =
    store.Table(),

  // By solver and puzzle. Only access.stet can look inside a row.
  pub attempts: store.Table<(Text, Text), Private<Attempt>, store.InMemory, AttemptIndexes> =
    store.Table(),
}

pub State is store.Tables

pub const database = saved_state.Database<State>.new()

// Fails with 404 if there's no such puzzle.
pub fn State.puzzle(self, id: Str) -> Frozen<Puzzle> { error.found(@puzzles.get(id)) }

// This is the only way to add a puzzle, so no route can skip the check that makes a Setter.
pub fn State.publish(edit self, _by: Setter, id: Str, puzzle: Frozen<Puzzle>) {
  @puzzles.insert(id, puzzle)
}

// The library calls this as the member who was removed. Their puzzles stay, since others may be
// partway through them.
pub fn State.remove_member(edit self, edit tx: Tx, _member_id: Str) {
  require has_left(tx)

  State { puzzles: _, attempts: _ } = self  // A new table won't compile until it's listed here.
  _ = @attempts.remove_range(:under(tx.user_id))
}

pub State is saved_state.Stored {
  keeps_members = true

  // This runs after every change, whichever route made it. If a rule is broken, nothing is saved.
  // All but those that use `guard_rule` are also proved for every route.
  fn rules(before: State, after: State, edit tx: Tx) {
    State { puzzles, attempts } = after  // A new table won't compile until it's listed here.

    // This is `prove_rule` written out. Without a `proved require` of its own, this function would
    // be asked to prove the other rules itself, and couldn't leave them to the routes.
    is_kept = tx.keeps_rule(
      "a published puzzle never changes",
      puzzles.all_old_rows(before.puzzles, _ => false),
    )
    proved require is_kept

    tx.guard_rule(
      "a puzzle belongs to the member who submitted it",
      puzzles.all_new_values(before.puzzles, row => row.setter, id => id == tx.user_id),
    )

    prove_rule(
      edit tx,
      "a solver can change only her own attempts",
      attempts.all_changes(before.attempts, ((solver, _), _, _) => solver == tx.user_id)
        and attempts.all_new_values(before.attempts, row => row.owner, id => id == tx.user_id),
    )

    prove_rule(
      edit tx,
      "hints come one level at a time",
      all_steps(before, after, tx, (_, earlier, later) => later.is_within_one_hint_of(earlier)),
    )

    prove_rule(
      edit tx,
      "a revealed square stays revealed",
      all_steps(before, after, tx, (_, earlier, later) => later.keeps_reveals_of(earlier)),
    )

    prove_rule(
      edit tx,
      "being told that an entry is wrong is permanent",
      all_steps(before, after, tx, (_, earlier, later) => later.keeps_told_wrong_of(earlier)),
    )

    prove_rule(
      edit tx,
      "a pass ends when its entry's letters or hints change",
      all_steps(before, after, tx, (puzzle, earlier, later) => {
        not later.has_stale_pass(earlier, puzzle.entries)
      }),
    )

    prove_rule(
      edit tx,
      "a pass is remembered after it ends",
      all_steps(before, after, tx, (_, earlier, later) => later.keeps_ever_passed_of(earlier)),
    )

    // Starting again would wipe out the help that she has had.
    prove_rule(
      edit tx,
      "an attempt is kept until its solver leaves",
      attempts.all_changes(before.attempts, (_, _, saved) => saved is not none) or has_left(tx),
    )

    // A report counts everyone who has an attempt, so a new one has to differ from an empty grid.
    prove_rule(
      edit tx,
      "an attempt starts with a letter, help or a pass",
      all_steps(before, after, tx, (_, earlier, later) => later != earlier),
    )

    // A request may break these two. They have messages, so it gets 409 and not 500.
    tx.guard_rule(
      "a setter's clues are within the quota",
      puzzles.sum_by(it => it.clues_set_by, tx.user_id) <= max_clues_per_setter,
      message: "You have submitted too many clues.",
    )

    tx.guard_rule(
      "a solver's attempts are within the quota",
      attempts.count_under(tx.user_id) <= max_attempts_per_solver,
      message: "You have started too many puzzles.",
    )
  }
}

// Checks the rule at each save, as `guard_rule` does. `stet prove` also fails if any route could
// break it.
inline fn prove_rule(edit tx: Tx, name: Literal, holds: Bool) {
  is_kept = tx.keeps_rule(name, holds)
  proved require is_kept
}

fn has_left(tx: Tx) -> Bool { tx.members.get(tx.user_id) is none }

// Tests each of the writer's attempts that a change saves, as it was and as it is. A new one starts
// from an empty grid.
fn all_steps(
  before: State,
  after: State,
  tx: Tx,
  is_allowed: fn(Puzzle, Attempt, Attempt) -> Bool,
) -> Bool {
  writer = access.writer_for(tx)
  after.attempts.all_changes(before.attempts, ((_, puzzle_id), _, saved) => {
    row = saved else return true
    later = writer.read(row) else return false
    (puzzle, earlier) = (before.puzzle(puzzle_id), writer.attempt(before, puzzle_id)) catch _ {
      return false  // There's no such puzzle.
    }

    is_allowed(puzzle, earlier, later)
  })
}
