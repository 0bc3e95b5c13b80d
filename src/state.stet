// The stored data, and the rules that it follows. Rows are kept in memory, and each change is
// synced to a log on disk before its response is sent.
import error
import server/private_rows { Private }
import server/saved_state { Tx }
import server/store
import ./attempt { Attempt }
import ./puzzle { Puzzle }

pub type State {
  pub puzzles: store.Table<Text, Frozen<Puzzle>> = store.Table(),

  // By solver and puzzle. Only access.stet can look inside a row.
  pub attempts: store.Table<(Text, Text), Private<Attempt>> = store.Table(),
}

pub State is store.Tables

pub const database = saved_state.Database<State>.new()

// Fails with 404 if there's no such puzzle.
pub fn State.puzzle(self, id: Str) -> Frozen<Puzzle> { error.found(@puzzles.get(id)) }

// The library calls this as the member who was removed. Their puzzles stay, since others may be
// partway through them.
pub fn State.remove_member(edit self, edit tx: Tx, _member_id: Str) {
  State { puzzles: _, attempts: _ } = self  // A new table won't compile until it's listed here.
  _ = @attempts.remove_range(:under(tx.user_id))
}

pub State is saved_state.Stored {
  keeps_members = true

  // This runs after every change, whichever route made it. If a rule is broken, nothing is saved.
  fn rules(before: State, after: State, edit tx: Tx) {
    State { puzzles, attempts } = after  // A new table won't compile until it's listed here.

    puzzles_are_fixed = puzzles.all_old_rows(before.puzzles, _ => false)
    tx.guard_rule("a published puzzle never changes", puzzles_are_fixed)

    true_setter = puzzles.all_new_values(before.puzzles, row => row.setter, id => id == tx.user_id)
    tx.guard_rule("a puzzle belongs to the member who submitted it", true_setter)

    only_own = attempts.all_changes(before.attempts, ((solver, _), _, _) => solver == tx.user_id)
      and attempts.all_new_values(before.attempts, row => row.owner, id => id == tx.user_id)
    tx.guard_rule("a solver can change only her own attempts", only_own)
  }
}
