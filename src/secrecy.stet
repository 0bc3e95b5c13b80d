// Proves that the answers reach a solver in just two ways: whether a letter of hers is right, and a
// square that she asks to see. Nothing calls this code.
//
// Each proof makes one move on a puzzle, and again on its twin, which has any other answers. A new
// function in moves.stet needs one too.
import error
import ./attempt { Attempt }
import ./blockers
import ./moves
import ./puzzle { ClueType, Entry, Puzzle }
import ./record { Record }
import ./solution { Solution }
import ./views

// What she's told, and the attempt that's saved.
type Outcome<T> = replied(T, Attempt) | refused(error.Error)

inline fn outcome<T>(
  take attempt: Attempt,
  move: fn(edit Attempt) -> T fails error.Error,
) -> Outcome<T> {
  reply = move(edit attempt) catch refusal { return :refused(refusal) }
  :replied(reply, attempt)
}

spec fn saves_the_same<T>(first: Outcome<T>, second: Outcome<T>) -> Bool {
  if first is :replied(_, one) and second is :replied(_, other) {
    identical(one, other)
  } else {
    true
  }
}

// Each letter that she has entered is right in both puzzles, or wrong in both.
spec fn has_same_wrong_letters(attempt: Attempt, puzzle: Puzzle, twin: Puzzle) -> Bool {
  every square: Size {
    attempt.is_wrong_at_spec(puzzle, square) == attempt.is_wrong_at_spec(twin, square)
  }
}

spec fn solves_just_one(attempt: Attempt, puzzle: Puzzle, twin: Puzzle) -> Bool {
  attempt.has_solved_all_spec(puzzle) != attempt.has_solved_all_spec(twin)
}

pub fn suggestion_hides_answers(
  puzzle: Puzzle,
  solution: Solution,
  attempt: Attempt,
  record: Record,
) -> ProofOnly<Bool> fails nothing {
  claim result

  twin = Puzzle { ..puzzle, solution }
  (first, second) = (moves.suggest(puzzle, attempt, record), moves.suggest(twin, attempt, record))
  proof_only(identical(first, second))
}

pub fn nudge_hides_answers(
  puzzle: Puzzle,
  solution: Solution,
  attempt: Attempt,
  record: Record,
) -> ProofOnly<Bool> fails nothing {
  claim result

  twin = Puzzle { ..puzzle, solution }
  (first, second) = (nudged(puzzle, attempt, record), nudged(twin, attempt, record))
  proof_only(identical(first, second))
}

// As a function that edits nothing, it's known to depend only on the fields that it reads.
fn nudged(puzzle: Puzzle, attempt: Attempt, record: Record) -> Outcome<views.Advice> {
  outcome(attempt, own => moves.nudge(puzzle, edit own, record))
}

pub fn pass_hides_answers(
  puzzle: Puzzle,
  solution: Solution,
  attempt: Attempt,
  entry: Entry,
  record: Record,
) -> ProofOnly<Bool> fails nothing {
  claim result

  twin = Puzzle { ..puzzle, solution }
  first = outcome(attempt, own => moves.pass_on(puzzle, edit own, entry, record))
  second = outcome(attempt, own => moves.pass_on(twin, edit own, entry, record))
  proof_only(identical(first, second))
}

pub fn taking_back_hides_answers(
  puzzle: Puzzle,
  solution: Solution,
  attempt: Attempt,
  entry: Entry,
  record: Record,
) -> ProofOnly<Bool> fails nothing {
  claim result

  twin = Puzzle { ..puzzle, solution }
  first = outcome(attempt, own => moves.take_pass_back(puzzle, edit own, entry, record))
  second = outcome(attempt, own => moves.take_pass_back(twin, edit own, entry, record))
  proof_only(identical(first, second))
}

pub fn hint_hides_answers(
  puzzle: Puzzle,
  solution: Solution,
  attempt: Attempt,
  entry: Entry,
  level: Int,
) -> ProofOnly<Bool> fails nothing {
  claim result

  twin = Puzzle { ..puzzle, solution }
  first = outcome(attempt, own => moves.take_hint(puzzle, edit own, entry, level))
  second = outcome(attempt, own => moves.take_hint(twin, edit own, entry, level))
  proof_only(identical(first, second))
}

pub fn view_hides_answers(puzzle: Puzzle, solution: Solution, attempt: Attempt) -> ProofOnly<Bool>
    fails nothing {
  claim result

  twin = Puzzle { ..puzzle, solution }
  (first, second) = (views.of_puzzle(puzzle, attempt), views.of_puzzle(twin, attempt))
  proof_only(solves_just_one(attempt, puzzle, twin) or identical(first, second))
}

pub fn filling_hides_answers(
  puzzle: Puzzle,
  solution: Solution,
  attempt: Attempt,
  entry: Entry,
  letters: Str,
) -> ProofOnly<Bool> fails nothing {
  claim result

  twin = Puzzle { ..puzzle, solution }
  first = outcome(attempt, own => moves.fill_in(puzzle, edit own, entry, letters))
  second = outcome(attempt, own => moves.fill_in(twin, edit own, entry, letters))
  prove saves_the_same(first, second)
  spec may_differ = first is :replied(_, written) and solves_just_one(written, puzzle, twin)
  proof_only(may_differ or identical(first, second))
}

pub fn undo_hides_answers(puzzle: Puzzle, solution: Solution, attempt: Attempt) -> ProofOnly<Bool>
    fails nothing {
  claim result

  twin = Puzzle { ..puzzle, solution }
  first = outcome(attempt, own => moves.undo(puzzle, edit own))
  second = outcome(attempt, own => moves.undo(twin, edit own))
  prove saves_the_same(first, second)
  if first is :replied(_, saved) { _ = view_hides_answers(puzzle, solution, saved) }
  spec may_differ = first is :replied(_, undone) and solves_just_one(undone, puzzle, twin)
  proof_only(may_differ or identical(first, second))
}

pub fn reveal_hides_other_answers(
  puzzle: Puzzle,
  solution: Solution,
  attempt: Attempt,
  entry: Entry,
  position: Int,
) -> ProofOnly<Bool> fails nothing {
  claim result

  twin = Puzzle { ..puzzle, solution }
  first = outcome(attempt, own => moves.reveal_square(puzzle, edit own, entry, position))
  second = outcome(attempt, own => moves.reveal_square(twin, edit own, entry, position))
  spec asked_differs = entry.squares.get(position - 1) is some(asked) and any letter: u8 {
    puzzle.solution.has(asked, letter) != solution.has(asked, letter)
  }

  spec may_differ = first is :replied(_, shown) and solves_just_one(shown, puzzle, twin)
  proof_only(asked_differs or may_differ or identical(first, second))
}

pub fn explanation_hides_answers(
  puzzle: Puzzle,
  solution: Solution,
  attempt: Attempt,
) -> ProofOnly<Bool> fails nothing {
  claim result

  twin = Puzzle { ..puzzle, solution }
  proof same_wrong_letters_have_same_worst(puzzle, solution, attempt)
  first = outcome(attempt, own => moves.ask_why(puzzle, edit own))
  second = outcome(attempt, own => moves.ask_why(twin, edit own))
  prove if has_same_wrong_letters(attempt, puzzle, twin) {
    identical(blockers.worst(puzzle, attempt), blockers.worst(twin, attempt))
  }

  proof_only(not has_same_wrong_letters(attempt, puzzle, twin) or identical(first, second))
}

// The order of blame leaves no ties, and is the same in both puzzles.
proof fn same_wrong_letters_have_same_worst(puzzle: Puzzle, solution: Solution, attempt: Attempt) {
  spec twin = Puzzle { ..puzzle, solution }
  claim if has_same_wrong_letters(attempt, puzzle, twin) {
    every at in 0..puzzle.entries.size {
      every twin_at in 0..puzzle.entries.size {
        if blockers.is_worst(puzzle, attempt, at) and blockers.is_worst(twin, attempt, twin_at) {
          at == twin_at
        }
      }
    }
  }
}

pub fn record_hides_answers(
  puzzle: Puzzle,
  solution: Solution,
  attempt: Attempt,
  record: Record,
  clue_type: ClueType,
) -> ProofOnly<Bool> fails nothing {
  claim result

  twin = Puzzle { ..puzzle, solution }
  var first = copy record, second = copy record
  first.add(puzzle, attempt)
  second.add(twin, attempt)
  proof_only(first.tally(clue_type) == second.tally(clue_type))
}
