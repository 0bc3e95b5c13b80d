// Finds the wrong entry that's most in a solver's way.
import ./attempt { Attempt }
import ./puzzle { Entry, Puzzle }

// Counts the entries that cross this one at a wrong letter. An unfinished entry isn't blamed for a
// letter that it got from a finished one, or she'd be sent to a clue that she has never tried.
pub fn blocked_by(puzzle: Puzzle, attempt: Attempt, entry: Entry) -> Int {
  claim result == blocked_by_spec(puzzle, attempt, entry)

  is_finished = attempt.has_finished(entry)
  entry.crossings.count(crossing => {
    attempt.is_wrong_at(puzzle, crossing.square)
      and (is_finished or not attempt.has_finished(puzzle.entries[crossing.other]))
  })
}

pub spec fn blocked_by_spec(puzzle: Puzzle, attempt: Attempt, entry: Entry) -> Int {
  entry.crossings.count(crossing => {
    attempt.is_wrong_at_spec(puzzle, crossing.square)
      and (not attempt.has_gap(entry)
        or puzzle.entries.get(crossing.other) is some(other) and attempt.has_gap(other))
  })
}

// The entry at this position is wrong, and comes ahead of each other wrong one.
pub spec fn is_worst(puzzle: Puzzle, attempt: Attempt, at: Int) -> Bool {
  puzzle.entries.get(at) is some(entry)
    and attempt.has_wrong_letter_spec(puzzle, entry)
    and every rival_at, rival in puzzle.entries {
      lead = blocked_by_spec(puzzle, attempt, entry) - blocked_by_spec(puzzle, attempt, rival)
      fewer_gaps = empty_squares_spec(attempt, rival) - empty_squares_spec(attempt, entry)
      more_wrong =
        wrong_letters_spec(puzzle, attempt, entry) - wrong_letters_spec(puzzle, attempt, rival)
      if attempt.has_wrong_letter_spec(puzzle, rival) {
        if lead != 0 {
          lead > 0
        } else if fewer_gaps != 0 {
          fewer_gaps > 0
        } else if more_wrong != 0 {
          more_wrong > 0
        } else {
          at <= rival_at
        }
      }
    }
}

spec fn empty_squares_spec(attempt: Attempt, entry: Entry) -> Int {
  entry.squares.count(square => attempt.is_gap(square))
}

spec fn wrong_letters_spec(puzzle: Puzzle, attempt: Attempt, entry: Entry) -> Int {
  entry.squares.count(square => attempt.is_wrong_at_spec(puzzle, square))
}

fn empty_squares(attempt: Attempt, entry: Entry) -> Int {
  claim result == empty_squares_spec(attempt, entry)

  entry.squares.count(square => not attempt.is_filled(square))
}

fn wrong_letters(puzzle: Puzzle, attempt: Attempt, entry: Entry) -> Int {
  claim result == wrong_letters_spec(puzzle, attempt, entry)

  entry.squares.count(square => attempt.is_wrong_at(puzzle, square))
}

// A tie goes to the entry with the fewest empty squares and then the most wrong letters, which is
// the likeliest to be one that she wrote. After that it goes to the first.
pub fn worst(puzzle: Puzzle, attempt: Attempt) -> Entry? {
  // These settle the result, ties included, which secrecy.stet relies on. So she's never sent to
  // rub out an entry whose letters are all right.
  claim (result is none)
    == every entry in puzzle.entries { not attempt.has_wrong_letter_spec(puzzle, entry) }
  claim if result is some(found) {
    any at, entry in puzzle.entries { identical(entry, found) and is_worst(puzzle, attempt, at) }
  }

  puzzle.entries.filter(entry => attempt.has_wrong_letter(puzzle, entry)).min_by(entry => {
    (
      -blocked_by(puzzle, attempt, entry),
      empty_squares(attempt, entry),
      -wrong_letters(puzzle, attempt, entry),
    )
  })
}
