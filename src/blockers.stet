// Finds the wrong entry that's most in a solver's way.
import ./attempt { Attempt }
import ./puzzle { Entry, Puzzle }

// Counts the entries that cross this one at a wrong letter. An unfinished entry isn't blamed for a
// letter that it got from a finished one, or she'd be sent to a clue that she has never tried.
pub fn blocked_by(puzzle: Puzzle, attempt: Attempt, entry: Entry) -> Int {
  is_finished = attempt.has_finished(entry)
  entry.crossings.count(crossing => {
    attempt.is_wrong_at(puzzle, crossing.square)
      and (is_finished or not attempt.has_finished(puzzle.entries[crossing.other]))
  })
}

// A tie goes to the entry with the fewest empty squares, which is the likeliest to be one that she
// wrote, and then to the first.
pub fn worst(puzzle: Puzzle, attempt: Attempt) -> Entry? {
  claim (result is none) == puzzle.entries.all(entry => not attempt.has_mistake(puzzle, entry))
  claim if result is some(found) {
    puzzle.entries.has(found) and attempt.has_mistake(puzzle, found)
  }

  claim if result is some(found) {
    every entry in puzzle.entries {
      if attempt.has_mistake(puzzle, entry) {
        blocked_by(puzzle, attempt, entry) <= blocked_by(puzzle, attempt, found)
      }
    }
  }

  // She's never sent to rub out an entry whose letters are all right.
  claim if result is some(found) {
    any square in found.squares {
      attempt.marks[square] is :entered(letter) and letter != puzzle.solution.letter_at(square)
    }
  }

  puzzle.entries.filter(entry => attempt.has_mistake(puzzle, entry)).min_by(entry => {
    empty_squares = entry.squares.count(square => not attempt.is_filled(square))
    (-blocked_by(puzzle, attempt, entry), empty_squares)
  })
}
