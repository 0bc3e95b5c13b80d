// What a setter sends, and how it becomes a puzzle.
import json { Json }
import ./grid { Grid, Rows }
import ./puzzle { Puzzle, Title }
import ./solution { Solution }

pub data Submission is Json { title: Title, grid: Rows }

pub fn Submission.to_puzzle(self, setter: Str) -> Puzzle {
  filled = Grid { rows: @grid }
  Puzzle {
    setter,
    title: @title,
    width: filled.width(),
    height: filled.height(),
    solution: Solution(filled),
  }
}
