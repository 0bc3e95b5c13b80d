// Puzzles that the other tests share.
import ./puzzle { Puzzle }
import ./submission { Submission }

pub fn ring() -> Submission { Submission { title: "Ring", grid: ["CAT", "O#O", "WEB"] } }

pub fn ring_puzzle() -> Puzzle { ring().to_puzzle("sam") }
