// A plain model of one solver on one grid, written from the rules. It calls none of the server's
// code, and only compares itself with the replies.
import json
import random { Rng }
import server/scenarios { Reply, TestClient }
import ./grid { Rows }
import ./scenes { fill_in, show_square, take_hint }

pub const rows: Rows = ["CAB", "ORE", "WET"]
const answers = "CABOREWET"

pub table Word | label: Str | squares: [Int; 3] {
  cab          | "1-across" | [0, 1, 2]
  cow          | "1-down"   | [0, 3, 6]
  are          | "2-down"   | [1, 4, 7]
  bet          | "3-down"   | [2, 5, 8]
  ore          | "4-across" | [3, 4, 5]
  wet          | "5-across" | [6, 7, 8]
}

pub type Stroke = right | wrong | blank
pub type OneToThree = Int where 1 <= it <= 3

pub type Step =
  | write(Word, [Stroke; 3])
  | hint(Word, OneToThree)
  | show(Word, OneToThree)
  | nudge
  | ask_why

// Mostly writing, and mostly right, so that entries get solved before help has touched them all.
pub fn draw_step(edit rng: Rng) -> Step {
  word = Word.all[rng.below(6)]
  strokes = [Stroke.right, :right, :right, :wrong, :blank, :blank]
  match rng.below(12) {
    0 => :hint(word, rng.below(3) + 1)
    1 => :show(word, rng.below(3) + 1)
    2 => :nudge
    3 => :ask_why
    else => :write(word, [strokes[rng.below(6)], strokes[rng.below(6)], strokes[rng.below(6)]])
  }
}

pub data Model {
  letters: [u8; 9] = ['.'; 9],
  shown: [Bool; 9] = [false; 9],
  hints: [Int; 6] = [0; 6],
  blamed: [Bool; 6] = [false; 6],
}

pub fn Model.play(edit self, step: Step, solver: TestClient, path: Str) {
  match step {
    :write(word, strokes) => @write(word, strokes, solver, path)
    :hint(word, level) => {
      status = if level > 2 { 404 } else if level > @hints[Int(word)] + 1 { 409 } else { 200 }
      expect take_hint(solver, path, word.label, level).status() == status
      if status == 200 { @hints[Int(word)] = max(@hints[Int(word)], level) }
    }
    :show(word, position) => {
      expect show_square(solver, path, word.label, position).status() == 200
      square = word.squares[position - 1]
      @letters[square] = answers[square]
      @shown[square] = true
    }
    :nudge => {
      fair = Word.all.filter(word => not @is_full(word) and @hints[Int(word)] < 2)
      reply = solver.post("{path}/nudge", "")
      if one_of(fair, reply, "suggestion") is some(word) { @hints[Int(word)] += 1 }
    }
    :ask_why => {
      wrong = Word.all.filter(word => word.squares.any(square => @is_wrong(square)))
      worst = wrong.filter(word => wrong.all(other => @blocks(other) <= @blocks(word)))
      reply = solver.post("{path}/stuck", "")
      if one_of(worst, reply, "wrong_entry") is some(word) {
        expect reply.int_at("blocks") == @blocks(word)
        @blamed[Int(word)] = true
      }
    }
  }
}

fn Model.write(edit self, word: Word, strokes: [Stroke; 3], solver: TestClient, path: Str) {
  var written = @letters, sent = ""
  for at, square in word.squares {
    written[square] = match strokes[at] {
      :right => answers[square]
      :wrong => 'Z'
      :blank => '.'
    }

    sent.push(written[square])
    if @shown[square] and strokes[at] is :blank { written[square] = answers[square] }
  }

  is_refused = word.squares.any(square => @shown[square] and written[square] == 'Z')
  expect fill_in(solver, path, word.label, sent).status() == if is_refused { 409 } else { 200 }
  if not is_refused { @letters = written }
}

pub fn Model.compare(self, solver: TestClient, path: Str) {
  reply = solver.get(path)
  expect reply.json_at("grid") == json.encode(@letters.chunks(3).map(row => row.utf8_lossy()))
  expect reply.json_at("solved") == "{@letters.utf8_lossy() == answers}"
  for at, count in @hints { expect reply.int_at("entries.{at}.hints.size") == count }

  _ = one_of(Word.all.filter(word => not @is_full(word)), solver.get("{path}/next"), "suggestion")

  record = solver.get("/record")
  credited = if record.int_at("types.size") == 0 {
    0
  } else {
    record.int_at("types.0.solved_unaided")
  }

  expect credited == Word.all.count(word => @is_own_work(word))
}

// Expects the reply's field to name one of these words, or to be null if there are none.
fn one_of(words: [Word], reply: Reply, field: Str) -> Word? {
  expect (reply.json_at(field) == "null") == words.is_empty()
  if words.is_empty() { return none }
  named = words.first_where(word => word.label == reply.text_at("{field}.entry"))
  expect named is not none
  named
}

fn Model.is_full(self, word: Word) -> Bool { word.squares.all(square => @letters[square] != '.') }

fn Model.is_wrong(self, square: Int) -> Bool { @letters[square] == 'Z' }

fn Model.blocks(self, word: Word) -> Int {
  Word.all.count(other => {
    other != word
      and word.squares.any(square => other.squares.has(square) and @is_wrong(square))
      and not (@is_full(other) and not @is_full(word))
  })
}

fn Model.is_own_work(self, word: Word) -> Bool {
  word.squares.all(square => @letters[square] == answers[square] and not @shown[square])
    and @hints[Int(word)] == 0
    and not @blamed[Int(word)]
}
