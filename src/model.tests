// A plain model of three members and two puzzles, written from the rules. It calls none of the
// server's code, and expects each reply word for word.
import json { Json }
import random { Rng }
import server/scenarios { TestClient }
import ./paper { Paper, Word, clue_types }
import ./scenes {
  fill_in, pass_on, publish_paper, refusal, show_square, sign_up, take_hint, take_pass_back,
}
import ./sheet { Sheet }

// Sam sets both puzzles.
pub type Member = ann | bo | sam
pub type Day = today | yesterday

pub type Stroke = right | wrong | blank
pub type Ordinal = Int where 1 <= it <= 6

pub type Action =
  | write([Stroke; 6])
  | hint(Ordinal)
  | show(Ordinal)
  | nudge
  | ask_why
  | pass
  | take_back
  | undo

// `word` wraps round to fit the puzzle.
pub data Step { member: Member, day: Day, word: u8, action: Action }

// Mostly writing, and mostly right, so that entries get solved before help has touched them all.
pub fn draw_step(edit rng: Rng) -> Step {
  var strokes = [Stroke.right; 6]
  for edit stroke in strokes {
    stroke = [Stroke.right, :right, :right, :right, :wrong, :blank][rng.below(6)]
  }

  action: Action = match rng.below(12) {
    0 => :hint(rng.below(3) + 1)
    1 => :show(rng.below(4) + 1)
    2 | 3 => :nudge
    4 | 5 => :ask_why
    else => :write(strokes)
  }

  member = [Member.ann, :ann, :ann, :ann, :ann, :ann, :bo, :sam][rng.below(8)]
  day = [Day.today, :today, :today, :yesterday][rng.below(4)]
  Step { member, day, word: u8(rng.below(256)), action }
}

// Mostly passing, so that she runs out of entries that aren't passed.
pub fn draw_stuck_step(edit rng: Rng) -> Step {
  step = draw_step(edit rng)
  match rng.below(12) {
    0..=2 => step
    3 => Step { ..step, action: :take_back }
    4 => Step { ..step, action: :nudge }
    else => Step { ..step, action: :pass }
  }
}

// Often undoing, with reveals and passes between a write and its undo.
pub fn draw_bumpy_step(edit rng: Rng) -> Step {
  step = draw_step(edit rng)
  match rng.below(12) {
    0..=2 => Step { ..step, action: :undo }
    3 | 4 => Step { ..step, action: :pass }
    5 => Step { ..step, action: :show(rng.below(3) + 1) }
    else => step
  }
}

// `sheets` is by member and then by day.
pub type Model {
  clients: List<TestClient>,
  paths: List<Text>,
  sheets: List<List<Sheet>>,
  turn: Int = 0,
}

// Signs up the members, and publishes a paper for each day.
pub fn Model.new(papers: [Paper; 2]) -> Model {
  clients = Member.all.map(member => sign_up(member.name))
  paths = papers.map(paper => publish_paper(clients[Int(Member.sam)], paper))
  Model { clients, paths, sheets: Member.all.map(_ => papers.map(paper => Sheet(paper))) }
}

// Takes the step, and then reads all that it could have changed.
pub fn Model.play(edit self, step: Step) {
  (member, day) = (Int(step.member), Int(step.day))
  (solver, path, other) = (@clients[member], @paths[day], copy @sheets[member][1 - day])
  var sheet = copy @sheets[member][day]
  word = copy sheet.paper.words[step.word % sheet.paper.words.size]
  @turn += 1
  match step.action {
    :write(strokes) => write(edit sheet, word, strokes, solver, path)
    :undo => undo(edit sheet, solver, path)
    :hint(level) => hint(edit sheet, word, level, solver, path)
    :show(position) => show(edit sheet, word, position, solver, path)
    :nudge => nudge(edit sheet, other, solver, path)
    :ask_why => ask_why(edit sheet, solver, path)
    :pass => pass(edit sheet, word, @turn, other, solver, path)
    :take_back => {
      sheet.drop_pass(word)
      expect take_pass_back(solver, path, word.label).body == next_reply(sheet, other)
    }
  }

  if sheet.letters.any(letter => letter.is_letter())
      or not sheet.hinted.is_empty()
      or not sheet.ever_passed.is_empty() {
    sheet.has_started = true
  }

  expect solver.get(path).body == sheet.view()
  expect solver.get("{path}/next").body == next_reply(sheet, other)
  expect solver.get("/record").json_at("types") == record([sheet, other])

  @sheets[member][day] = sheet
  solvers = [Member.ann, :bo].map(each => copy @sheets[Int(each)][day])
  expect @clients[Int(Member.sam)].get("{path}/report").body == report(solvers)
}

fn write(edit sheet: Sheet, word: Word, strokes: [Stroke; 6], solver: TestClient, path: Str) {
  var written = copy sheet.letters, sent = ""
  for at, square in word.squares {
    answer = sheet.paper.answers[square]
    written[square] = match strokes[at] {
      :right => answer
      :wrong => 'Z'
      :blank => '.'
    }

    sent.push(written[square])
    if sheet.shown.has(square) and strokes[at] is :blank { written[square] = answer }
  }

  reply = fill_in(solver, path, word.label, sent)
  if sheet.shown.any(square => written[square] == 'Z') {
    expect reply.status() == 409
  } else {
    if written != sheet.letters { sheet.before_write = sheet.letters }
    sheet.set_letters(written)
    expect reply.status() == 200 and reply.body == sheet.view()
  }
}

// Only a reveal can have changed the grid since her last write.
fn undo(edit sheet: Sheet, solver: TestClient, path: Str) {
  reply = scenes.undo(solver, path)
  var restored = sheet.before_write.take() else {
    expect refusal(reply) == "409 nothing_to_undo"
    return
  }

  for square in sheet.shown { restored[square] = sheet.paper.answers[square] }
  sheet.set_letters(restored)
  expect reply.status() == 200 and reply.body == sheet.view()
}

fn hint(edit sheet: Sheet, word: Word, level: Int, solver: TestClient, path: Str) {
  (reply, next) = (take_hint(solver, path, word.label, level), sheet.hints(word) + 1)
  status = if level > word.hints.size { 404 } else if level > next { 409 } else { 200 }
  expect reply.status() == status
  if status != 200 { return }
  if level == next { sheet.add_hint(word) }
  expect reply.body == json.encode(sheet.word_view(word))
}

fn show(edit sheet: Sheet, word: Word, position: Int, solver: TestClient, path: Str) {
  reply = show_square(solver, path, word.label, position)
  expect reply.status() == if position <= word.squares.size { 200 } else { 404 }
  square = word.squares.get(position - 1) else return
  var written = copy sheet.letters
  written[square] = sheet.paper.answers[square]
  sheet.set_letters(written)
  sheet.shown.push(square)
  expect reply.body == sheet.view()
}

fn nudge(edit sheet: Sheet, other: Sheet, solver: TestClient, path: Str) {
  open = sheet.paper.words.filter(
    word => not sheet.is_full(word) and sheet.hints(word) < word.hints.size
  )
  first = open.filter(word => sheet.is_passed(word) and sheet.hints(word) == 0)
  second = open.filter(word => not sheet.is_passed(word))
  third = sheet.oldest_passes_first(open).sorted_by(word => sheet.hints(word))
  chosen = best(first, sheet, other) else best(second, sheet, other) else copy third.first()
  if chosen is some(word) { sheet.add_hint(word) }
  expect scenes.nudge(solver, path).body == advice(sheet, chosen)
}

fn pass(edit sheet: Sheet, word: Word, turn: Int, other: Sheet, solver: TestClient, path: Str) {
  reply = pass_on(solver, path, word.label)
  if sheet.is_full(word) {
    expect refusal(reply) == "409 finished"
  } else {
    sheet.passed_at[word.label] = turn
    sheet.ever_passed.push(word.label)
    expect reply.status() == 200 and reply.body == next_reply(sheet, other)
  }
}

fn next_reply(sheet: Sheet, other: Sheet) -> Text {
  open = sheet.paper.words.filter(word => not sheet.is_full(word))
  if open.all(word => sheet.is_passed(word)) {
    advice(sheet, sheet.oldest_passes_first(open).first())
  } else {
    advice(sheet, best(open.filter(word => not sheet.is_passed(word)), sheet, other))
  }
}

fn ask_why(edit sheet: Sheet, solver: TestClient, path: Str) {
  reply = scenes.ask_why(solver, path)
  wrong = sheet.paper.words.filter(word => word.squares.any(square => sheet.is_wrong(square)))
  ranked =
    wrong.sorted_by(word => (-sheet.blocks(word), sheet.gaps(word), -sheet.wrong_letters(word)))
  [worst, ..] = ranked else {
    expect reply.body == `{"wrong_entry":null,"blocks":0}`
    return
  }

  sheet.blamed.push(worst.label)
  view = json.encode(sheet.word_view(worst))
  expect reply.body == "\{\"wrong_entry\":{view},\"blocks\":{sheet.blocks(worst)}}"
}

// `other` is her sheet for the puzzle that isn't in hand.
fn best(words: [Word], sheet: Sheet, other: Sheet) -> Word? {
  open = words.filter(word => not sheet.is_full(word))
  open.sorted_by(word => -score(word, sheet, other)).first()
}

fn score(word: Word, sheet: Sheet, other: Sheet) -> Int {
  earlier = tally([other], word.clue_type)
  here = sheet.paper.words.filter(each => each.clue_type == word.clue_type and sheet.is_full(each))
  tried = earlier.tried + here.size
  unaided = earlier.solved_unaided + here.count(each => not sheet.was_helped(each))

  shown = sheet.suggestion(word)
  500 * shown.filled_crossings / word.squares.size
    + 300 * (unaided + 1) / (tried + 2)
    + 200 * shown.opens / (shown.opens + 2)
}

fn advice(sheet: Sheet, chosen: Word?) -> Text {
  "\{\"suggestion\":{json.encode(chosen.map(word => sheet.suggestion(word)))}}"
}

data Tally { clue_type: Text, tried: Int = 0, solved_unaided: Int = 0 }
Tally is Json { clue_type as "type" }

fn tally(sheets: [Sheet], clue_type: Str) -> Tally {
  var total = Tally { clue_type }
  for sheet in sheets {
    words = sheet.paper.words.filter(word => word.clue_type == clue_type)
    total.tried += words.count(word => sheet.is_full(word) or sheet.was_helped(word))
    total.solved_unaided += words.count(word => sheet.is_full(word) and not sheet.was_helped(word))
  }

  total
}

fn record(sheets: [Sheet]) -> Text {
  json.encode(clue_types.map(clue_type => tally(sheets, clue_type)).filter(line => line.tried > 0))
}

data ReportLine {
  entry: Text,
  clue: Text,
  clue_type: Text,
  solved_unaided: Int,
  needed_help: Int,
  took_hint: List<Int>,
  had_reveal: Int,
  told_wrong: Int,
  passed: Int,
}

ReportLine is Json { clue_type as "type" }
data Report is Json { solvers: Int, clues: List<ReportLine> }

fn report(sheets: [Sheet]) -> Text {
  clues = sheets[0].paper.words.map(word => ReportLine {
    entry: word.label,
    clue: word.clue(),
    clue_type: word.clue_type,
    solved_unaided: sheets.count(sheet => sheet.solved_unaided(word)),
    needed_help: sheets.count(sheet => sheet.was_helped(word)),
    took_hint: List.filled_by(word.hints.size, at => sheets.count(sheet => sheet.hints(word) > at)),
    had_reveal: sheets.count(sheet => sheet.has_shown(word)),
    told_wrong: sheets.count(sheet => sheet.blamed.has(word.label)),
    passed: sheets.count(sheet => sheet.ever_passed.has(word.label)),
  })

  json.encode(Report { solvers: sheets.count(sheet => sheet.has_started), clues })
}
