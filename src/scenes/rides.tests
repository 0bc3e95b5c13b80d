// Rides of many drawn moves, which are judged by a plain model, by a twin puzzle with other
// answers, or by retrying each move.
import random { Rng }
import server/scenarios { power_loss, start, wait }
import ../model { Model, Step }
import ../paper { Paper, Shape }
import ../scenes { with_server }
import ../tunnel { Tunnel }
import ../twins { Twins }

with scenarios

const full_grid: List<Text> = ["CAB", "ORE", "WET"]
const wide_grid: List<Text> = ["CRAFT#", "O#XEON", "WOE#WE"]
const tall_grid: List<Text> = ["#SO", "APT", "TA#", "ORB", "M#E"]

fn paper_for(seed: Int) -> Paper { Paper([full_grid, wide_grid, tall_grid][seed % 3]) }

// After the steps, Ann finishes today's puzzle.
fn ride(papers: [Paper; 2], steps: [Step]) {
  with_server(() => {
    var expected = Model(papers)
    for step in steps { expected.play(step) }
    for word in 0..papers[0].words.size {
      expected.play(Step { member: :ann, day: :today, word: u8(word), action: :write([:right; 6]) })
    }
  })
}

fn long_ride(seed: Int, length: Size, draw: fn(edit Rng) -> Step) {
  var rng = random.new(seed)
  ride([paper_for(seed), paper_for(seed + 1)], List.filled_by(length, _ => draw(edit rng)))
}

test "any ride agrees with a pencil-and-paper model" (shape: Shape, steps: List<Step>) {
  set_time_limit(120s)
  drawn = Paper(shape.rows())
  ride([if drawn.words.is_empty() { Paper(wide_grid) } else { drawn }, Paper(full_grid)], steps)
}

test "long rides agree with the model too" {
  set_time_limit(120s)
  long_ride(seed: each(0..21), length: 80, draw: model.draw_step)
}

test "rides that are full of passes agree with the model" {
  set_time_limit(120s)
  long_ride(seed: each(0..15), length: 160, draw: model.draw_stuck_step)
}

test "rides that are full of undos agree with the model" {
  set_time_limit(120s)
  long_ride(seed: each(0..15), length: 120, draw: model.draw_bumpy_step)
}

test "no ride tells her anything about the squares that she hasn't asked about" {
  set_time_limit(120s)
  seed = each(0..21)
  var rng = random.new(seed)
  printed = paper_for(seed)
  squares = printed.words.flat_map(word => copy word.squares)
  secret = List.filled_by(1 + seed % 7, _ => squares[rng.below(squares.size)])
  var steps = List.filled_by(60, _ => model.draw_step(edit rng))
  match each(0..3) {
    0 => {}
    1 => steps = List.filled_by(60, _ => model.draw_stuck_step(edit rng))
    else => steps = List.filled_by(60, _ => model.draw_bumpy_step(edit rng))
  }

  with_server(() => {
    pair = Twins(printed, secret)
    for step in steps { pair.play(step) }
  })
}

test "for a day, any move that's retried gets its first reply and changes nothing" {
  set_time_limit(120s)
  seed = each(0..9)
  var rng = random.new(seed)
  with_server(() => {
    var tunnel = Tunnel(paper_for(seed))

    // Few of the drawn steps get 404, as this one does.
    tunnel.play(Step { member: :ann, day: :today, word: 0, action: :hint(6) }, edit rng)
    for _ in 0..40 {
      tunnel.play(model.draw_bumpy_step(edit rng), edit rng)
      tunnel.play(model.draw_stuck_step(edit rng), edit rng)
    }

    expect tunnel.statuses() == Set.of([200, 400, 404, 409])
    wait(23h + 59m)
    power_loss()
    start([])
    tunnel.retry_all()
  })
}
