import random
import ./party { Walkers }

fn begun(seed: Int, walkers: Walkers) -> Round {
  var rng = random.new(seed)
  Round(Party(edit rng, walkers))
}

// The player keeps up one turn for a number of ticks.
data Swing { turn: Turn, ticks: SwingTicks }
type SwingTicks = Int where 1 <= it <= 30

// Repeats the swings to fill a whole round.
fn turns_of(swings: [Swing]) -> List<Turn> {
  turns = swings.flat_map(swing => List.filled(swing.ticks, swing.turn)) + [Turn.still]
  List.filled_by(last_tick, tick => turns[tick % turns.size])
}

test "the roll call places everyone, and clears nobody" (seed: u32) {
  round = begun(seed, 3)
  for guest in Guest.all {
    expect round.notebook.cloud(guest).keys() == [round.truth().place(guest)]
    expect round.notebook.suspects.has(guest)
  }
}

test "the notebook holds the truth all round" (seed: u32, walkers: Walkers, swings: [Swing]) {
  var round = begun(seed, walkers)
  for turn in turns_of(swings) {
    round.advance(turn)
    truth = round.truth()
    expect Guest.all.all(guest => round.notebook.could_be_at(guest, truth.place(guest)))
    expect round.notebook.suspects.has(truth.thief)
  }

  expect round.is_over() and round.time_left() == 0s
}

test "someone who had only the looks and a watch would write the same notebook" {
  var round = begun(each(0..3), 3)
  var other = copy round.notebook
  for turn in turns_of([Swing { turn: :clockwise, ticks: 9 }, Swing { turn: :still, ticks: 14 }]) {
    round.advance(turn)
    if round.tick % 6 == 0 { other.spread() }
    other.record(round.look)
    expect other == round.notebook
  }
}

test "a face takes 0.8 seconds at first, and 2 seconds by the end" {
  expect beam.full_exposure.ceil_div(brightness_at(0)) == 8
  expect beam.full_exposure.ceil_div(brightness_at(last_tick)) == 20
}

test "a beam that never stops never shows a face" {
  var round = begun(each(0..3), 6)
  while not round.is_over() {
    round.advance(:clockwise)
    expect not round.look.sights.any((_, sight) => sight is :face(_, _))
  }
}
