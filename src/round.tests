import ./party { Walkers, planned }

// The whole case: the thief, and where everyone is at each step.
pub fn story_of(round: Round) -> List<Scene> {
  List.filled_by(last_step + 1, step => round.party.scene(step))
}

// The player keeps up one turn for a number of ticks.
data Swing { turn: Turn, ticks: SwingTicks }
type SwingTicks = Int where 1 <= it <= 30

// Repeats the swings to fill a whole round.
fn turns_of(swings: [Swing]) -> List<Turn> {
  turns = swings.flat_map(swing => List.filled(swing.ticks, swing.turn)) + [Turn.still]
  List.filled_by(last_tick, tick => turns[tick % turns.size])
}

test "the roll call places everyone, and clears nobody" (seed: u32) {
  round = Round(planned(seed, 3))
  for guest in Guest.all {
    expect round.notebook.cloud(guest).keys() == [round.truth().place(guest)]
    expect round.notebook.suspects.has(guest)
  }
}

test "the notebook holds the truth all round" (seed: u32, walkers: Walkers, swings: [Swing]) {
  var round = Round(planned(seed, walkers))
  for turn in turns_of(swings) {
    round.advance(turn)
    truth = round.truth()
    expect Guest.all.all(guest => round.notebook.could_be_at(guest, truth.place(guest)))
    expect round.notebook.suspects.has(truth.thief)
  }

  expect round.is_over() and round.time_left() == 0s
}

test "someone who had only the looks and a watch would write the same notebook" {
  var round = Round(planned(each(0..3), 3))
  var other = copy round.notebook
  for turn in turns_of([Swing { turn: :clockwise, ticks: 9 }, Swing { turn: :still, ticks: 14 }]) {
    round.advance(turn)
    if round.tick % 6 == 0 { other.spread() }
    other.record(round.look)
    expect other == round.notebook
  }
}

test "the beam is brightest on the first tick, and dimmest as the power returns" {
  expect beam.full_exposure.ceil_div(brightness_at(0)) == 8
  expect beam.full_exposure.ceil_div(brightness_at(last_tick)) == 20
}

// Plays a round from chair to chair, and lists how many ticks each face took, in order.
fn face_times(seed: Int) -> List<Int> {
  var round = Round(planned(seed, 3)), waits = [0; guests.guest_count], times = List<Int>()
  for turn in turns_of([Swing { turn: :clockwise, ticks: 3 }, Swing { turn: :still, ticks: 20 }]) {
    round.advance(turn)
    for i, guest in Guest.all {
      sight = round.look.sights.get(round.truth().place(guest))
      if sight is some(:face(_, _)) and waits[i] > 0 { times.push(waits[i] + 1) }
      waits[i] = if sight is some(:silhouette) { waits[i] + 1 } else { 0 }
    }
  }

  times
}

test "in play, faces slow down steadily from 0.8 seconds to 1.7" {
  rounds = List.filled_by(6, seed => face_times(seed))
  expect rounds.all(times => times.is_sorted())
  all_times = rounds.flat_map(times => times)
  expect all_times.min() == 8 and all_times.max() == 17
}

// The limits are README.md's 0.8 and 1.7 seconds, and the count is kept from the true places.
test "a face shows only after the beam has rested on it" (seed: u32, swings: [Swing]) {
  var round = Round(planned(seed, 6)), ticks_in_view = [0; guests.guest_count]
  for turn in turns_of(swings) {
    round.advance(turn)
    truth = round.truth()
    for i, guest in Guest.all {
      tile = truth.place(guest)
      is_in_view = beam.cone(round.heading()).has(tile) and truth.guests_at(tile) == [guest]
      ticks_in_view[i] = if is_in_view { ticks_in_view[i] + 1 } else { 0 }
      if 1 <= ticks_in_view[i] < 8 { expect round.look.sights[tile] == :silhouette }
      if ticks_in_view[i] >= 17 { expect round.look.sights[tile] is :face(_, _) }
    }
  }
}

test "the guests step every 0.6 seconds, and the blackout lasts for 54" {
  expect tick_time * ticks_per_step == 600ms and Round(planned(0, 3)).time_left() == 54s
}

test "a beam that never stops never shows a face" {
  var round = Round(planned(each(0..3), 6))
  while not round.is_over() {
    round.advance(:clockwise)
    expect not round.look.sights.any((_, sight) => sight is :face(_, _))
  }
}

// Sweeps, and stops for the face of any silhouette that the notebook can't name.
fn careful_turn(round: Round) -> Turn {
  ahead = beam.cone(beam.turned(round.heading(), 1))
  doubtful = round.look.sights.filter_map((tile, sight) => {
    if sight == :silhouette and round.notebook.candidates(tile).size > 1 { tile } else { none }
  })

  if doubtful.all(tile => ahead.has(tile)) { :clockwise } else { :still }
}

// Plays six rounds, and counts the wrong names that the notebook has left on the taken chairs.
fn doubts_after(play: fn(Round) -> Turn) -> Int {
  var doubts = 0
  for seed in 0..6 {
    var round = Round(planned(seed, 3))
    while not round.is_over() { round.advance(play(round)) }
    doubts += round.truth().places.sum(tile => round.notebook.candidates(tile).size - 1)
  }

  doubts
}

test "care all round beats a late rush, which beats never stopping for a face" {
  careful = doubts_after(round => careful_turn(round))
  late = doubts_after(round => if round.time_left() < 12s { careful_turn(round) } else { :still })
  restless = doubts_after(_ => :clockwise)
  expect careful <= 6 and careful * 3 < late and late * 2 < restless
}

// Also stays with any suspect who's on their feet, until their hands show.
pub fn detective_turn(round: Round) -> Turn {
  is_watching_suspect = round.notebook.suspects.size > 1
    and round.look.sights.any((tile, sight) => {
      sight == :silhouette
        and tile.chair() is none
        and round.notebook.candidates(tile).any(guest => round.notebook.suspects.has(guest))
    })

  if is_watching_suspect { :still } else { careful_turn(round) }
}

test "a player who watches the walkers finds the thief" {
  var round = Round(planned(each(0..6), each(Walkers(1), 3, 6)))
  while not round.is_over() { round.advance(detective_turn(round)) }
  expect round.notebook.suspects.keys() == [round.truth().thief]
}
