// Until the verdict, the keys and the screen give nothing away that the beam hasn't shown.
import ../app { hosting }
import ../guests { Guest }
import ../party { planned, twin_of }
import ../players { Moves, Player, any_answer, enter, keys_in_the_dark, tab }

// Two players, who press the same keys at the same times, at parties that look alike in silhouette.
type Twins { one: Player, other: Player }

fn Twins.new(seed: Int) -> Twins {
  party = planned(seed, 6)
  player = Player(seed: 0, at: :briefing)
  Twins {
    one: Player { ..player, app: hosting(party) },
    other: Player { ..player, app: hosting(twin_of(party)) },
  }
}

// Presses the keys and lets a tick go by. Then it compares the screens, colors and all.
fn Twins.look_the_same_after(edit self, keys: Str) -> Bool {
  @one.frame_after(keys).runs() == @other.frame_after(keys).runs()
}

fn Twins.have_the_same_look(self) -> Bool { @one.app.round.look == @other.app.round.look }

test "two evenings that a sweep can't tell apart look the same until the verdict" {
  var twins = Twins(each(0, 2))  // With these seeds, some guests end in other chairs.
  for keys in ["", enter + " ", "p", "c", "p", "c"] { expect twins.look_the_same_after(keys) }
  while twins.one.app.stage is not :naming(_) { expect twins.look_the_same_after("") }
  expect twins.one.app.round.truth().places != twins.other.app.round.truth().places
  for key in any_answer.chars { expect twins.look_the_same_after("{key}") }
  expect not twins.look_the_same_after(enter)
}

test "two evenings look the same until the beam tells them apart" (seed: u8, moves: Moves) {
  var twins = Twins(seed)
  expect twins.look_the_same_after(enter)
  for move in moves {
    is_same = twins.look_the_same_after(keys_in_the_dark[move.key])

    // A beam that went its own way would also change the look, and so end the test.
    expect twins.one.app.round.heading() == twins.other.app.round.heading()
    if not twins.have_the_same_look() { return }
    expect is_same
    for _ in 0..move.ticks {
      twins.one.app.tick()
      twins.other.app.tick()
      expect twins.one.app.round.heading() == twins.other.app.round.heading()
      if not twins.have_the_same_look() { return }
    }
  }
}

test "a check looks the same in two evenings until the beam tells them apart" {
  (seed, start) = (each(0, 2), each(50, 200, 350))
  var twins = Twins(seed)
  expect twins.look_the_same_after(enter + " ")
  for _ in 0..start {
    twins.one.app.tick()
    twins.other.app.tick()
  }

  var has_checked = false
  while twins.one.app.stage is :dark {
    is_same =
      twins.look_the_same_after(if twins.one.app.steering.mark() is none { tab } else { "" })
    if not twins.have_the_same_look() { break }
    expect is_same
    if twins.one.app.steering.mark() is not none { has_checked = true }
  }

  expect has_checked
}

test "0 doesn't give away where a guest has gone unseen" {
  var twins = Twins(each(0, 2))
  expect twins.look_the_same_after(enter + " ")
  while twins.one.app.round.time_left() > 2s {
    twins.one.app.tick()
    twins.other.app.tick()
  }

  (one, other) = (twins.one.app.round.truth(), twins.other.app.round.truth())
  guest = Guest.all.first_where(guest => one.place(guest).distance_to(other.place(guest)) > 5)
    else panic("nobody is far from their twin")
  expect twins.look_the_same_after("{guest.letter}0")
  for _ in 0..12 { expect twins.look_the_same_after("") }
  expect not twins.one.app.steering.can_stop()
}
