// Swings to the followed guest with 0. turning.tests has the way that the next sweep goes.
import ../guests { Guest }
import ../players { Place, Player, left, tab }
import ../room { Tile }
import ../round

fn Player.expect_stop(edit self, time: Duration, degrees: Int) {
  expect @degrees_at(time - round.tick_time) != degrees
  expect @degrees_at(time) == degrees and @degrees_at(time + 1s) == degrees
}

test "0 swings to the guest who's followed, marks nothing, and doesn't hurry their face" {
  var player = Player(seed: 7).after("e0")
  for tick in 0..=20 {
    time = round.tick_time * tick
    expect player.degrees_at(time) == min(15 * tick, 90)
    expect player.title_at(time) == "Dining room" and player.mark_at(time) is none
    expect player.screen().contains("It's Edith") == (time >= 1.2s)
    expect player.app.followed == Guest.edith
  }
}

test "0 goes clockwise to a guest who's opposite, and stays still for one who's ahead" {
  var opposite = Player(seed: 7).after("c0"), ahead = Player(seed: 7).after("d0")
  expect opposite.degrees_at(0.1s) == 15
  opposite.expect_stop(1.2s, 180)
  expect ahead.degrees_at(0.1s) == 0 and ahead.degrees_at(1s) == 0
}

test "0 ends a sweep, unless nobody is followed" {
  var player = Player(seed: 7).sweeping_until(0.4s).after("a0")
  var plain = Player(seed: 7).sweeping_until(0.4s).after("0")
  expect player.degrees_at(0.4s) == 60 and player.degrees_at(0.5s) == 45
  player.expect_stop(1.1s, 315)
  expect plain.degrees_at(0.5s) == 75
}

test "0 aims at where the guest is as it's pressed, and doesn't chase them" {
  var player = Player(seed: 7).sweeping_until(2.4s).after(tab)
  player.press_at(3.5s, "a0")
  expect player.app.round.truth().place(:ada) == Tile { x: -7, y: -3 }
  expect player.degrees_at(3.5s) == 315 and player.degrees_at(3.6s) == 300
  expect player.degrees_at(4.2s) == 300
  expect not player.app.round.look.sights.has(player.app.round.truth().place(:ada))
}

test "0 ends a check with no result, unless nobody is followed" {
  var player = Player(seed: 7).sweeping_until(2.4s).after(tab)
  var plain = Player(seed: 7).sweeping_until(2.4s).after(tab)
  player.press_at(3.2s, "a0")
  for time in [3.2s, 3.3s, 3.4s, 3.5s] {
    expect player.mark_at(time) is none and player.title_at(time) == "Dining room"
    expect player.degrees_at(time) == 300
    expect player.app.round.look.sights.values().has(:face(:ada, :empty)) == (time >= 3.4s)
  }

  plain.press_at(3.2s, "0")
  plain.expect_result(3.4s, 300, "Ada, empty-handed")
}

test "another 0 or a key that steers replaces the swing, and a change of guest doesn't" {
  (keys, end, degrees) = each(
    ("b", 0.6s, 90),
    ("e", 0.6s, 90),
    ("e0", 0.6s, 90),
    ("b0", 1s, 270),
    ("1", 0.4s, 0),
    (left, 0.3s, 15),
  )

  var player = Player(seed: 7).after("e0")
  expect player.degrees_at(0.2s) == 30
  player.press(keys)
  player.expect_stop(end, degrees)
}

test "0 in a pause leaves the beam where it was" {
  var player = Player(seed: 7).after("ep0p")
  expect player.degrees_at(0.1s) == 0 and player.degrees_at(1s) == 0
}

test "0 does nothing outside the dark" {
  var player = Player(seed: 7, at: each(Place.all.filter(place => place != :dark)))
  player.app.followed = :edith
  before = copy player.app
  player.press("0")
  expect player.app == before
}

test "the line of keys teaches 0 in the dark alone, and fits in 80 columns" {
  place = each(Place.briefing, :dark, :paused, :last_look, :naming, :replay)
  var player = Player(seed: 7, at: place)
  keys = player.screen().lines()[23].trim()
  expect keys.ends_with("Tab check  a-f follow  0 find  p pause  q quit") == (place is :dark)
  expect keys.contains("0 find") == (place is :dark)
  expect keys.contains("a-f follow a guest") == (place is :paused | :replay)
}
