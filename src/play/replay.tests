// What the replay shows, and its keys.
import ../games { room_in }
import ../guests { Guest, Scene }
import ../paint { color_of }
import ../players { Player, any_answer, enter, left, right }
import ../room
import ../round

test "the replay draws each guest where they really were, and stops at the end" {
  var player = Player(seed: 2), lived = List<Scene>()
  player.press(" ")
  while player.app.stage is :dark {
    lived.push(player.app.round.truth())
    player.app.tick()
  }

  lived.push(player.app.round.truth())
  player.wait_for_power()
  player.press(any_answer + enter)
  for tick in 0..=round.last_tick by 2 {
    expect player.replay().round().truth() == lived[tick]
    drawn = room_in(player.frame())
    for guest in Guest.all {
      tile = lived[tick].place(guest)
      shown = drawn.picture(tile)
      expect lived[tick].guests_at(tile).any(there => shown.starts_with(there.title[..1]))
    }

    player.wait(round.tick_time)
  }

  expect not player.replay().is_playing and player.replay().round().is_over()
}

test "the replay can be paused, stepped and started again" {
  var player = Player(seed: 1, at: :replay)
  player.wait(1s)
  player.press(" ")
  player.wait(1s)
  expect player.replay().round().tick == 20
  player.press(right)
  expect player.replay().round().tick == 26
  player.press(left.repeat(9))
  expect player.replay().round().tick == 0
  player.press(right.repeat(99) + " ")
  expect player.replay().round().tick == 0 and player.replay().is_playing
}

test "the replay begins with nobody followed, and has the clock and keys of the moment shown" {
  var player = Player(seed: 7).after("a")
  player.wait_for_power()
  player.press(any_answer + enter)
  player.wait(1s)
  player.press(" " + left.repeat(9) + right.repeat(10))
  expect player.app.followed is none
  drawn = room_in(player.frame())
  footprints = room.floor.filter(tile => drawn.picture(tile) == "••")
  for guest in [Guest.ada, :dmitri, :edith] {
    expect footprints.any(tile => drawn.cell(tile).has_color(color_of(guest)))
  }

  expect player.screen().lines()[0].contains("Power in 48s")
  expect player.screen().lines()[0].contains("Battery 92%")
  expect player.screen().lines()[23].trim().starts_with("Space play")
  player.press(" ")
  expect player.screen().lines()[23].trim().starts_with("Space pause")
}

test "the replay still ends at 54.0, after 90 steps" {
  var player = Player(seed: 7, at: :replay)
  player.press(right.repeat(89))
  expect player.replay().round().tick == 534
  player.press(right)
  expect player.replay().round().tick == 540 and player.replay().film.size == 541
}
