// What stops the clock, and giving up a case while it's stopped.
import ../players { Player, enter }

test "the clock runs, but not while the terminal is too small" {
  var player = Player(seed: 1)
  player.wait(2s)
  expect player.screen().contains("Power in 52s")
  player.session.resize((79, 24))
  expect player.screen().contains("at least 80 by 24")
  player.wait(5s)
  player.session.resize((120, 40))
  expect player.screen().contains("Power in 52s")
}

test "p stops the clock until it's pressed again" {
  var player = Player(seed: 1)
  player.press("p")
  player.wait(2s)
  expect player.app.round.tick == 0 and player.screen().contains("Paused")
  player.press("p")
  player.wait(2s)
  expect player.app.round.tick == 20
}

test "n gives up a case only while it's paused, and nothing of it is left in the next" {
  var player = Player(seed: 1)
  first = player.app.round.truth()
  player.wait(1s)
  player.press("n")
  expect player.app.stage is :dark and player.app.round.tick == 10
  player.press("apn")
  expect player.app.stage is :briefing and player.app.round.truth() != first
  player.press(enter)
  expect player.app.film.map(each => each.tick) == [0] and player.app.followed is none
}
