// What stops the clock, and giving up a case while it's stopped.
import ../games { room_of }
import ../guests { Guest }
import ../players { Player, enter, right }
import ../room

test "the clock runs, but not while the terminal is too small" {
  var player = Player(seed: 1)
  player.wait(2s)
  expect player.screen().contains("Power in 52s")
  player.session.resize((79, 24))
  expect player.screen().contains("at least 80 by 24")
  player.wait(5s)
  player.session.resize((120, 40))
  expect player.screen().contains("Power in 52s")
}

test "p stops the clock until it's pressed again" {
  var player = Player(seed: 1)
  player.press("p")
  player.wait(2s)
  expect player.app.round.tick == 0 and player.screen().contains("Paused")
  player.press("p")
  player.wait(2s)
  expect player.app.round.tick == 20
}

test "in a pause, a letter follows a guest, and no key steers the beam" {
  var player = Player(seed: 7)
  player.press_at(1.2s, "pb")
  expect player.app.stage is :paused and player.screen().contains("▶Basil")
  drawn = room_of(player.app)
  pictures = Set.of(room.floor.map(tile => drawn.picture(tile)))
  expect pictures.keys().filter(picture => picture[0] is 'a'..='f') == ["b "]

  player.press("3" + right + " p")
  expect player.degrees_at(1.6s) == 0 and player.app.followed == Guest.basil
}

test "n gives up a case only while it's paused, and nothing of it is left in the next" {
  var player = Player(seed: 1)
  first = player.app.round.truth()
  player.wait(1s)
  player.press("n")
  expect player.app.stage is :dark and player.app.round.tick == 10
  player.press("apn")
  expect player.app.stage is :briefing and player.app.round.truth() != first
  player.press(enter)
  expect player.app.film.map(each => each.tick) == [0] and player.app.followed is none
}
