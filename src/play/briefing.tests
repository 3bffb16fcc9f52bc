// The first screen, and choosing an evening there.
import ../games { room_in }
import ../guests { Guest }
import ../players { Player, any_answer, enter, right }

test "the briefing shows the roll call and all the rules, and the clock waits for Enter" {
  var player = Player(seed: 1, at: :briefing)
  player.wait(2s)
  expect player.app.round.tick == 0 and player.screen().contains("who sits where.")
  drawn = room_in(player.frame())
  for guest in Guest.all {
    expect drawn.picture(player.app.round.truth().place(guest)) == guest.title[..2]
  }
}

test "the evening that's chosen is kept for the next case, which is a new one" {
  var player = Player(seed: 1, at: :briefing)
  player.press(right)
  expect player.screen().contains("▶ Pandemonium")
  player.press(right + enter)
  first = player.app.round.truth()
  player.wait_for_power()
  player.press(any_answer + enter + "n")
  expect player.screen().contains("▶ Quiet supper")
  expect player.app.round.tick == 0 and player.app.round.truth() != first
}
