// The first screen, and choosing an evening there.
import ../games { caption_of, room_in }
import ../guests { Guest }
import ../players { Player, any_answer, enter, left, right }

test "the briefing shows the roll call and all the rules, and the clock waits for Enter" {
  var player = Player(seed: 1, at: :briefing)
  player.wait(2s)
  expect player.app.round.tick == 0 and player.screen().contains("who sits where.")
  drawn = room_in(player.frame())
  for guest in Guest.all {
    expect drawn.picture(player.app.round.truth().place(guest)) == guest.title[..2]
  }
}

test "the caption has the evening that's chosen, and how many of its guests walk at once" {
  var player = Player(seed: 7, at: :briefing)
  for (evening, walkers) in [("Dinner party", 3), ("Quiet supper", 1), ("Pandemonium", 6)] {
    caption = caption_of(player.app)
    expect caption.contains("▶ {evening}") and caption.ends_with("(at most {walkers} on foot)")
    player.press(left)
  }
}

test "the evening that's chosen is kept for the next case, which is a new one" {
  var player = Player(seed: 1, at: :briefing)
  player.press(right)
  expect player.screen().contains("▶ Pandemonium")
  player.press(right + enter)
  first = player.app.round.truth()
  player.wait_for_power()
  player.press(any_answer + enter + "n")
  expect player.screen().contains("▶ Quiet supper")
  expect player.app.round.tick == 0 and player.app.round.truth() != first
}
