// README.md's first case, as it's shown there.
import ../games { caption_of, room_of }
import ../players { Player, enter }
import ../room { Chair }

test "the README's first case goes as it says, however quick the player is" {
  var player = Player(seed: 7, at: :briefing)
  expect player.screen().contains("▶ Dinner party")
  expect room_of(player.app).picture(Chair.northeast.tile) == "Fe"

  player.press(enter)
  time = 1s * each(0..=10)
  player.press_at(time, "2")
  player.play_until(time + 500ms)
  expect room_of(player.app).picture(Chair.northeast.tile) == "▟▙"
  player.play_until(time + 1.5s)
  expect caption_of(player.app).contains("It's Felix.")

  player.press(" ")
  player.wait_for_power()
  expect caption_of(player.app).starts_with("Who is in chair 1?")
  player.press("abfdec" + "c" + enter)
  expect player.screen().contains("A flawless case!")
}
