// No key that's pressed before the naming screen appears counts there. A Session routes keys a
// little differently from the real event loop, so main.tests has the first key that does count.
import ../games { caption_of }
import ../players {
  Player, any_answer, backspace, dark_key_count, down, enter, keys_in_the_dark, tab, up,
}
import ../round

const naming_keys_too: [Str; 8] = [up, down, backspace, enter, "b", "F", "n", any_answer + enter]

// A key of the dark or of the naming screen, the tenth of a second after 54.0 in which it's
// pressed, and whether the game is too busy to handle it before the next.
data LateKey { key: LateKeyNumber, tenth: Tenth, is_left_waiting: Bool }
type LateKeyNumber = Int where 0 <= it < dark_key_count + 8
type Tenth = Int where 0 <= it <= 9

test "keys that were meant for the dark write no names" {
  var player = Player(seed: 7).sweeping_until(53.9s)
  last_look = player.frame_after("").runs()
  for tenth in 1..=9 {
    player.wait(round.tick_time)
    if tenth == 1 { player.press("a03b0") }
    if tenth == 9 { player.press("pn" + tab + " " + down + enter) }
    expect player.frame().runs() == last_look and player.degrees_at(54s) == 180
  }

  player.wait(round.tick_time)
  expect player.form() == "▶_______" and caption_of(player.app).starts_with("Who is in chair 1?")
  player.press("a")
  expect player.form() == "A▶______"
}

test "keys that are still waiting when the naming screen is due write no names" {
  var player = Player(seed: 7).sweeping_until(53.9s)
  while not player.screen().contains("Who sits where?") {
    player.session.send_keys("a3")
    player.session.advance(round.tick_time)
  }

  expect player.form() == "▶_______"
}

test "no keys in the second before the naming screen change anything, then or later" (
  seed: u8,
  keys: List<LateKey>,
) {
  set_time_limit(120s)
  var player = Player(seed).sweeping_until(53.9s)
  player.wait(round.tick_time)
  var idle = copy player
  for tenth in 0..=11 {
    for late in keys.filter(each_key => each_key.tenth == tenth) {
      player.session.send_keys((keys_in_the_dark[..] + naming_keys_too[..])[late.key])
      if not late.is_left_waiting { expect player.frame().runs() == idle.frame().runs() }
    }

    expect player.frame_after("").runs() == idle.frame_after("").runs()
  }

  expect player.app == idle.app and player.form() == "▶_______"
}
