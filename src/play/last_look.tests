// The second between the dark and the naming screen, and what it shows.
import ../games { caption_of, page_in, room_of }
import ../players { Player, tab }
import ../room { Chair }
import ../round

// What the naming screen's "Could be" column has for a chair.
fn Player.could_be(edit self, chair: Chair) -> Text {
  lines = page_in(@frame()).answer_lines()
  lines.first_where(line => line.label == "Chair {chair.number}")?.middle
    else panic("it isn't asked about")
}

test "a face that's made out as the power returns is shown for a second" {
  var player = Player(seed: 7).sweeping_until(52s).after("8")
  player.play_until(53.9s)
  expect caption_of(player.app).contains("ABCDEF?")
  for _ in 0..10 {
    player.wait(round.tick_time)
    expect room_of(player.app).picture(Chair.northwest.tile) == "Co"
    expect caption_of(player.app) == "It's Cora."
    expect player.screen().lines()[0].contains("The power is coming back…")
  }

  player.wait(round.tick_time)
  expect player.could_be(:northwest) == "··C···" and player.could_be(:north) == "AB·DEF"
}

test "no face gains light in the last look" {
  var player = Player(seed: 7).sweeping_until(52.7s).after("8")
  player.play_until(54s)
  for _ in 0..10 {
    expect room_of(player.app).picture(Chair.northwest.tile) == "▟▙"
    expect caption_of(player.app) == "ABCDEF? ━━━━━━──"
    player.wait(round.tick_time)
  }

  expect player.could_be(:northwest) == "ABCDEF"
}

test "the last look is drawn as the dark is, with no clock, no result and no key but q" {
  var player = Player(seed: 7)
  player.press_at(53s, each("", "c") + tab)
  expect player.title_at(53.9s) == "Dining room: nothing to check"
  expect player.title_at(54s) == "Dining room"
  lines = player.screen().lines().map(line => copy line.trim())
  expect lines[0] == "SIX SUSPECTS, ONE FLASHLIGHT   The power is coming back…"
  expect lines[23] == "q quit"

  var dark = copy player
  dark.app.stage = :dark
  expect player.frame().runs()[2..23] == dark.frame().runs()[2..23]
}

test "q quits in the last look" {
  var player = Player(seed: 7, at: :last_look)
  player.wait(500ms)
  player.press("q")
  expect player.session.has_quit()
}

test "the last look waits while the terminal is too small" {
  var player = Player(seed: 7, at: :last_look)
  player.wait(500ms)
  last_look = player.frame().runs()
  player.session.resize((79, 24))
  expect player.screen().contains("at least 80 by 24")
  player.wait(3s)
  player.session.resize((80, 24))
  for _ in 0..5 {
    expect player.frame().runs() == last_look
    player.wait(round.tick_time)
  }

  expect player.screen().contains("The power is back!")
}
