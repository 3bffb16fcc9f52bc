// These play the game by its keys, in a Session, which runs the view with no terminal.
const left = "\x1b[D"
const right = "\x1b[C"
const up = "\x1b[A"
const backspace = "\x7f"

type Player { app: App, session: ui.Session }

fn Player.new(seed: Int) -> Player {
  var player = Player { app: App(seed), session: ui.Session.new((80, 24)) }
  _ = player.screen()
  player
}

fn Player.screen(edit self) -> Text {
  @session.render((edit provider) => with ui.View = edit provider { show(edit @app) }).text()
}

fn Player.press(edit self, keys: Str) {
  @session.send_keys(keys)
  _ = @screen()
}

fn Player.wait(edit self, time: Duration) {
  for _ in 0..time.ms() / round.tick_time.ms() {
    @session.advance(round.tick_time)
    _ = @screen()
  }
}

// Lets the rest of the blackout go by, without drawing it.
fn Player.wait_for_power(edit self) {
  while @app.stage is :dark { @app.tick() }
  _ = @screen()
}

test "the arrows, the digits and Space turn the beam" {
  var player = Player(1)
  for (keys, heading) in [(right, 1), (left, 0), (left, 23), ("3", 6), (" ", 16)] {
    player.press(keys)
    player.wait(1s)
    expect player.app.round.heading() == heading
  }
}

test "a silhouette becomes a face when the beam rests on it" {
  var player = Player(1)
  player.press("2")
  player.wait(500ms)
  expect player.screen().contains("▟▙") and not player.screen().contains("It's")
  player.wait(600ms)
  [guest] = player.app.round.truth().guests_at(Chair.northeast.tile) else panic("chair 2 is empty")
  expect player.screen().contains("It's {guest.title}.")
}

test "the clock runs, but not while the terminal is too small" {
  var player = Player(1)
  player.wait(2s)
  expect player.screen().contains("Power in 52s")
  player.session.resize((79, 24))
  expect player.screen().contains("at least 80 by 24")
  player.wait(5s)
  player.session.resize((120, 40))
  expect player.screen().contains("Power in 52s")
}

test "a screen of any size can be drawn, and q quits it" (columns: u8, rows: u8) {
  var player = Player(1)
  player.session.resize((Int(columns), Int(rows)))
  _ = player.screen()
  player.press("q")
  expect player.session.has_quit()
}

test "clouds spread over the floor, and a letter picks one out" {
  var player = Player(1)
  player.wait(1200ms)
  expect player.screen().contains("a a a") and player.screen().contains("b b b")
  player.press("a")
  expect player.screen().contains("a a a") and not player.screen().contains("b b b")
  player.press("a")
  expect player.screen().contains("b b b")
}

test "when the power returns, letters name the guests in turn" {
  var player = Player(1)
  player.wait_for_power()
  expect player.screen().contains("The power is back!") and player.screen().count("______") == 7
  player.press("fEdcba")
  expect player.screen().contains("Who has the brooch?") and player.screen().count("______") == 1
  player.press("a")
  expect player.screen().contains("Press Enter")
  player.press(up + backspace)
  expect player.screen().contains("Who is in chair") and player.screen().count("______") == 1
}
