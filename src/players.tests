// A player for the tests, who plays by the keys and reads the screen. A Session runs the view for
// them with no terminal.
import extra/term_ui as ui
import extra/tui { Frame }
import ./app { App }
import ./games { page_in, room_of, title_of }
import ./replay { Replay }
import ./room { Tile }
import ./round { tick_time }
import ./view

pub const left = "\x1b[D"
pub const right = "\x1b[C"
pub const up = "\x1b[A"
pub const down = "\x1b[B"
pub const backspace = "\x7f"
pub const tab = "\t"
pub const enter = "\r"

// Names a different guest for each of the six chairs, and Ada for the brooch. That fills in any
// case's answer, for a test that doesn't care whether it's right.
pub const any_answer = "abcdefa"

// A key, and the ticks that go by before the next one.
pub data Move { key: KeyNumber, ticks: MoveTicks }
pub type KeyNumber = Int where 0 <= it < dark_key_count
pub type MoveTicks = Int where 0 <= it <= 24
pub type Moves = List<Move> where it.size <= 10

pub const dark_key_count = 17

pub const keys_in_the_dark: [Str; dark_key_count] = [
  left,
  right,
  " ",
  "1",
  "2",
  "3",
  "4",
  "5",
  "6",
  "7",
  "8",
  "0",
  "a",
  "d",
  "e0",
  "p",
  tab,
]

pub data Player { app: App, session: ui.Session }

// Each stage of the game, and the dark on a terminal that's too small.
pub type Place = briefing | dark | paused | last_look | naming | replay | small_terminal

// A player of this seed's first Dinner party, who has just come to the place without steering.
pub fn Player.new(seed: Int, at: Place = :dark) -> Player {
  var player = Player { app: App(seed), session: ui.Session.new((80, 24)) }
  _ = player.screen()
  if at is :briefing { return player }
  player.press(enter)
  if at is :paused { player.press("p") }
  if at is :last_look { player.play_until(54s) }
  if at is :naming | :replay { player.wait_for_power() }
  if at is :replay { player.press(any_answer + enter) }
  if at is :small_terminal { player.session.resize((60, 20)) }
  _ = player.screen()
  player
}

// These two set up a test in one line, as in `Player(seed: 7).sweeping_until(2.4s).after(tab)`.
pub fn Player.after(take self, keys: Str) -> Player {
  @press(keys)
  self
}

pub fn Player.sweeping_until(take self, time: Duration) -> Player {
  @press(" ")
  @play_until(time)
  self
}

// The keys come a microsecond after whatever was drawn last. The naming screen needs that, since it
// drops any key that comes in the very instant when it's first drawn (see view.unless_typed_ahead).
pub fn Player.press(edit self, keys: Str) {
  @session.advance(1us)
  @session.send_keys(keys)
  _ = @screen()
}

pub fn Player.press_at(edit self, time: Duration, keys: Str) {
  @play_until(time)
  @press(keys)
}

// Lets real time go by, and draws every tick of it.
pub fn Player.wait(edit self, time: Duration) {
  for _ in 0..time.ms() / tick_time.ms() {
    @session.advance(tick_time)
    _ = @screen()
  }
}

// Plays on until the game's clock shows this time since Enter, without drawing.
pub fn Player.play_until(edit self, time: Duration) {
  while tick_time * @app.round.tick < time {
    expect @app.stage is :dark
    @app.tick()
  }
}

// Lets the rest of the blackout and the last look go by, without drawing them.
pub fn Player.wait_for_power(edit self) {
  while @app.stage is :dark | :last_look(_) { @app.tick() }
  _ = @screen()
}

pub fn Player.frame(edit self) -> Frame {
  @session.render((edit provider) => with ui.View = edit provider { view.show(edit @app) })
}

pub fn Player.screen(edit self) -> Text { @frame().text() }

// Presses any keys, and lets one tick go by.
pub fn Player.frame_after(edit self, keys: Str) -> Frame {
  if not keys.is_empty() { @press(keys) }
  @session.advance(tick_time)
  @frame()
}

// Each of these plays on until the time, and then reads one thing.
pub fn Player.degrees_at(edit self, time: Duration) -> Int {
  @play_until(time)
  15 * @app.round.heading()
}

pub fn Player.title_at(edit self, time: Duration) -> Text {
  @play_until(time)
  title_of(@app)
}

pub fn Player.mark_at(edit self, time: Duration) -> Tile? {
  @play_until(time)
  mark = @app.steering.mark()
  expect room_of(@app).marks() == if mark is some(tile) { [tile] } else { [] }
  mark
}

// The check that's running ends just at this time, with the beam at these degrees.
pub fn Player.expect_result(edit self, time: Duration, degrees: Int, result: Str) {
  expect @title_at(time - tick_time) == "Dining room: checking"
  expect @title_at(time) == "Dining room: {result}"
  expect @degrees_at(time) == degrees and @mark_at(time) is none
}

// The first letter of what each line of the naming screen shows, with ▶ before the current one.
pub fn Player.form(edit self) -> Text {
  page_in(@frame()).answer_lines().map(line => line.mark + line.last[..1]).join("")
}

pub fn Player.replay(self) -> Replay {
  :verdict(_, replay) = @app.stage else panic("there's no replay yet")
  replay
}
