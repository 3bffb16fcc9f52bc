// What each key does, and where the game goes on the terminal.
import bytes
import extra/term_ui as ui
import extra/tui { Frame }
import ./app { App }
import ./guests { Guest }
import ./paint
import ./room { Chair }
import ./round
import ./screen

// This runs again after every key or timer, so the state only changes inside a handler.
pub fn show(edit app: App) {
  if is_letter_pressed('q') { ui.quit() }

  ui.with_size((columns, rows) => {
    // The clock stops while the game doesn't fit, so that a resize costs the player nothing.
    if columns < screen.columns or rows < screen.rows {
      return ui.text(
        "Make the terminal at least {screen.columns} by {screen.rows}, or press q to quit."
      )
    }

    if ui.every("tick", round.tick_time) { app.tick() }
    match app.stage {
      :briefing => briefing_keys(edit app)
      :dark => dark_keys(edit app)
      :paused => paused_keys(edit app)
      :last_look(_) => {}
      :naming(_) => naming_keys(edit app)
      :verdict(_, _) => verdict_keys(edit app)
    }

    ui.canvas((edit frame) => center(edit frame, screen.draw(app)))
  })
}

fn center(edit frame: Frame, game: Frame) {
  frame.put_frame(0, 0, paint.blank(frame.columns, frame.rows))
  frame.put_frame((frame.columns - game.columns) / 2, (frame.rows - game.rows) / 2, game)
}

fn briefing_keys(edit app: App) {
  if ui.is_pressed(:left) { app.change_evening(-1) }
  if ui.is_pressed(:right) { app.change_evening(1) }
  if ui.is_pressed(:enter) { app.start() }
}

fn dark_keys(edit app: App) {
  if ui.is_pressed(:left) { app.steering.nudge(:counterclockwise) }
  if ui.is_pressed(:right) { app.steering.nudge(:clockwise) }
  if ui.is_pressed(:char(' ')) { app.steering.toggle_sweep() }
  if ui.is_pressed(:tab) { app.toggle_check() }
  if ui.is_pressed(:char('0')) { app.find_followed() }
  if pressed_chair() is some(chair) { app.steering.aim(app.round.heading(), chair) }
  if pressed_guest() is some(guest) { app.toggle_following(guest) }
  if is_letter_pressed('p') { app.stage = :paused }
}

fn paused_keys(edit app: App) {
  if pressed_guest() is some(guest) { app.toggle_following(guest) }
  if is_letter_pressed('p') { app.stage = :dark }
  if is_letter_pressed('n') { app.next_case() }
}

fn naming_keys(edit app: App) {
  key = unless_typed_ahead(pressed_naming_key()) else return
  if edit app.stage is :naming(answer) {
    match key {
      :move(lines) => answer.move_cursor(lines)
      :erase => answer.erase()
      :select(chair) => answer.select(chair)
      :name(guest) => answer.name(guest)
      :submit => app.submit()
    }
  }
}

type NamingKey = move(lines: Int) | erase | select(Chair) | name(Guest) | submit

fn pressed_naming_key() -> NamingKey? {
  if ui.is_pressed(:up) { return :move(-1) }
  if ui.is_pressed(:down) { return :move(1) }
  if is_backspace_pressed() { return :erase }
  if pressed_chair() is some(chair) { return :select(chair) }
  if pressed_guest() is some(guest) { return :name(guest) }
  if ui.is_pressed(:enter) { :submit } else { none }
}

// Drops a key that was typed before the player could see the naming screen. The terminal library
// fires a due timer before any keys that are waiting, so those arrive in the very instant when the
// screen is first drawn. It has to listen for them and drop them, and can't just begin listening
// later: a key only goes to the handlers that the last frame had, so the next one would be lost.
fn unless_typed_ahead(key: NamingKey?) -> NamingKey? {
  now = ui.elapsed().micros()
  var is_typed_ahead = true
  ui.with_state(
    "first drawn",
    "naming",
    now,
    bytes.try_decode<Int>,
    bytes.encode_to<Int>,
    (edit first_drawn) => { is_typed_ahead = now <= first_drawn },
  )

  if is_typed_ahead { none } else { key }
}

fn verdict_keys(edit app: App) {
  if edit app.stage is :verdict(_, replay) {
    if ui.is_pressed(:char(' ')) { replay.toggle_playing() }
    if ui.is_pressed(:left) { replay.step(-1) }
    if ui.is_pressed(:right) { replay.step(1) }
  }

  if pressed_guest() is some(guest) { app.toggle_following(guest) }
  if is_letter_pressed('n') { app.next_case() }
}

// The capital counts too, since Caps Lock may be on.
fn is_letter_pressed(letter: Char) -> Bool {
  ui.is_pressed(:char(letter)) or ui.is_pressed(:char(letter.upper_ascii()))
}

// Some terminals send Backspace as Ctrl-H.
fn is_backspace_pressed() -> Bool {
  ui.is_pressed(:backspace) or ui.is_pressed(:char('h'), mods: :ctrl)
}

fn pressed_chair() -> Chair? {
  Chair.all.first_where(chair => ui.is_pressed(:char(Char(u8('0' + chair.number)))))
}

fn pressed_guest() -> Guest? {
  Guest.all.first_where(guest => is_letter_pressed(guest.letter))
}
