// What each key does, and where the game goes on the terminal.
import bytes
import extra/term_ui as ui
import extra/tui { Frame }
import ./app { App }
import ./guests { Guest }
import ./paint
import ./room { Chair }
import ./round
import ./screen

// This runs again after every key or timer, so the state only changes inside a handler.
pub fn show(edit app: App) {
  if is_letter_pressed('q') { ui.quit() }

  ui.with_size((columns, rows) => {
    // The clock stops while the game doesn't fit, so that a resize costs the player nothing.
    if columns < screen.columns or rows < screen.rows {
      return ui.text(
        "Make the terminal at least {screen.columns} by {screen.rows}, or press q to quit."
      )
    }

    if ui.every("tick", round.tick_time) { app.tick() }
    match app.stage {
      :briefing => briefing_keys(edit app)
      :dark => dark_keys(edit app)
      :paused => paused_keys(edit app)
      :last_look(_) => {}
      :naming(_) if has_been_shown("naming") => naming_keys(edit app)
      :naming(_) => {
        // This frame's keys are thrown away. It still has to listen, or the next key would be lost.
        var discarded = copy app
        naming_keys(edit discarded)
      }
      :verdict(_, _) => verdict_keys(edit app)
    }

    ui.canvas((edit frame) => center(edit frame, screen.draw(app)))
  })
}

// Whether an earlier frame had this page. A timer that's due goes before any keys that are waiting,
// so they'd otherwise reach a page that the player hasn't seen yet.
fn has_been_shown(page: Str) -> Bool {
  now = ui.elapsed().micros()
  var is_later = false
  ui.with_state(
    "page",
    page,
    now,
    bytes.try_decode<Int>,
    bytes.encode_to<Int>,
    (edit first_drawn) => { is_later = now > first_drawn },
  )

  is_later
}

fn center(edit frame: Frame, game: Frame) {
  frame.put_frame(0, 0, paint.blank(frame.columns, frame.rows))
  frame.put_frame((frame.columns - game.columns) / 2, (frame.rows - game.rows) / 2, game)
}

fn briefing_keys(edit app: App) {
  if ui.is_pressed(:left) { app.change_evening(-1) }
  if ui.is_pressed(:right) { app.change_evening(1) }
  if ui.is_pressed(:enter) { app.start() }
}

fn dark_keys(edit app: App) {
  if ui.is_pressed(:left) { app.steering.nudge(:counterclockwise) }
  if ui.is_pressed(:right) { app.steering.nudge(:clockwise) }
  if ui.is_pressed(:char(' ')) { app.steering.toggle_sweep() }
  if ui.is_pressed(:tab) { app.toggle_check() }
  if ui.is_pressed(:char('0')) { app.find_followed() }
  if pressed_chair() is some(chair) { app.steering.aim(app.round.heading(), chair) }
  if pressed_guest() is some(guest) { app.toggle_following(guest) }
  if is_letter_pressed('p') { app.stage = :paused }
}

fn paused_keys(edit app: App) {
  if pressed_guest() is some(guest) { app.toggle_following(guest) }
  if is_letter_pressed('p') { app.stage = :dark }
  if is_letter_pressed('n') { app.next_case() }
}

fn naming_keys(edit app: App) {
  if edit app.stage is :naming(answer) {
    if ui.is_pressed(:up) { answer.move_cursor(-1) }
    if ui.is_pressed(:down) { answer.move_cursor(1) }
    if is_backspace_pressed() { answer.erase() }
    if pressed_chair() is some(chair) { answer.select(chair) }
    if pressed_guest() is some(guest) { answer.name(guest) }
  }

  if ui.is_pressed(:enter) { app.submit() }
}

fn verdict_keys(edit app: App) {
  if edit app.stage is :verdict(_, replay) {
    if ui.is_pressed(:char(' ')) { replay.toggle_playing() }
    if ui.is_pressed(:left) { replay.step(-1) }
    if ui.is_pressed(:right) { replay.step(1) }
  }

  if pressed_guest() is some(guest) { app.toggle_following(guest) }
  if is_letter_pressed('n') { app.next_case() }
}

// The capital counts too, since Caps Lock may be on.
fn is_letter_pressed(letter: Char) -> Bool {
  ui.is_pressed(:char(letter)) or ui.is_pressed(:char(letter.upper_ascii()))
}

// Some terminals send Backspace as Ctrl-H.
fn is_backspace_pressed() -> Bool {
  ui.is_pressed(:backspace) or ui.is_pressed(:char('h'), mods: :ctrl)
}

fn pressed_chair() -> Chair? {
  Chair.all.first_where(chair => ui.is_pressed(:char(Char(u8('0' + chair.number)))))
}

fn pressed_guest() -> Guest? {
  Guest.all.first_where(guest => is_letter_pressed(guest.initial))
}
