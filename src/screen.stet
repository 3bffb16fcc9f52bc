// Puts the whole screen together: a heading, the room, a page beside it, a caption and a line of
// help.
import extra/tui { Frame, Run }
import ./app { App }
import ./dark_room
import ./floor_plan
import ./notebook_page
import ./paint { amber, muted, paper, words }
import ./round { Round, last_tick }

pub const columns = 80
pub const rows = 24

pub fn draw(app: App) -> Frame {
  var frame = paint.blank(columns, rows)
  frame.put_row(1, 0, [words("SIX SUSPECTS, ONE FLASHLIGHT", amber, bold: true)])
  frame.put_row(32, 0, countdown(app.round))
  frame.put_frame(0, 1, dark_room.draw(app.round, app.followed))
  frame.put_frame(floor_plan.columns, 1, notebook_page.draw(app.round.notebook, app.followed))
  frame.put_row(1, rows - 2, dark_room.caption(app.round))
  frame.put_row(1, rows - 1, help([
    ("←→", "turn"),
    ("1-8", "aim"),
    ("Space", if app.steering.is_sweeping() { "stop " } else { "sweep" }),
    ("a-f", "follow a guest"),
    ("q", "quit"),
  ]))

  frame
}

fn countdown(round: Round) -> List<Run> {
  seconds = round.time_left().ms().ceil_div(1000)
  color = if seconds <= 10 { amber } else { paper }
  [words("Power in ", muted), words("{seconds}s ".pad_start(4), color, bold: true)]
    + paint.gauge(last_tick - round.tick, last_tick, 20, color)
    + [words("  Battery {round.battery()}%", muted)]
}

fn help(keys: [(Str, Str)]) -> List<Run> {
  keys.flat_map(((key, action)) => [words(key, bold: true), words(" {action}  ", muted)])
}
