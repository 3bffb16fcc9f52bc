// Puts the whole screen together, for each stage of the game.
import extra/tui { Frame, Run }
import ./answer { Answer }
import ./app { App, differ_only_in_secret }
import ./briefing_page
import ./check { Finding }
import ./dark_room
import ./floor_plan
import ./naming_page
import ./notebook_page
import ./paint { amber, muted, paper, words }
import ./replay { Replay }
import ./replay_page
import ./round { Round, last_tick }

pub const columns = 80
pub const rows = 24

const countdown_columns = 20

// The status goes beside the title, the page beside the room, and the caption and keys below them.
data Parts { status: List<Run>, room: Frame, page: Frame, caption: List<Run>, keys: List<Run> }

pub fn draw(app: App) -> Frame {
  parts = match app.stage {
    :briefing => briefing_parts(app)
    :dark => dark_parts(app, app.finding())
    :paused => paused_parts(app)
    :last_look(_) => last_look_parts(app)
    :naming(answer) => naming_parts(app, answer)
    :verdict(answer, replay) => verdict_parts(app, answer, replay)
  }

  var frame = paint.blank(columns, rows)
  frame.put_row(1, 0, [words("SIX SUSPECTS, ONE FLASHLIGHT", amber, bold: true)])
  frame.put_row(32, 0, parts.status)
  frame.put_frame(0, 1, parts.room)
  frame.put_frame(floor_plan.columns, 1, parts.page)
  frame.put_row(1, rows - 2, parts.caption)
  frame.put_row(1, rows - 1, parts.keys + help([("q", "quit")]))
  frame
}

// Until the verdict, nothing on the screen depends on what the guests are really doing.
pub proof fn gives_nothing_away(one: App, other: App) {
  require one.stage is not :verdict(_, _) and differ_only_in_secret(one, other)

  claim identical(draw(one), draw(other))
}

fn briefing_parts(app: App) -> Parts {
  Parts {
    status: countdown(app.round),
    room: briefing_page.draw_room(app.round.notebook),
    page: briefing_page.draw(),
    caption: briefing_page.caption(app.evening),
    keys: help([("Enter", "begin"), ("←→", "choose an evening")]),
  }
}

fn dark_parts(app: App, finding: Finding?) -> Parts {
  Parts {
    status: countdown(app.round),
    room: dark_room.draw(
      app.round.look,
      app.round.notebook,
      app.round.battery(),
      app.followed,
      app.steering.mark(),
      finding,
    ),
    page: notebook_page.draw(app.round.notebook, app.followed),
    caption: dark_room.caption(app.round.look, app.round.notebook),
    keys: help([
      ("←→", "turn"),
      ("1-8", "aim"),
      ("Space", if app.steering.can_stop() { "stop " } else { "sweep" }),
      ("Tab", "check"),
      ("a-f", "follow"),
      ("0", "find"),
      ("p", "pause"),
    ]),
  }
}

fn paused_parts(app: App) -> Parts {
  Parts {
    ..dark_parts(app, app.finding()),
    caption: [words("Paused.", amber, bold: true)],
    keys: help([("p", "go on"), ("a-f", "follow a guest"), ("n", "new case")]),
  }
}

// The title leaves out any check's result. Nothing is marked, since a check ends with the dark.
fn last_look_parts(app: App) -> Parts {
  Parts {
    ..dark_parts(app, finding: none),
    status: [words("The power is coming back…", bold: true)],
    keys: [],
  }
}

fn naming_parts(app: App, answer: Answer) -> Parts {
  Parts {
    status: [words("The power is back!", bold: true)],
    room: naming_page.draw_room(answer),
    page: naming_page.draw(answer, app.round.notebook),
    caption: naming_page.caption(answer),
    keys: help([("a-f", "name"), ("↑↓ 1-8", "choose a line"), ("Backspace", "erase")]),
  }
}

fn verdict_parts(app: App, answer: Answer, replay: Replay) -> Parts {
  Parts {
    status: countdown(replay.round()),
    room: replay_page.draw_room(replay, app.followed),
    page: replay_page.draw_verdict(answer, replay.ending()),
    caption: replay_page.caption(answer, replay.ending()),
    keys: help([
      ("Space", if replay.is_playing { "pause" } else { "play " }),
      ("←→", "step"),
      ("a-f", "follow a guest"),
      ("n", "new case"),
    ]),
  }
}

fn countdown(round: Round) -> List<Run> {
  seconds = round.time_left().ms().ceil_div(1000)
  color = if seconds <= 10 { amber } else { paper }

  // This rounds up, so that the bar is empty only when the time is up.
  filled = ((last_tick - round.tick) * countdown_columns).ceil_div(last_tick)
  [words("Power in ", muted), words("{seconds}s ".pad_start(4), color, bold: true)]
    + paint.gauge(filled, countdown_columns, color)
    + [words("  Battery {round.battery()}%", muted)]
}

fn help(keys: [(Str, Str)]) -> List<Run> {
  keys.flat_map(((key, action)) => [words(key, bold: true), words(" {action}  ", muted)])
}
