// Whole games for the screens' tests, and a way to read back what they draw. The rows and columns
// here are written out, and not taken from the drawing code, so that a slip in its layout shows.
import colors { ColorSupport }
import extra/tui { Frame, Run, Style }
import ./app { App, Evening }
import ./guests { Guest }
import ./paint { Rgb }
import ./room { Tile }
import ./round { detective_turn }
import ./screen

// A seed's first case of this evening, just as the lights fail.
pub fn begun(seed: Int, evening: Evening) -> App {
  var app = App(seed)
  while app.evening != evening { app.change_evening(1) }
  app.start()
  app
}

// Plays up to the naming screen, and visits the game at each look. The player stops for faces at
// first, and just sweeps for the last 24 seconds, so that the paths mix.
pub fn play(seed: Int, evening: Evening, visit: fn(App)) -> App {
  var app = begun(seed, evening)
  while app.stage is :dark {
    visit(app)
    if app.round.time_left() < 24s or detective_turn(app.round) == :clockwise {
      app.steering.nudge(:clockwise)
    }

    app.tick()
  }

  visit(app)
  while app.stage is :last_look(_) { app.tick() }
  app
}

// All 64 sets of guests, from nobody to everyone.
pub fn groups() -> List<List<Guest>> {
  List.filled_by(64, bits => Guest.all.filter(guest => ((bits >> Int(guest)) & 1) == 1))
}

pub data Cell { char: Char, style: Style }

pub fn Cell.has_color(self, color: Rgb) -> Bool { @style.color == paint.ink(color).color }

pub fn Cell.is_on(self, color: Rgb) -> Bool { @style.background == paint.ink(color).color }

// The style that's left once its colors have been rounded to those that a terminal has.
pub fn shown_with(palette: ColorSupport, style: Style) -> Style {
  sent = tui.format_runs([Run { text: "x", style }], palette)
  (codes, _) = sent.trim_prefix("\x1b[").cut('m')
  Style {}.after_codes(codes)
}

pub data Drawing { rows: List<List<Cell>> }

pub fn Drawing.new(frame: Frame) -> Drawing {
  Drawing { rows: frame.runs().map(runs => cells_of(runs, frame.columns)) }
}

fn cells_of(runs: [Run], columns: Size) -> List<Cell> {
  var cells = List<Cell>()
  for run in runs {
    for char in run.text.chars { cells.push(Cell { char, style: run.style }) }
  }

  cells.grow_to(columns, Cell { char: ' ', style: Style {} })
  cells
}

// The room of a whole screen, which is below its top line.
pub fn room_in(whole: Frame) -> Drawing { Drawing { rows: copy Drawing(whole).rows[1..] } }

// The page of a whole screen, which is to the right of the room.
pub fn page_in(whole: Frame) -> Drawing {
  Drawing { rows: room_in(whole).rows.map(row => copy row[48..]) }
}

// These read the whole screen, so that they also check what each part of it is given.
pub fn room_of(app: App) -> Drawing { room_in(screen.draw(app)) }

pub fn page_of(app: App) -> Drawing { page_in(screen.draw(app)) }

pub fn title_of(app: App) -> Text { room_of(app).text(3, 0, 44).cut_text(" ─").0 }

pub fn caption_of(app: App) -> Text { screen.draw(app).text().lines()[22].trim() }

pub fn Drawing.text(self, column: Int, row: Int, width: Int) -> Text {
  @rows[row][column..column + width].map(cell => "{cell.char}").join("")
}

// The two characters that a room has for a tile.
pub fn Drawing.picture(self, tile: Tile) -> Text { @text(2 * tile.x + 23, tile.y + 10, 2) }

pub fn Drawing.cells(self, tile: Tile) -> [Cell] { @rows[tile.y + 10][2 * tile.x + 23..][..2] }

// The tiles that are drawn as marked.
pub fn Drawing.marks(self) -> List<Tile> {
  room.all_tiles.filter(tile => @cell(tile).style.reverse)
}

pub fn Drawing.cell(self, tile: Tile) -> Cell { @cells(tile)[0] }

// A line of the answer, on the naming screen or the verdict. `mark` is ▶, ✓, ✗ or empty. The last
// two are under "Could be" and "You say", or else under "You said" and "It was".
pub data AnswerLine { mark: Text, label: Text, middle: Text, last: Text }

// A page's six lines for the chairs that are taken, and then its line for the brooch.
pub fn Drawing.answer_lines(self) -> List<AnswerLine> {
  List.filled_by(7, line => {
    row = 7 + 2 * line
    AnswerLine {
      mark: @text(2, row, 2).trim_end(),
      label: @text(4, row, 8).trim_end(),
      middle: @text(12, row, 10).trim_end(),
      last: @text(22, row, 9).trim_end(),
    }
  })
}

// Whether the row has these words, and they're in this color where they first come.
pub fn Drawing.has_words(self, row: Int, words: Str, color: Rgb) -> Bool {
  (before, some(_)) = @text(0, row, @rows[row].size).cut_text(words) else return false
  @rows[row][before.char_count()..][..words.char_count()].all(cell => cell.has_color(color))
}
