// The room as the player sees it during the blackout. It's drawn from the look and the notebook,
// and is never given the round, which has the truth in it.
import extra/tui { Frame, Run }
import ./beam { full_exposure }
import ./check { Finding }
import ./floor_plan { put }
import ./guests { Guest }
import ./look { Hands, Look, Sight }
import ./notebook { Notebook }
import ./paint { amber, color_of, ink, muted, night, words }
import ./room { Tile }

const backdrop = floor_plan.Light.strong.floor

// This leaves room on the screen for the mark that says there's more.
const caption_columns = 77

const gauge_columns = 8

// If a guest is being followed, theirs is the only cloud on the floor.
pub fn draw(
  look: Look,
  notebook: Notebook,
  battery: Int,
  followed: Guest?,
  mark: Tile? = none,
  finding: Finding? = none,
) -> Frame {
  var frame = floor_plan.under_beam(title(mark, finding), look, battery)
  for tile in room.floor {
    if look.sights.has(tile) { continue }
    shown = notebook.candidates(tile).filter(guest => followed is none or followed == guest)
    floor_plan.put_cloud(edit frame, tile, shown)
  }

  for tile, sight in look.sights {
    match sight {
      :nobody => {}
      :silhouette => draw_silhouette(edit frame, notebook, tile)
      :crowd => put(edit frame, tile, "▙▟", ink(night, on: backdrop))
      :face(guest, hands) =>
        floor_plan.put_face(edit frame, tile, guest, has_brooch: hands == :brooch)
    }
  }

  if mark is some(tile) { floor_plan.highlight(edit frame, tile) }
  frame
}

fn title(mark: Tile?, finding: Finding?) -> Text {
  if mark is not none { return "Dining room: checking" }
  match finding {
    none => "Dining room"
    some(:guest(guest, :hidden)) => "Dining room: {guest.title}"
    some(:guest(guest, :empty)) => "Dining room: {guest.title}, empty-handed"
    some(:guest(guest, :brooch)) => "Dining room: {guest.title}, with the brooch"
    some(:lost) => "Dining room: lost them"
    some(:nothing_to_check) => "Dining room: nothing to check"
  }
}

// A silhouette that the notebook can name takes that guest's color. Any other is black, with
// question marks next to it.
fn draw_silhouette(edit frame: Frame, notebook: Notebook, tile: Tile) {
  if notebook.candidates(tile) is [guest] {
    return put(edit frame, tile, "▟▙", ink(color_of(guest)))
  }

  put(edit frame, tile, "▟▙", ink(night, on: backdrop))
  if tag_tile(notebook, tile) is some(tag) {
    put(edit frame, tag, "??", ink(night, on: backdrop, bold: true))
  }
}

// The question marks go above the silhouette, or else below or beside it.
fn tag_tile(notebook: Notebook, figure: Tile) -> Tile? {
  // They never hide a chair, which would make it look taken.
  claim if result is some(tag) { not room.is_chair(tag) }

  // They never cover a place where a guest could be, which would make it look ruled out.
  claim if result is some(tag) {
    every guest: Guest { not notebook.could_be_at(guest, tag) }
  }

  for (right, down) in [(0, -1), (0, 1), (1, 0), (-1, 0)] {
    (x, y) = (figure.x + right, figure.y + down)
    if x.abs() > room.half_width or y.abs() > room.half_height { continue }
    tile = Tile { x, y }
    if tile.chair() is none and notebook.candidates(tile).is_empty() { return tile }
  }

  none
}

// One line that says who is in the beam.
pub fn caption(look: Look, notebook: Notebook) -> List<Run> {
  figures = look.sights.filter_map((tile, sight) => describe(look, notebook, tile, sight))
  if figures.is_empty() { return [words("Nobody in the beam.", muted)] }

  // The screen's edge mustn't cut a figure's names short, which would rule out the rest of them.
  var line = figures[0]
  for figure in figures[1..] {
    longer = line + [words("   ")] + figure
    if tui.row_width(longer) > caption_columns { return line + [words(" …", muted)] }
    line = longer
  }

  line
}

fn describe(look: Look, notebook: Notebook, tile: Tile, sight: Sight) -> List<Run>? {
  names = names_of(notebook.candidates(tile))
  match sight {
    :nobody => none
    :silhouette => {
      // This rounds down, so that the gauge is never full before the face shows.
      filled = look.exposures[tile] * gauge_columns / full_exposure
      names + [words(" ")] + paint.gauge(filled, gauge_columns, amber)
    }
    :crowd => [words("A huddle: ", muted)] + names
    :face(guest, hands) => [words("It's "), paint.name(guest), words(remark(hands), amber)]
  }
}

// Several names are cut to their initials, so that the line has room for the other figures.
fn names_of(candidates: [Guest]) -> List<Run> {
  if candidates is [guest] { return [paint.name(guest)] }
  candidates.map(guest => paint.initial(guest)) + [words("?")]
}

table remark(hands: Hands) -> Str {
  :hidden => "."
  :empty  => ", empty-handed."
  :brooch => ", with the brooch!"
}
