// How a check stays with a figure, and when it's over. This goes by the look and the notebook, and
// is never given the true scene.
import ./beam { Heading }
import ./doubts { is_doubt }
import ./guests { Guest }
import ./look { Hands, Look }
import ./notebook { Notebook }
import ./room { Tile }

// How far the mark can move at once, counting across plus down.
const reach = 2

pub type Finding = guest(Guest, Hands) | lost | nothing_to_check
pub type Progress = marking(Tile) | ended(Finding)

// What becomes of a check after a tick.
pub fn follow(mark: Tile, heading: Heading, look: Look, notebook: Notebook) -> Progress {
  if not look.sights.has(mark) { return :marking(mark) }
  figure = nearest_figure(mark, look) else {
    return if heading == beam.nearest_heading(mark) { :ended(:lost) } else { :marking(mark) }
  }

  sight = look.sights[figure]
  if is_doubt(figure, sight, notebook) { return :marking(figure) }
  if sight is :face(guest, hands) { return :ended(:guest(guest, hands)) }
  [guest] = notebook.candidates(figure) else panic("a figure that's no doubt can be just one guest")
  :ended(:guest(guest, :hidden))
}

// This is the mark itself unless that's empty. Ties go to the topmost, and then the leftmost.
fn nearest_figure(mark: Tile, look: Look) -> Tile? {
  near = look.sights.keys().filter(tile => {
    look.sights[tile] != :nobody and tile.distance_to(mark) <= reach
  })

  near.min_by(tile => (tile.distance_to(mark), tile.y, tile.x))
}
