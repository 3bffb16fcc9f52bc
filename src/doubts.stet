// The figures that would repay a longer look, which the player remembers for a moment after the
// beam has passed. Like the notebook, this is never given the true scene.
import ./guests { Guest }
import ./look { Look, Sight }
import ./notebook { Notebook }
import ./room { Tile }
import ./round { Tick, tick_time }

const memory = 1s

// `guests` is who the figure could be when it was last shown.
data Doubt { tile: Tile, shown: Tick, guests: List<Guest> }

pub type Doubts { remembered: List<Doubt> = [] }

pub fn Doubts.new() -> Doubts { Doubts {} }

pub fn is_doubt(tile: Tile, sight: Sight, notebook: Notebook) -> Bool {
  match sight {
    :nobody | :face(_, _) => false
    :crowd => true
    :silhouette => notebook.candidates(tile).size > 1 or could_show_brooch(tile, notebook)
  }
}

// Hands only show away from a chair, and are only news while there are several suspects.
fn could_show_brooch(tile: Tile, notebook: Notebook) -> Bool {
  tile.chair() is none
    and notebook.suspects.size > 1
    and notebook.candidates(tile).any(guest => notebook.suspects.has(guest))
}

// Call this at each tick, once the notebook has recorded the look.
pub fn Doubts.record(edit self, look: Look, notebook: Notebook, now: Tick) {
  @remembered.retain(doubt => {
    not look.sights.has(doubt.tile) and tick_time * (now - doubt.shown) <= memory
  })

  for tile, sight in look.sights {
    if is_doubt(tile, sight, notebook) {
      @remembered.push(Doubt { tile, shown: now, guests: notebook.candidates(tile) })
    }
  }
}

// The tile of the doubt that was shown last. Ties go to the topmost, and then the leftmost.
pub fn Doubts.latest(self, followed: Guest?) -> Tile? {
  wanted = @remembered.filter(doubt => followed is not some(guest) or doubt.guests.has(guest))
  wanted.min_by(doubt => (-doubt.shown, doubt.tile.y, doubt.tile.x))?.tile
}
