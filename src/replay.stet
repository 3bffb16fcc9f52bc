// Plays back a round from the copies that were kept of it, one for each tick.
import ./guests { Guest, Scene }
import ./room { Tile }
import ./round { Round }

pub type Film = List<Frozen<Round>>

// How many times faster than life it plays.
const speed = 2

pub type Replay { pub readonly film: Film, at: Size = 0, pub readonly is_playing: Bool = true }
  where at < film.size
  // Watching the film never changes it.
  claim every method { identical(@film, old @film) }

pub fn Replay.new(take film: Film) -> Replay {
  require not film.is_empty()

  Replay { film }
}

// The round as it was at the moment that's being shown.
pub fn Replay.round(self) -> read Round { @film[@at].value }

pub fn Replay.ending(self) -> Scene {
  // It's the film's last scene, wherever the replay has got to.
  claim @film.last() is some(last) and result == last.truth()

  @film[@film.size - 1].truth()
}

pub fn Replay.tick(edit self) {
  if @is_playing { @seek(speed) }
  if @is_at_end() { @is_playing = false }
}

// Playing from the end starts again.
pub fn Replay.toggle_playing(edit self) {
  @is_playing = not @is_playing
  if @is_playing and @is_at_end() { @at = 0 }
}

// Pauses, and moves by a number of the guests' steps.
pub fn Replay.step(edit self, steps: Int) {
  @is_playing = false
  @seek(steps * round.ticks_per_step)
}

fn Replay.seek(edit self, ticks: Int) { @at = (@at + ticks).clamp(0, @film.size - 1) }

fn Replay.is_at_end(self) -> Bool { @at == @film.size - 1 }

// Where a guest has been, up to now and for at most this many ticks.
pub fn Replay.footprints(self, guest: Guest, ticks: Size) -> List<Tile> {
  claim every tile in result {
    any at in max(@at + 1 - ticks, 0)..@at + 1 { @film[at].truth().place(guest) == tile }
  }

  claim every at in max(@at + 1 - ticks, 0)..@at + 1 { result.has(@film[at].truth().place(guest)) }

  var tiles = @film[..@at + 1].last_items(ticks).map(each => each.truth().place(guest))
  tiles.dedup()
  tiles
}
