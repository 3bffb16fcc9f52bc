// Turns key presses into the beam's turn for each tick. A terminal doesn't say when a key is let
// go, so the beam has a few headings still to turn, sweeps until it's stopped, or checks a mark.
import ./beam { Heading, heading_count }
import ./room { Chair, Tile }
import ./round { Turn }

// A held key repeats faster than the beam turns. Keeping more presses would make it overshoot.
const max_nudges = 2

pub type Steering {
  // The way that the latest turn, swing or sweep was to go, even if it never moved the beam.
  direction: Turn = :clockwise,
  motion: Motion = :turning(0),
  // The way that the beam last really turned, apart from a check's turns.
  last_turn: Turn = :clockwise,
}

// A check is one of the motions, so any key that steers the beam ends it.
type Motion = turning(Size) | sweeping | checking(mark: Tile, was_sweeping: Bool)

pub fn Steering.new() -> Steering { Steering {} }

pub fn Steering.nudge(edit self, direction: Turn) {
  waiting = if direction == @direction and @motion is :turning(left) { left } else { 0 }
  @direction = direction
  @motion = :turning(min(waiting + 1, max_nudges))
}

pub fn Steering.aim(edit self, from: Heading, chair: Chair) { @swing(from, beam.heading_to(chair)) }

// Swings to a guest who could be on any tile of this cloud.
pub fn Steering.find(edit self, from: Heading, cloud: Set<Tile>) {
  claim any tile in cloud { @is_bound_for(from, beam.nearest_heading(tile)) }

  @swing(from, best_heading(from, cloud))
}

// Of the headings that are nearest to a tile of the cloud, this lights the most of it. Ties go to
// the shortest turn, and then clockwise.
fn best_heading(from: Heading, cloud: Set<Tile>) -> Heading {
  claim any tile in cloud { result == beam.nearest_heading(tile) }

  headings = Set.of(cloud.map(tile => beam.nearest_heading(tile)))
  headings.keys().min_by(heading => {
    unlit = cloud.count(tile => not beam.cone(heading).has(tile))
    clockwise = (heading - from).floor_mod(heading_count)
    (unlit, min(clockwise, heading_count - clockwise), clockwise)
  }) else panic("a cloud always has its guest's true place")
}

// Swings by the shorter way.
fn Steering.swing(edit self, from: Heading, to: Heading) {
  claim @is_bound_for(from, to)

  turn = turn_toward(from, to)
  if turn != :still { @direction = turn }
  @motion = :turning(((to - from) * turn.headings).floor_mod(heading_count))
}

// Whether the turns that are left take the beam to `to` by the shorter way, and stop there.
pub spec fn Steering.is_bound_for(self, from: Heading, to: Heading) -> Bool {
  @motion is :turning(left)
    and beam.turned(from, left * @direction.headings) == to
    and -heading_count / 2 < left * @direction.headings <= heading_count / 2
}

// The first turn of the shorter way.
fn turn_toward(from: Heading, to: Heading) -> Turn {
  clockwise = (to - from).floor_mod(heading_count)
  if clockwise == 0 { return :still }
  if clockwise <= heading_count / 2 { :clockwise } else { :counterclockwise }
}

// A sweep goes the way of an unfinished turn or swing, or else the way that the beam last turned.
pub fn Steering.toggle_sweep(edit self) {
  if @motion is :turning(0) { @direction = @last_turn }
  @motion = if @can_stop() { :turning(0) } else { :sweeping }
}

// Whether `toggle_sweep` would hold the beam still.
pub fn Steering.can_stop(self) -> Bool { @motion is :sweeping | :checking(_, _) }

// Begins a check, or moves the mark of the one that's running.
pub fn Steering.check(edit self, mark: Tile) {
  @motion = :checking(mark, @motion is :sweeping | :checking(_, true))
}

pub fn Steering.end_check(edit self) {
  if @motion is :checking(_, was_sweeping) {
    @motion = if was_sweeping { :sweeping } else { :turning(0) }
  }
}

// The marked tile, while a check is running.
pub fn Steering.mark(self) -> Tile? {
  if @motion is :checking(mark, _) { mark } else { none }
}

pub fn Steering.next_turn(edit self, from: Heading) -> Turn {
  // Turning leaves the mark alone, and reaches a heading that's beside the beam's at once.
  claim @mark() == old @mark()
  claim if @mark() is some(mark) and beam.is_beside(from, beam.nearest_heading(mark)) {
    beam.turned(from, result.headings) == beam.nearest_heading(mark)
  }

  // A swing keeps to its heading, and the beam is still just when it's there.
  claim every to: Heading {
    if (old self).is_bound_for(from, to) {
      @is_bound_for(beam.turned(from, result.headings), to) and (result == :still) == (from == to)
    }
  }

  if @mark() is some(mark) { return turn_toward(from, beam.nearest_heading(mark)) }
  if @motion is :turning(left) {
    if left == 0 { return :still }
    @motion = :turning(left - 1)
  }

  @last_turn = @direction
  @direction
}
