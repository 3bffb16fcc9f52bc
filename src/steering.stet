// Turns key presses into the beam's turn for each tick. A terminal doesn't say when a key is let
// go, so the beam has a few headings still to turn, sweeps until it's stopped, or checks a mark.
import ./beam { Heading, heading_count }
import ./room { Chair, Tile }
import ./round { Turn }

// A held key repeats faster than the beam turns. Keeping more presses would make it overshoot.
const max_nudges = 2

pub type Steering {
  motion: Motion = :still,
  // The way that the beam last really turned, apart from a check's turns.
  last_turn: Turn = :clockwise,
}

// A check is one of the motions, so any key that steers the beam ends it. Its `sweep` is the way of
// the sweep that it interrupted, if there was one.
type Motion =
  | still
  | turning(direction: Turn, left: HeadingsLeft)
  | sweeping(direction: Turn)
  | checking(mark: Tile, sweep: Turn?)

type HeadingsLeft = Size where it >= 1

fn turning_by(direction: Turn, headings: Size) -> Motion {
  if headings == 0 { :still } else { :turning(direction, headings) }
}

pub fn Steering.new() -> Steering { Steering {} }

pub fn Steering.nudge(edit self, direction: Turn) {
  waiting = if @motion is :turning(way, left) and way == direction { left } else { 0 }
  @motion = :turning(direction, min(waiting + 1, max_nudges))
}

pub fn Steering.aim(edit self, from: Heading, chair: Chair) { @swing(from, beam.heading_to(chair)) }

// Swings to a guest who could be on any tile of this cloud.
pub fn Steering.find(edit self, from: Heading, cloud: Set<Tile>) {
  claim any tile in cloud { @is_bound_for(from, beam.nearest_heading(tile)) }

  @swing(from, best_heading(from, cloud))
}

// Of the headings that are nearest to a tile of the cloud, this lights the most of it. Ties go to
// the shortest turn, and then clockwise.
fn best_heading(from: Heading, cloud: Set<Tile>) -> Heading {
  claim any tile in cloud { result == beam.nearest_heading(tile) }

  headings = Set.of(cloud.map(tile => beam.nearest_heading(tile)))
  headings.keys().min_by(heading => {
    unlit = cloud.count(tile => not beam.cone(heading).has(tile))
    (direction, distance) = shorter_way(from, heading)
    (unlit, distance, direction == :counterclockwise)
  }) else panic("a cloud always has its guest's true place")
}

fn Steering.swing(edit self, from: Heading, to: Heading) {
  claim @is_bound_for(from, to)

  (direction, distance) = shorter_way(from, to)
  @motion = turning_by(direction, distance)
}

// Which way to turn, and by how many headings. If the two ways are equal, it's clockwise.
fn shorter_way(from: Heading, to: Heading) -> (Turn, Size) {
  clockwise = (to - from).floor_mod(heading_count)
  if clockwise == 0 { return (:still, 0) }
  if clockwise <= heading_count / 2 { return (:clockwise, clockwise) }
  (:counterclockwise, heading_count - clockwise)
}

// Whether the turns that are left take the beam to `to` by the shorter way, and stop there.
pub spec fn Steering.is_bound_for(self, from: Heading, to: Heading) -> Bool {
  match @motion {
    :still => from == to
    :turning(direction, left) => beam.turned(from, left * direction.headings) == to
      and -heading_count / 2 < left * direction.headings <= heading_count / 2
    :sweeping(_) | :checking(_, _) => false
  }
}

// A sweep goes the way of an unfinished turn or swing, or else the way that the beam last turned.
pub fn Steering.toggle_sweep(edit self) {
  @motion = match @motion {
    :still => :sweeping(@last_turn)
    :turning(direction, _) => :sweeping(direction)
    :sweeping(_) | :checking(_, _) => :still
  }
}

// Whether `toggle_sweep` would hold the beam still.
pub fn Steering.can_stop(self) -> Bool { @motion is :sweeping(_) | :checking(_, _) }

// Begins a check, or moves the mark of the one that's running.
pub fn Steering.check(edit self, mark: Tile) {
  @motion = match @motion {
    :still | :turning(_, _) => :checking(mark, none)
    :sweeping(direction) => :checking(mark, direction)
    :checking(_, sweep) => :checking(mark, sweep)
  }
}

pub fn Steering.end_check(edit self) {
  if @motion is :checking(_, sweep) {
    @motion = if sweep is some(direction) { :sweeping(direction) } else { :still }
  }
}

// The marked tile, while a check is running.
pub fn Steering.mark(self) -> Tile? {
  if @motion is :checking(mark, _) { mark } else { none }
}

pub fn Steering.next_turn(edit self, from: Heading) -> Turn {
  // Turning leaves the mark alone, and reaches a heading that's beside the beam's at once.
  claim @mark() == old @mark()
  claim if @mark() is some(mark) and beam.is_beside(from, beam.nearest_heading(mark)) {
    beam.turned(from, result.headings) == beam.nearest_heading(mark)
  }

  // A swing keeps to its heading, and the beam is still just when it's there.
  claim every to: Heading {
    if (old self).is_bound_for(from, to) {
      @is_bound_for(beam.turned(from, result.headings), to) and (result == :still) == (from == to)
    }
  }

  match @motion {
    :still => :still
    :turning(direction, left) => {
      @motion = turning_by(direction, left - 1)
      @last_turn = direction
      direction
    }
    :sweeping(direction) => {
      @last_turn = direction
      direction
    }
    :checking(mark, _) => shorter_way(from, beam.nearest_heading(mark)).0
  }
}
