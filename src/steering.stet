// Turns key presses into the beam's turn for each tick. A terminal doesn't say when a key is let
// go, so the beam either has a few headings still to turn, or sweeps until it's stopped.
import ./beam { Heading, heading_count }
import ./room { Chair }
import ./round { Turn }

// A held key repeats faster than the beam turns. Keeping more presses would make it overshoot.
const max_nudges = 2

pub type Steering { direction: Turn = :clockwise, motion: Motion = :turning(0) }
type Motion = turning(Size) | sweeping

pub fn Steering.new() -> Steering { Steering {} }

pub fn Steering.nudge(edit self, direction: Turn) {
  waiting = if direction == @direction and @motion is :turning(left) { left } else { 0 }
  self = Steering { direction, motion: :turning(min(waiting + 1, max_nudges)) }
}

// Swings to a chair by the shorter way.
pub fn Steering.aim(edit self, from: Heading, chair: Chair) {
  clockwise = (beam.heading_to(chair) - from).floor_mod(heading_count)
  self = if clockwise == 0 {
    Steering { direction: @direction, motion: :turning(0) }
  } else if clockwise <= heading_count / 2 {
    Steering { direction: :clockwise, motion: :turning(clockwise) }
  } else {
    Steering { direction: :counterclockwise, motion: :turning(heading_count - clockwise) }
  }
}

// A sweep goes the way that the beam last turned.
pub fn Steering.toggle_sweep(edit self) {
  @motion = if @is_sweeping() { :turning(0) } else { :sweeping }
}

pub fn Steering.is_sweeping(self) -> Bool { @motion is :sweeping }

pub fn Steering.next_turn(edit self) -> Turn {
  if @motion is :turning(left) {
    if left == 0 { return :still }
    @motion = :turning(left - 1)
  }

  @direction
}
