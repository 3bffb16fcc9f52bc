// The state of a sitting at the game, and what the player can do to it. Nothing here knows about
// the screen or the clock.
import random
import ./party { Party }
import ./round { Round }
import ./steering { Steering }

pub data App { round: Round, steering: Steering = Steering() }

pub fn App.new(seed: Int) -> App {
  var rng = random.new(seed)
  App { round: Round(Party(edit rng, 3)) }
}

pub fn App.tick(edit self) {
  if not @round.is_over() { @round.advance(@steering.next_turn()) }
}
