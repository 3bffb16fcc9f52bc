// The state of a sitting at the game, and what the player can do to it. Nothing here knows about
// the screen or the clock.
import random
import ./answer { Answer }
import ./guests { Guest }
import ./party { Party }
import ./round { Round }
import ./steering { Steering }

pub type Stage = dark | naming(Answer)

pub data App {
  stage: Stage = :dark,
  round: Round,
  steering: Steering = Steering(),
  // The guest whose cloud the player has picked out from the others.
  followed: Guest? = none,
}

pub fn App.new(seed: Int) -> App {
  var rng = random.new(seed)
  App { round: Round(Party(edit rng, 3)) }
}

pub fn App.tick(edit self) {
  match @stage {
    :dark => {
      @round.advance(@steering.next_turn())
      if @round.is_over() { @stage = :naming(Answer(@round.truth())) }
    }
    :naming(_) => {}
  }
}

pub fn App.toggle_following(edit self, guest: Guest) {
  @followed = if @followed == guest { none } else { guest }
}
