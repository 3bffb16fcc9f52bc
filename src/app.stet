// The state of a sitting at the game, and what the player can do to it. Nothing here knows about
// the screen or the clock.
import random
import ./answer { Answer }
import ./guests { Guest }
import ./party { Party }
import ./replay { Film, Replay }
import ./round { Round }
import ./steering { Steering }

pub type Stage = dark | naming(Answer) | verdict(Answer, Replay)

pub data App {
  stage: Stage = :dark,
  round: Round,
  // The round as it stood at each tick so far.
  film: Film,
  steering: Steering = Steering(),
  // The guest whose cloud the player has picked out from the others.
  followed: Guest? = none,
}

pub fn App.new(seed: Int) -> App {
  var rng = random.new(seed)
  round = Round(Party(edit rng, 3))
  App { round, film: [Frozen.of(round)] }
}

pub fn App.tick(edit self) {
  match edit @stage {
    :dark => {
      @round.advance(@steering.next_turn())
      @film.push(Frozen.of(@round))
      if @round.is_over() { @stage = :naming(Answer(@round.truth())) }
    }
    :naming(_) => {}
    :verdict(_, replay) => replay.tick()
  }
}

// Does nothing until every line has a name.
pub fn App.submit(edit self) {
  if @stage is :naming(answer) and answer.is_complete() {
    @stage = :verdict(answer, Replay(replace(edit @film, [])))
    @followed = none
  }
}

pub fn App.toggle_following(edit self, guest: Guest) {
  @followed = if @followed == guest { none } else { guest }
}
