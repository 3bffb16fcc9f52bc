// The state of a sitting at the game, and what the player can do to it. Nothing here knows about
// the screen or the clock.
import random
import ./answer { Answer }
import ./beam { Heading }
import ./check { Checker, Finding }
import ./guests { Guest, has_room }
import ./look { Look }
import ./notebook { Notebook }
import ./party { Party, Walkers }
import ./replay { Film, Replay }
import ./round { Round, Tick }
import ./steering { Steering }

part app_secrecy

// The levels of difficulty.
pub table Evening | title: Str     | max_walkers: Walkers {
  quiet_supper    | "Quiet supper" | 1
  dinner_party    | "Dinner party" | 3
  pandemonium     | "Pandemonium"  | 6
}

// The round's final look stays on the screen for a second, since the notebook has learned from it.
const last_look_ticks = 10

pub type Stage =
  | briefing
  | dark
  | paused
  | last_look(ticks_left: Size)
  | naming(Answer)
  | verdict(Answer, Replay)

pub type App {
  // The seed stays private, since the whole case follows from it.
  seed: Int,
  // How many times the player has asked for a new case.
  new_cases: Int,
  pub readonly evening: Evening,
  pub readonly round: Round,
  pub stage: Stage = :briefing,
  // The round as it stood at each tick so far.
  pub film: Film = [],
  pub steering: Steering = Steering(),
  // The guest whose cloud the player has picked out from the others.
  pub followed: Guest? = none,
  checker: Checker = Checker(),
}
  // The case depends on these three, and on nothing else that the player has done.
  claim round.is_played_at(@round, deal(@seed, @evening, @new_cases))
  claim every method { @seed == old @seed }
  claim every method except [next_case] { @new_cases == old @new_cases }

pub fn App.new(seed: Int) -> App {
  claim result.seed == seed and result.new_cases == 0

  briefed(seed, :dinner_party, 0)
}

fn briefed(seed: Int, evening: Evening, new_cases: Int) -> App {
  App { seed, new_cases, evening, round: Round(deal(seed, evening, new_cases)) }
}

// Each case has its own stream of the seed's numbers. The first Dinner party's is stream 0.
fn deal(seed: Int, evening: Evening, new_cases: Int) -> Party {
  index = new_cases * Evening.all.size + Int(evening) - Int(Evening.dinner_party)
  var rng = random.stream(seed, index)
  Party(edit rng, evening.max_walkers)
}

pub fn App.next_case(edit self) {
  claim @new_cases == old @new_cases + 1 and @evening == old @evening

  self = briefed(@seed, @evening, @new_cases + 1)
}

pub fn App.change_evening(edit self, by: Int) {
  self = briefed(@seed, Evening.all[(Int(@evening) + by).floor_mod(Evening.all.size)], @new_cases)
}

pub fn App.start(edit self) {
  claim @film.size == 1 and identical(@film[0].value, @round) and identical(@round, old @round)

  @film = [Frozen.of(@round)]
  @stage = :dark
}

pub fn App.tick(edit self) {
  // Each new look comes in a stage that shows it, and the last one stays for ten ticks.
  claim if old @stage is :dark {
    if @round.is_over() { @stage is :last_look(10) } else { @stage is :dark }
  }

  // The player is asked just when that's over, about the chairs that are taken then.
  claim if old @stage is :last_look(had) {
    if had > 1 {
      @stage is :last_look(has) and has == had - 1
    } else {
      @stage is :naming(answer) and identical(answer, Answer(@round.truth()))
    }
  }

  // The guests move only in the dark, and each tick of that is filmed.
  claim if old @stage is :dark {
    @round.tick == old @round.tick + 1 and identical(@film, old @film + [Frozen.of(@round)])
  } else {
    identical(@round, old @round) and identical(@film, old @film)
  }

  // The notebook goes by the look alone, and takes no account of the mark.
  claim if old @stage is :dark {
    identical(@round.notebook, round.written_up(old @round.notebook, @round.tick, @round.look))
  }

  // The beam and any check go by the player's keys, the look and the notebook, and by nothing else.
  claim if old @stage is :dark {
    identical(
      (@round.heading(), @steering, @checker),
      steered(
        old @round.heading(),
        old @steering,
        old @checker,
        @round.look,
        @round.notebook,
        @round.tick,
      ),
    )
  }

  // Once the beam shows the marked guest, it keeps them lit and marked until the check names them,
  // so long as nobody else comes within two tiles. The build checks `can_keep_up_with` of every
  // tile.
  claim every guest: Guest {
    if old @stage is :dark
        and (old self).is_watching(guest)
        and beam.can_keep_up_with((old @round).truth().place(guest))
        and has_room(@round.truth(), guest) {
      @round.look.sights.has(@round.truth().place(guest))
        and (@is_watching(guest)
          or @round.is_over()
          or (@finding() is some(:guest(named, _)) and named == guest))
    }
  }

  match edit @stage {
    :briefing | :paused | :naming(_) => {}
    :dark => {
      @round.advance(@steering.next_turn(@round.heading()))
      @film.push(Frozen.of(@round))
      @checker.advance(edit @steering, @round.heading(), @round.look, @round.notebook, @round.tick)
      if @round.is_over() { @stage = :last_look(last_look_ticks) }
    }
    :last_look(ticks_left) if ticks_left > 1 => ticks_left -= 1
    :last_look(_) => @stage = :naming(Answer(@round.truth()))
    :verdict(_, replay) => replay.tick()
  }
}

// Whether the guest is really on the marked tile, and that's lit.
spec fn App.is_watching(self, guest: Guest) -> Bool {
  @steering.mark() is some(mark)
    and @round.truth().place(guest) == mark
    and @round.look.sights.has(mark)
}

// Only claims use this. It says what a tick does to the beam and a check, with no party to look at.
fn steered(
  from: Heading,
  take steering: Steering,
  take checker: Checker,
  look: Look,
  notebook: Notebook,
  now: Tick,
) -> (Heading, Steering, Checker) {
  heading = beam.turned(from, steering.next_turn(from).headings)
  checker.advance(edit steering, heading, look, notebook, now)
  (heading, steering, checker)
}

pub fn App.toggle_check(edit self) {
  // The notebook takes no account of the mark.
  claim identical(@round, old @round)

  @checker.toggle(edit @steering, @followed, @round.tick)
}

// This goes by the notebook, since a swing to the guest's true place would give that away.
pub fn App.find_followed(edit self) {
  // It only steers, so the beam turns and faces gather light at each tick just as they always do.
  claim identical(self, App { ..old self, steering: @steering })
  claim if @followed is none { identical(self, old self) }

  // It ends any check, and swings toward a place where the guest could be.
  claim if @followed is some(guest) {
    @steering.mark() is none and any tile in @round.notebook.cloud(guest) {
      @steering.is_bound_for(@round.heading(), beam.nearest_heading(tile))
    }
  }

  // When the notebook knows which way the guest is, it swings to where they really are.
  claim if @followed is some(guest) {
    to = beam.nearest_heading(@round.truth().place(guest))
    if (every tile in @round.notebook.cloud(guest) { beam.nearest_heading(tile) == to }) {
      @steering.is_bound_for(@round.heading(), to)
    }
  }

  guest = @followed else return
  @steering.find(@round.heading(), @round.notebook.cloud(guest))
}

pub fn App.finding(self) -> Finding? { @checker.finding(@round.tick) }

// Does nothing until every line has a name.
pub fn App.submit(edit self) {
  // The answer that's marked is the one that the player gave, and the replay has the whole film.
  claim if old @stage is :naming(given) and given.is_complete() {
    @stage is :verdict(marked, replay)
      and identical(marked, given)
      and identical(replay.film, old @film)
  } else {
    identical(self, old self)
  }

  if @stage is :naming(answer) and answer.is_complete() {
    @stage = :verdict(answer, Replay(replace(edit @film, [])))
    @followed = none
  }
}

pub fn App.toggle_following(edit self, guest: Guest) {
  @followed = if @followed == guest { none } else { guest }
}
