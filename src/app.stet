// The state of a sitting at the game, and what the player can do to it. Nothing here knows about
// the screen or the clock. The rules that the longer claims name are spelled out in app_rules.stet.
import random
import ./answer { Answer }
import ./beam { Heading }
import ./check { Checker, Finding }
import ./guests { Guest, has_room }
import ./look { Look }
import ./notebook { Notebook }
import ./party { Party, Walkers }
import ./replay { Film, Replay }
import ./round { Round, Tick }
import ./steering { Steering }

part app_rules, app_secrecy

// The levels of difficulty.
pub table Evening | title: Str     | max_walkers: Walkers {
  quiet_supper    | "Quiet supper" | 1
  dinner_party    | "Dinner party" | 3
  pandemonium     | "Pandemonium"  | 6
}

// The round's final look stays on the screen for a second, since the notebook has learned from it.
const last_look_ticks = 10

pub type Stage =
  | briefing
  | dark
  | paused
  | last_look(ticks_left: Size)
  | naming(Answer)
  | verdict(Answer, Replay)

pub type App {
  // The seed stays private, since the whole case follows from it.
  seed: Int,
  // How many times the player has asked for a new case.
  new_cases: Int,
  pub readonly evening: Evening,
  pub readonly round: Round,
  pub stage: Stage = :briefing,
  // The round as it stood at each tick so far.
  pub film: Film = [],
  pub steering: Steering = Steering(),
  // The guest whose cloud the player has picked out from the others.
  pub followed: Guest? = none,
  checker: Checker = Checker(),
}
  // The case depends on these three, and on nothing else that the player has done.
  claim round.is_played_at(@round, deal(@seed, @evening, @new_cases))
  claim every method { @seed == old @seed }
  claim every method except [next_case] { @new_cases == old @new_cases }

pub fn App.new(seed: Int) -> App {
  claim result.seed == seed and result.new_cases == 0

  briefed(seed, :dinner_party, 0)
}

fn briefed(seed: Int, evening: Evening, new_cases: Int) -> App {
  App { seed, new_cases, evening, round: Round(deal(seed, evening, new_cases)) }
}

// Each case has its own stream of the seed's numbers. The first Dinner party's is stream 0.
fn deal(seed: Int, evening: Evening, new_cases: Int) -> Party {
  index = new_cases * Evening.all.size + Int(evening) - Int(Evening.dinner_party)
  var rng = random.stream(seed, index)
  Party(edit rng, evening.max_walkers)
}

pub fn App.next_case(edit self) {
  claim @new_cases == old @new_cases + 1 and @evening == old @evening

  self = briefed(@seed, @evening, @new_cases + 1)
}

pub fn App.change_evening(edit self, by: Int) {
  self = briefed(@seed, Evening.all[(Int(@evening) + by).floor_mod(Evening.all.size)], @new_cases)
}

pub fn App.start(edit self) {
  claim @film.size == 1 and identical(@film[0].value, @round) and identical(@round, old @round)

  @film = [Frozen.of(@round)]
  @stage = :dark
}

pub fn App.tick(edit self) {
  claim shows_the_last_look_before_asking(old self, self)
  claim films_every_move(old self, self)
  claim notebook_goes_by_the_look(old self, self)
  claim beam_goes_by_what_was_seen(old self, self)
  claim keeps_a_marked_guest_lit(old self, self)

  match edit @stage {
    :briefing | :paused | :naming(_) => {}
    :dark => {
      @round.advance(@steering.next_turn(@round.heading()))
      @film.push(Frozen.of(@round))
      @checker.advance(edit @steering, @round.heading(), @round.look, @round.notebook, @round.tick)
      if @round.is_over() { @stage = :last_look(last_look_ticks) }
    }
    :last_look(ticks_left) if ticks_left > 1 => ticks_left -= 1
    :last_look(_) => @stage = :naming(Answer(@round.truth()))
    :verdict(_, replay) => replay.tick()
  }
}

pub fn App.toggle_check(edit self) {
  // The notebook takes no account of the mark.
  claim identical(@round, old @round)

  @checker.toggle(edit @steering, @followed, @round.tick)
}

// This goes by the notebook, since a swing to the guest's true place would give that away.
pub fn App.find_followed(edit self) {
  // It only steers, so the beam turns and faces gather light at each tick just as they always do.
  claim identical(self, App { ..old self, steering: @steering })
  claim if @followed is none { identical(self, old self) }
  claim if @followed is some(guest) { @swings_toward_a_place_of(guest) }
  claim if @followed is some(guest) { @finds_if_the_way_is_known(guest) }

  guest = @followed else return
  @steering.find(@round.heading(), @round.notebook.cloud(guest))
}

pub fn App.finding(self) -> Finding? { @checker.finding(@round.tick) }

// Does nothing until every line has a name.
pub fn App.submit(edit self) {
  // The answer that's marked is the one that the player gave, and the replay has the whole film.
  claim if old @stage is :naming(given) and given.is_complete() {
    @stage is :verdict(marked, replay)
      and identical(marked, given)
      and identical(replay.film, old @film)
  } else {
    identical(self, old self)
  }

  if @stage is :naming(answer) and answer.is_complete() {
    @stage = :verdict(answer, Replay(replace(edit @film, [])))
    @followed = none
  }
}

pub fn App.toggle_following(edit self, guest: Guest) {
  @followed = if @followed == guest { none } else { guest }
}
