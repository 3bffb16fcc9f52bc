// One blackout, a tick at a time: the guests walk, the beam shines, and the notebook keeps up.
import ./beam { Beam, Brightness, Heading, full_exposure, is_in_clear_view }
import ./guests { Guest, Scene, has_shared_tile }
import ./look { Look, Sight, is_true_look }
import ./notebook { Notebook, allows, has_noted }
import ./party { Party, Step, last_step }
import ./room { Chair, Tile, is_step }

pub const tick_time = 100ms
pub const ticks_per_step = 6
pub const last_tick = last_step * ticks_per_step
pub type Tick = Int where 0 <= it <= last_tick

// The battery runs down, so faces take longer and longer, and can't all be left until the end.
const first_brightness = 14
const last_brightness = 5  // It only falls this far on the tick when the power returns.

pub table Turn     | headings: Int {
  counterclockwise | -1
  still            | 0
  clockwise        | 1
}

// The beam turns by at most one heading in a tick.
claim every turn: Turn { turn.headings.abs() <= 1 }

pub type Round {
  party: Frozen<Party>,
  beam: Beam,
  pub readonly tick: Tick,
  pub readonly look: Look,
  pub readonly notebook: Notebook,
}
  // The notebook never rules out where a guest really is, or the real thief.
  claim allows(@notebook, @party.scene(step_at(@tick)))

  // What's in the beam is really there.
  claim is_true_look(@look, @party.scene(step_at(@tick)))

  // The look is the player's own beam's, as it is now.
  claim identical(@look, @beam.look(@party.scene(step_at(@tick))))

fn step_at(tick: Tick) -> Step { tick / ticks_per_step }

pub fn Round.new(take party: Party) -> Round {
  claim result.tick == 0
  claim identical(result.party.value, party)
  claim every exposure in result.beam.exposures { exposure == 0 }

  // The notebook begins with no more than the roll call showed.
  claim every rival: Scene {
    if fits_roll_call(rival, result.truth()) { allows(result.notebook, rival) }
  }

  scene = party.scene(0)
  beam = Beam {}
  Round {
    party: Frozen.of(party),
    beam,
    tick: 0,
    look: beam.look(scene),
    notebook: roll_call(scene),
  }
}

// Before the clock starts, the beam rests on each chair for long enough to show the face in it.
fn roll_call(scene: Scene) -> Notebook {
  proved require every guest: Guest { scene.place(guest).is_floor() }

  claim allows(result, scene)
  claim every rival: Scene {
    if fits_roll_call(rival, scene) { allows(result, rival) }
  }

  var notebook = Notebook()
  for chair in Chair.all { notebook.record(long_look(chair, scene)) }
  notebook
}

fn long_look(chair: Chair, scene: Scene) -> Look {
  claim is_true_look(result, scene)
  claim every tile: Tile {
    result.sights.has(tile) == beam.cone(beam.heading_to(chair)).has(tile)
  }

  var aimed = Beam { heading: beam.heading_to(chair) }
  aimed.shine(scene, full_exposure)
  aimed.look(scene)
}

// Whether all that the roll call shows of `scene` is also true of `rival`.
spec fn fits_roll_call(rival: Scene, scene: Scene) -> Bool {
  (every guest: Guest { rival.place(guest).is_floor() })
    and every chair: Chair { is_true_look(long_look(chair, scene), rival) }
}

pub fn Round.advance(edit self, turn: Turn) {
  require not @is_over()

  claim @tick == old @tick + 1 and identical(@party, old @party)

  // Nobody jumps, and the brooch stays with the thief.
  claim every guest: Guest {
    is_step((old self).truth().place(guest), @truth().place(guest))
  }

  claim @truth().thief == (old self).truth().thief

  // The beam turns as it's told to.
  claim @heading() == (old @heading() + turn.headings).floor_mod(beam.heading_count)

  // A face gains one tick's light while it's in clear view, and otherwise starts again.
  claim every guest: Guest {
    @beam.exposures[Int(guest)]
      == if is_in_clear_view(@heading(), @truth(), guest) {
        min((old @beam).exposures[Int(guest)] + brightness_at(@tick), full_exposure)
      } else {
        0
      }
  }

  // The look covers the beam, and nothing outside it.
  claim every tile: Tile { @look.sights.has(tile) == beam.cone(@heading()).has(tile) }

  // Someone who had only the last notebook, a watch and this look would write the same notebook.
  claim identical(@notebook, written_up(old @notebook, @tick, @look))

  // The notebook keeps every story that fits the look and the guests' speed, and not just the true
  // one. So it can't have learned anything in another way.
  claim keeps_every_story(old @notebook, @notebook, @tick, @look)

  // A cloud grows by no more than a guest can walk, and loses the places that the look rules out.
  claim every guest: Guest {
    every tile in @notebook.cloud(guest) {
      (any from in (old @notebook).cloud(guest) { can_move(from, tile, @tick) })
        and @look.sights.get(tile) != some(Sight.nobody)
        and not (@look.sights.get(tile) is some(:face(other, _)) and other != guest)
    }
  }

  // Each face and pair of hands goes in the notebook at once, and nobody becomes a suspect again.
  claim every tile, sight in @look.sights { has_noted(@notebook, tile, sight) }
  claim (old @notebook).suspects.has_all(@notebook.suspects)

  tick = @tick + 1
  scene = @party.scene(step_at(tick))
  if step_at(tick) > step_at(@tick) {
    proof party.nobody_jumps(@party, step_at(@tick))
    @notebook.spread()
  }

  @tick = tick
  @beam.heading = beam.turned(@beam.heading, turn.headings)
  @beam.shine(scene, brightness_at(tick))
  @look = @beam.look(scene)
  @notebook.record(@look)
}

// Only claims use this. It says what a tick does to the notebook, with no party to look at.
pub fn written_up(take notebook: Notebook, tick: Tick, look: Look) -> Notebook {
  claim keeps_every_story(old notebook, result, tick, look)

  if tick % ticks_per_step == 0 { notebook.spread() }
  notebook.record(look)
  notebook
}

// Guests take a step on the beat, and stand still on the ticks between.
spec fn can_move(from: Tile, to: Tile, tick: Tick) -> Bool {
  if tick % ticks_per_step == 0 { is_step(from, to) } else { from == to }
}

// Whether `later` allows each scene that fits the look, and can follow one that `earlier` allows.
spec fn keeps_every_story(earlier: Notebook, later: Notebook, tick: Tick, look: Look) -> Bool {
  every before: Scene {
    every after: Scene {
      if allows(earlier, before) and can_follow(before, after, tick) and is_true_look(look, after) {
        allows(later, after)
      }
    }
  }
}

spec fn can_follow(before: Scene, after: Scene, tick: Tick) -> Bool {
  after.thief == before.thief
    and every guest: Guest { can_move(before.place(guest), after.place(guest), tick) }
}

fn brightness_at(tick: Tick) -> Brightness {
  first_brightness - (first_brightness - last_brightness) * tick / last_tick
}

pub fn Round.is_over(self) -> Bool { @tick == last_tick }

pub fn Round.time_left(self) -> Duration { tick_time * (last_tick - @tick) }

// The charge that's left, as a percentage.
pub fn Round.battery(self) -> Int { 100 * brightness_at(@tick) / first_brightness }

pub fn Round.heading(self) -> Heading { @beam.heading }

// Where everyone really is, which the player mustn't be shown until they've answered.
pub fn Round.truth(self) -> Scene { @party.scene(step_at(@tick)) }

pub spec fn is_played_at(round: Round, party: Party) -> Bool { identical(round.party.value, party) }

// The scene that an answer is marked against has each guest alone in exactly one chair.
pub proof fn ends_with_everyone_seated(round: Round) {
  require round.is_over()

  // It's the end of the party's plan, so the power never returns with a step still to be taken.
  claim round.truth() == round.party.scene(last_step)

  claim not has_shared_tile(round.truth())
  claim every guest: Guest {
    Chair.all.count(chair => chair.tile == round.truth().place(guest)) == 1
  }
}

// Whether the player has seen the same of two rounds, whatever the guests are really doing in each.
pub spec fn seem_alike(one: Round, other: Round) -> Bool {
  one.tick == other.tick
    and one.heading() == other.heading()
    and identical(one.look, other.look)
    and identical(one.notebook, other.notebook)
}
