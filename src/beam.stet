// The flashlight, which the player holds in the middle of the table.
import math { tau }
import ./guests { Guest, Scene, guest_count }
import ./look { Hands, Look, Sight, is_alone_at, is_true_look, is_true_sight }
import ./room { Chair, Tile, is_chair, is_step }

// Headings count clockwise from the top of the screen.
pub const heading_count = 24
pub type Heading = Int where 0 <= it < heading_count

// The beam spills a little past the headings on either side of its own.
const half_angle = 1.1 * tau / F64(heading_count)

// A face is made out once this much light has fallen on it without a break.
pub const full_exposure = 100
pub type Exposure = Int where 0 <= it <= full_exposure

// How much light the beam gives in one tick.
pub type Brightness = Int where 1 <= it <= full_exposure

const cones: List<Set<Tile>> = List.filled_by(heading_count, heading => find_cone(heading))

fn find_cone(heading: Int) -> Set<Tile> {
  angle = tau * F64(heading) / F64(heading_count)
  Set.of(room.all_tiles.filter(tile => {
    (x, y) = (F64(tile.x), F64(tile.y))
    x * angle.sin() - y * angle.cos() > (x * x + y * y).sqrt() * half_angle.cos()
  }))
}

// The tiles that the beam lights.
pub fn cone(heading: Heading) -> read Set<Tile> { cones[heading] }

pub fn heading_to(chair: Chair) -> Heading { Int(chair) * heading_count / Chair.all.size }

pub fn nearest_heading(tile: Tile) -> Heading {
  headings = F64(tile.x).atan2(F64(-tile.y)) / tau * F64(heading_count)
  turned(0, headings.round().to_int() else panic("an angle is half a turn at most"))
}

// Wherever the beam lights this tile from, one turn at most brings it to the nearest heading, and
// that lights every tile that a guest could step to.
pub spec fn can_keep_up_with(tile: Tile) -> Bool {
  (every heading: Heading {
    if cone(heading).has(tile) { is_beside(heading, nearest_heading(tile)) }
  })
    and every next: Tile {
      if is_step(tile, next) { cone(nearest_heading(tile)).has(next) }
    }
}

pub fn is_beside(one: Heading, other: Heading) -> Bool {
  other == one or other == turned(one, 1) or other == turned(one, -1)
}

fn has_margin(tile: Tile) -> Bool {
  claim if result { can_keep_up_with(tile) }

  nearest = nearest_heading(tile)
  for heading in 0..heading_count {
    if cone(heading).has(tile) and not is_beside(heading, nearest) { return false }
  }

  tile.next_tiles().all(next => cone(nearest).has(next))
}

// The prover can't work out the cones, so the build tries every tile of the floor.
const can_keep_up_everywhere: Bool = room.floor.all(tile => has_margin(tile))
claim can_keep_up_everywhere

pub fn turned(heading: Heading, clockwise: Int) -> Heading {
  (heading + clockwise).floor_mod(heading_count)
}

pub data Beam { heading: Heading = 0, exposures: [Exposure; guest_count] = [0; guest_count] }

// Shines for one tick. A face gathers light only while it's in the beam with nobody in the way.
pub fn Beam.shine(edit self, scene: Scene, brightness: Brightness) {
  claim @heading == old @heading
  claim every guest: Guest {
    @exposures[Int(guest)]
      == if is_in_clear_view(@heading, scene, guest) {
        min((old @exposures)[Int(guest)] + brightness, full_exposure)
      } else {
        0
      }
  }

  for i in 0..guest_count {
    is_clear = @has_clear_view(scene, Guest.all[i])
    @exposures[i] = if is_clear { min(@exposures[i] + brightness, full_exposure) } else { 0 }
  }
}

fn Beam.has_clear_view(self, scene: Scene, guest: Guest) -> Bool {
  claim result == is_in_clear_view(@heading, scene, guest)

  tile = scene.place(guest)
  cone(@heading).has(tile) and Guest.all.all(other => other == guest or scene.place(other) != tile)
}

pub spec fn is_in_clear_view(heading: Heading, scene: Scene, guest: Guest) -> Bool {
  cone(heading).has(scene.place(guest)) and is_alone_at(scene, guest, scene.place(guest))
}

pub fn Beam.look(self, scene: Scene) -> Look {
  claim is_true_look(result, scene)

  // It shows every tile that's lit, and no other.
  claim every tile: Tile { result.sights.has(tile) == cone(@heading).has(tile) }

  // The caption lists figures in this order, so it mustn't depend on who they are.
  claim result.sights.keys() == cone(@heading).keys()

  // It shows no face too soon.
  claim every _, sight in result.sights {
    if sight is :face(guest, _) { @exposures[Int(guest)] == full_exposure }
  }

  // It holds back no face that's ready.
  claim every tile, sight in result.sights {
    if sight == :silhouette { not @has_made_out(tile, scene) }
  }

  // It shows the hands of those who are out of a chair, and of nobody else.
  claim every tile, sight in result.sights {
    if sight is :face(_, hands) { (hands == :hidden) == is_chair(tile) }
  }

  // Each silhouette comes with the light that has fallen on it, and nothing else does.
  claim @are_true_exposures(result.exposures, result.sights, scene)

  var sights = Map<Tile, Sight>()
  for tile in cone(@heading) { sights[tile] = @sight_at(tile, scene) }
  Look { sights, exposures: @exposures_of(sights, scene) }
}

fn Beam.exposures_of(self, sights: Map<Tile, Sight>, scene: Scene) -> Map<Tile, Exposure> {
  claim @are_true_exposures(result, sights, scene)

  var exposures = Map<Tile, Exposure>()
  for tile, sight in sights {
    if sight == :silhouette { exposures[tile] = @exposure_at(tile, scene) }
  }

  exposures
}

fn Beam.exposure_at(self, tile: Tile, scene: Scene) -> Exposure {
  claim every guest: Guest {
    if is_alone_at(scene, guest, tile) { result == @exposures[Int(guest)] }
  }

  [guest] = scene.guests_at(tile) else return 0
  @exposures[Int(guest)]
}

spec fn Beam.are_true_exposures(
  self,
  exposures: Map<Tile, Exposure>,
  sights: Map<Tile, Sight>,
  scene: Scene,
) -> Bool {
  (every tile: Tile {
    exposures.has(tile) == (sights.get(tile) == some(Sight.silhouette))
  })
    and every tile, exposure in exposures {
      every guest: Guest {
        if is_alone_at(scene, guest, tile) { exposure == @exposures[Int(guest)] }
      }
    }
}

fn Beam.sight_at(self, tile: Tile, scene: Scene) -> Sight {
  claim is_true_sight(result, tile, scene)
  claim if result is :face(guest, _) { @exposures[Int(guest)] == full_exposure }
  claim if result == :silhouette { not @has_made_out(tile, scene) }
  claim if result is :face(_, hands) { (hands == :hidden) == is_chair(tile) }

  match scene.guests_at(tile) {
    [] => :nobody
    [guest] if @exposures[Int(guest)] == full_exposure => :face(guest, hands_of(guest, scene))
    [_] => :silhouette
    else => :crowd
  }
}

spec fn Beam.has_made_out(self, tile: Tile, scene: Scene) -> Bool {
  any guest: Guest {
    scene.place(guest) == tile and @exposures[Int(guest)] == full_exposure
  }
}

fn hands_of(guest: Guest, scene: Scene) -> Hands {
  if scene.place(guest).chair() is not none { return :hidden }
  if guest == scene.thief { :brooch } else { :empty }
}
