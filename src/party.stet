// What the guests really do in the dark. It's all planned before the round begins, so nothing that
// the player does can change it.
import random { Rng }
import ./guests { Guest, Scene, guest_count }
import ./room { Chair, Tile, is_step, is_walk }

// The power returns after this many steps.
pub const last_step = 90
pub type Step = Int where 0 <= it <= last_step

pub type Walkers = Int where 1 <= it <= guest_count

// How far out of their way a guest will go, in steps, and how long they'll lurk there.
const max_detour = 6
const max_lurk = 3

// One trip in this many ends back in the chair where it began.
const feint_odds = 5

// The chance, at each step, that another guest joins those who are already up.
const restlessness = 0.4

// One guest's tile at each step, until they sit down in `chair` for good.
type Itinerary { tiles: List<Tile>, chair: Chair }
  claim is_walk(@tiles) and @tiles.size <= last_step + 1 and @tiles[@tiles.size - 1] == @chair.tile

fn Itinerary.new(chair: Chair) -> Itinerary { Itinerary { tiles: [chair.tile], chair } }

fn Itinerary.place(self, step: Step) -> Tile {
  claim result.is_floor()

  @tiles.get(step) else @chair.tile
}

fn Itinerary.is_walking_after(self, step: Step) -> Bool { @tiles.size > step + 1 }

// A guest gets up after step `start`, creeps to `lookout`, lurks there and goes on to `chair`.
data Trip { start: Step, lookout: Tile, lurk: Size, chair: Chair }

// Adds the trip, unless the power would return before it ended.
fn Itinerary.add_if_in_time(edit self, trip: Trip) {
  claim @chair == trip.chair or @chair == old @chair

  var tiles = @tiles
  wait(edit tiles, trip.start + 1 - tiles.size)
  room.walk_on(edit tiles, trip.lookout)
  wait(edit tiles, trip.lurk)
  room.walk_on(edit tiles, trip.chair.tile)
  if tiles.size <= last_step + 1 { self = Itinerary { tiles, chair: trip.chair } }
}

fn wait(edit walk: List<Tile>, steps: Int) {
  proved require is_walk(walk)

  claim is_walk(walk)

  here = walk[walk.size - 1]
  for _ in 0..steps { walk.push(here) }
}

pub type Party { itineraries: [Itinerary; guest_count], pub readonly thief: Guest }
  claim has_no_shared_chair(@itineraries)

spec fn has_no_shared_chair(itineraries: [Itinerary; guest_count]) -> Bool {
  every i in 0..guest_count {
    every j in 0..i { itineraries[i].chair != itineraries[j].chair }
  }
}

// Plans an evening in which at most `max_walkers` guests are on their feet at once.
pub fn Party.new(edit rng: Rng, max_walkers: Walkers) -> Party {
  var itineraries = first_seats(edit rng)

  // Whoever has sat for longest is at the front, so that everyone gets a turn.
  var queue: List<Guest> = copy Guest.all
  rng.shuffle(edit queue)

  for step in 0..last_step {
    walkers = itineraries.count(each => each.is_walking_after(step))
    if walkers >= max_walkers or (walkers > 0 and not rng.chance(restlessness)) { continue }
    turn =
      queue.find_where(guest => not itineraries[Int(guest)].is_walking_after(step)) else continue
    guest = queue.remove(turn)
    queue.push(guest)

    is_feint = itineraries[Int(guest)].tiles.size > 1 and rng.below(feint_odds) == 0
    from = itineraries[Int(guest)].chair
    to = if is_feint { from } else { free_chair(edit rng, itineraries) }
    itineraries[Int(guest)].add_if_in_time(plan_trip(edit rng, step, from, to))
  }

  // The brooch only shows on a guest who's away from their chair, so the thief is one who got up.
  thief = rng.choice(Guest.all.filter(guest => itineraries[Int(guest)].tiles.size > 1))
    else panic("someone gets up at the first step")
  Party { itineraries, thief }
}

fn first_seats(edit rng: Rng) -> [Itinerary; guest_count] {
  claim has_no_shared_chair(result)

  var itineraries = [Itinerary.new(Chair.all[0]); guest_count]
  for i in 1..guest_count { itineraries[i] = Itinerary.new(Chair.all[i]) }

  // A few rounds of musical chairs mix up the seating, and never put two guests together.
  for _ in 0..guest_count * guest_count {
    chair = free_chair(edit rng, itineraries)
    itineraries[rng.below(guest_count)] = Itinerary.new(chair)
  }

  itineraries
}

// Picks a chair that nobody is in or on the way to.
fn free_chair(edit rng: Rng, itineraries: [Itinerary; guest_count]) -> Chair {
  claim every each in itineraries { each.chair != result }

  free = Chair.all.filter(chair => itineraries.all(each => each.chair != chair))
  rng.choice(free) else panic("there are more chairs than guests")
}

fn plan_trip(edit rng: Rng, start: Step, from: Chair, to: Chair) -> Trip {
  claim result.chair == to and result.lookout.is_floor()

  longest = from.tile.distance_to(to.tile) + max_detour
  lookouts = room.all_tiles.filter(tile => {
    tile.is_floor()
      and tile.chair() is none
      and from.tile.distance_to(tile) + tile.distance_to(to.tile) <= longest
  })

  lookout = rng.choice(lookouts) else panic("there's bare floor beside every chair")
  Trip { start, lookout, lurk: rng.below(max_lurk + 1), chair: to }
}

pub fn Party.scene(self, step: Step) -> Scene {
  claim result.thief == @thief
  claim every guest: Guest { result.place(guest).is_floor() }
  claim every i in 0..guest_count { result.places[i] == @itineraries[i].place(step) }

  var places = [@itineraries[0].place(step); guest_count]
  for i in 1..guest_count { places[i] = @itineraries[i].place(step) }
  Scene { places, thief: @thief }
}

// Each guest walks on from where that same guest was, and the brooch never changes hands.
pub proof fn nobody_jumps(party: Party, step: Step) {
  require step < last_step

  claim every guest: Guest {
    is_step(party.scene(step).place(guest), party.scene(step + 1).place(guest))
  }

  claim party.scene(step).thief == party.scene(step + 1).thief
}

// When the power returns, each guest is in exactly one chair, and has it to themselves.
pub proof fn everyone_ends_in_one_chair(party: Party, guest: Guest, other: Guest) {
  claim Chair.all.count(chair => chair.tile == party.scene(last_step).place(guest)) == 1
  claim guest == other or party.scene(last_step).place(guest) != party.scene(last_step).place(other)
}
