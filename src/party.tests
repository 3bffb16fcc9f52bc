pub fn planned(seed: Int, max_walkers: Walkers) -> Party {
  var rng = random.new(seed)
  Party(edit rng, max_walkers)
}

// The same figures walk the same paths, but two who meet on a tile go on along each other's, and
// the next guest has the brooch.
pub fn twin_of(party: Party) -> Party {
  var paths = Guest.all.map(guest => {
    List.filled_by(last_step + 1, step => party.scene(step).place(guest))
  })

  for step in 0..last_step {
    for i in 0..guest_count {
      j = paths[..i].find_where(path => path[step] == paths[i][step]) else continue
      rest = paths[i].split_off(step)
      other_rest = paths[j].split_off(step)
      paths[i].append(other_rest)
      paths[j].append(rest)
    }
  }

  var itineraries = party.itineraries
  for i, tiles in paths {
    chair = tiles[last_step].chair() else panic("every path ends in a chair")
    itineraries[i] = Itinerary { tiles, chair }
  }

  Party { itineraries, thief: Guest.all[(Int(party.thief) + 1) % guest_count] }
}

test "guests walk a tile at a time, and end in six different chairs" (seed: u32, walkers: Walkers) {
  party = planned(seed, walkers)
  for step in 0..last_step {
    for guest in Guest.all {
      (from, to) = (party.scene(step).place(guest), party.scene(step + 1).place(guest))
      expect from.distance_to(to) <= 1 and to.is_floor()
    }
  }

  expect Set.of(party.scene(last_step).places.filter_map(tile => tile.chair())).size == guest_count
}

test "nobody sits on a lap, and only so many are up at once" (seed: u32, walkers: Walkers) {
  party = planned(seed, walkers)
  for step in 0..=last_step {
    chairs = party.scene(step).places.filter_map(tile => tile.chair())
    expect Set.of(chairs).size == chairs.size
    expect guest_count - chairs.size <= (if step == 0 { 0 } else { walkers })
  }
}

test "the thief leaves their chair at some point" (seed: u32, walkers: Walkers) {
  party = planned(seed, walkers)
  steps = List.filled_by(last_step, step => party.scene(step))
  expect steps.any(scene => scene.place(party.thief).chair() is none)
}

test "anyone may be the thief, and begin in any chair" {
  var thieves = Set<Guest>(), starts = Set<(Guest, Tile)>()
  for seed in 0..60 {
    party = planned(seed, 1)
    thieves.add(party.thief)
    for guest in Guest.all { starts.add((guest, party.scene(0).place(guest))) }
  }

  expect thieves.size == guest_count and starts.size == guest_count * Chair.all.size
}
