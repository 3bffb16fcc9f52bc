fn planned(seed: Int, max_walkers: Walkers) -> Party {
  var rng = random.new(seed)
  Party(edit rng, max_walkers)
}

test "guests walk a tile at a time, and end in six different chairs" (seed: u32, walkers: Walkers) {
  party = planned(seed, walkers)
  for step in 0..last_step {
    for guest in Guest.all {
      (from, to) = (party.scene(step).place(guest), party.scene(step + 1).place(guest))
      expect from.distance_to(to) <= 1 and to.is_floor()
    }
  }

  expect Set.of(party.scene(last_step).places.filter_map(tile => tile.chair())).size == guest_count
}

test "nobody sits on a lap, and only so many are up at once" (seed: u32, walkers: Walkers) {
  party = planned(seed, walkers)
  for step in 0..=last_step {
    chairs = party.scene(step).places.filter_map(tile => tile.chair())
    expect Set.of(chairs).size == chairs.size
    expect guest_count - chairs.size <= (if step == 0 { 0 } else { walkers })
  }
}

test "the thief leaves their chair at some point" (seed: u32, walkers: Walkers) {
  party = planned(seed, walkers)
  steps = List.filled_by(last_step, step => party.scene(step))
  expect steps.any(scene => scene.place(party.thief).chair() is none)
}

test "anyone may be the thief, and begin in any chair" {
  var thieves = Set<Guest>(), starts = Set<(Guest, Tile)>()
  for seed in 0..60 {
    party = planned(seed, 1)
    thieves.add(party.thief)
    for guest in Guest.all { starts.add((guest, party.scene(0).place(guest))) }
  }

  expect thieves.size == guest_count and starts.size == guest_count * Chair.all.size
}
