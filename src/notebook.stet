// Where each guest could be, and who could have the brooch. The notebook is never given the true
// scene: all that it has to go on is the looks that it records, and the steps that go by.
import ./guests { Guest, Scene, guest_count }
import ./look { Look, Sight, is_true_look, is_true_sight }
import ./room { Tile, is_step }

// A guest's cloud is the set of tiles where they could be.
pub type Notebook { clouds: [Set<Tile>; guest_count], pub readonly suspects: Set<Guest> }

// Anyone could be anywhere, and anyone could be the thief.
pub fn Notebook.new() -> Notebook {
  claim every guest: Guest { result.suspects.has(guest) }
  claim every guest: Guest {
    every tile: Tile { result.could_be_at(guest, tile) == tile.is_floor() }
  }

  anywhere = Set.of(room.floor_tiles())  // The claim above doesn't prove with `room.floor`.
  Notebook { clouds: [anywhere; guest_count], suspects: Set.of(Guest.all) }
}

pub fn Notebook.cloud(self, guest: Guest) -> read Set<Tile> { @clouds[Int(guest)] }

pub fn Notebook.could_be_at(self, guest: Guest, tile: Tile) -> Bool { @cloud(guest).has(tile) }

// The guests who could be on this tile.
pub fn Notebook.candidates(self, tile: Tile) -> List<Guest> {
  claim every guest: Guest { result.has(guest) == @could_be_at(guest, tile) }

  Guest.all.filter(guest => @could_be_at(guest, tile))
}

// Whether the notebook has ruled out no part of this scene.
pub spec fn allows(notebook: Notebook, scene: Scene) -> Bool {
  notebook.suspects.has(scene.thief)
    and every guest: Guest { notebook.could_be_at(guest, scene.place(guest)) }
}

// A step goes by, and every cloud grows by exactly as far as a guest can walk.
pub fn Notebook.spread(edit self) {
  claim identical(@suspects, old @suspects)
  claim every guest: Guest {
    every to: Tile {
      @could_be_at(guest, to) == any from in (old self).cloud(guest) { is_step(from, to) }
    }
  }

  for i in 0..guest_count { @clouds[i] = grown(@clouds[i]) }
}

fn grown(cloud: Set<Tile>) -> Set<Tile> {
  claim every to: Tile {
    result.has(to) == any from in cloud { is_step(from, to) }
  }

  var wider = Set<Tile>()
  for tile in cloud { wider.extend(tile.next_tiles()) }
  wider
}

// Crosses out what the look contradicts, and then what follows by elimination.
pub fn Notebook.record(edit self, look: Look) {
  // Whatever the truth is, a true look doesn't rule it out.
  claim every scene: Scene {
    if allows(old self, scene) and is_true_look(look, scene) { allows(self, scene) }
  }

  // A look only shrinks a cloud, and leaves nobody where it saw that they weren't.
  claim every guest: Guest {
    every tile in @cloud(guest) {
      (old self).could_be_at(guest, tile)
        and look.sights.get(tile) != some(Sight.nobody)
        and not (look.sights.get(tile) is some(:face(other, _)) and other != guest)
    }
  }

  // No face or pair of hands is wasted, and a guest who's been cleared stays cleared.
  claim every tile, sight in look.sights { has_noted(self, tile, sight) }
  claim (old @suspects).has_all(@suspects)

  for guest in Guest.all {
    @clouds[Int(guest)].retain(tile => not contradicts(look.sights.get(tile), guest))
  }

  // Placing one guest can place the next, so there's a pass for each of them.
  for _ in 0..guest_count { @deduce_from(look) }
}

// A face leaves its guest nowhere else. Empty hands clear them, and the brooch clears the others.
pub spec fn has_noted(notebook: Notebook, tile: Tile, sight: Sight) -> Bool {
  if sight is :face(guest, hands) {
    (every place in notebook.cloud(guest) { place == tile })
      and (if hands == :empty { not notebook.suspects.has(guest) })
      and (if hands == :brooch {
        every suspect in notebook.suspects { suspect == guest }
      })
  }
}

fn contradicts(sight: Sight?, guest: Guest) -> Bool {
  sight is some(:nobody) or (sight is some(:face(other, _)) and other != guest)
}

fn Notebook.deduce_from(edit self, look: Look) {
  claim every scene: Scene {
    if allows(old self, scene) and is_true_look(look, scene) { allows(self, scene) }
  }

  claim every guest: Guest { (old self).cloud(guest).has_all(@cloud(guest)) }
  claim every tile, sight in look.sights { has_noted(self, tile, sight) }
  claim (old @suspects).has_all(@suspects)

  for tile, sight in look.sights { @deduce(tile, sight) }
}

fn Notebook.deduce(edit self, tile: Tile, sight: Sight) {
  claim every scene: Scene {
    if allows(old self, scene) and is_true_sight(sight, tile, scene) { allows(self, scene) }
  }

  claim every guest: Guest { (old self).cloud(guest).has_all(@cloud(guest)) }
  claim has_noted(self, tile, sight) and (old @suspects).has_all(@suspects)

  for guest in Guest.all { @deduce_for(guest, tile, sight) }
  if sight is :face(guest, hands) {
    match hands {
      :hidden => {}
      :empty => @suspects.swap_remove(guest)
      :brooch => @suspects.retain(suspect => suspect == guest)
    }
  }
}

fn Notebook.deduce_for(edit self, guest: Guest, tile: Tile, sight: Sight) {
  claim every scene: Scene {
    if allows(old self, scene) and is_true_sight(sight, tile, scene) { allows(self, scene) }
  }

  claim every each: Guest { (old self).cloud(each).has_all(@cloud(each)) }
  claim if sight is :face(seen, _) and seen == guest {
    every place in @cloud(guest) { place == tile }
  }

  if @must_be_at(guest, tile, sight) {
    @clouds[Int(guest)].retain(each => each == tile)
  } else if sight == :silhouette and @is_claimed_by_another(guest, tile) {
    @clouds[Int(guest)].swap_remove(tile)
  }
}

// Whether there are too few other guests to account for what was seen on the tile.
fn Notebook.must_be_at(self, guest: Guest, tile: Tile, sight: Sight) -> Bool {
  claim every scene: Scene {
    if result and allows(self, scene) and is_true_sight(sight, tile, scene) {
      scene.place(guest) == tile
    }
  }

  match sight {
    :nobody => false
    :silhouette => @others_who_could_be_at(guest, tile) == 0
    :crowd => @others_who_could_be_at(guest, tile) <= 1
    :face(seen, _) => seen == guest
  }
}

fn Notebook.others_who_could_be_at(self, guest: Guest, tile: Tile) -> Int {
  Guest.all.count(other => other != guest and @could_be_at(other, tile))
}

// Whether some other guest can't be anywhere but on the tile.
fn Notebook.is_claimed_by_another(self, guest: Guest, tile: Tile) -> Bool {
  Guest.all.any(other => other != guest and @cloud(other).all(each => each == tile))
}
