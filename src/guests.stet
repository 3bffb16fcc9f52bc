// The six suspects.
import ./room { Chair, Tile }

pub const guest_count = 6

// The small `letter` is the guest's key, and what spreads over the floor where they could be.
pub table Guest | title: Str | letter: Char {
  ada           | "Ada"      | 'a'
  basil         | "Basil"    | 'b'
  cora          | "Cora"     | 'c'
  dmitri        | "Dmitri"   | 'd'
  edith         | "Edith"    | 'e'
  felix         | "Felix"    | 'f'
}

// The capital that stands for the guest where there's no room for their name.
pub fn Guest.initial(self) -> Str { @title[..1] }

// The truth at one moment: where everyone is, and who has the brooch.
pub data Scene { places: [Tile; guest_count], thief: Guest }

pub fn Scene.place(self, guest: Guest) -> Tile { @places[Int(guest)] }

pub fn Scene.guests_at(self, tile: Tile) -> List<Guest> {
  claim every guest: Guest { result.has(guest) == (@place(guest) == tile) }

  Guest.all.filter(guest => @place(guest) == tile)
}

pub fn Scene.taken_chairs(self) -> List<Chair> {
  claim result == Chair.all.filter(chair => any guest: Guest { @place(guest) == chair.tile })

  Chair.all.filter(chair => @places.has(chair.tile))
}

// Whether nobody else is within two tiles of the guest.
pub spec fn has_room(scene: Scene, guest: Guest) -> Bool {
  every other: Guest {
    other == guest or scene.place(other).distance_to(scene.place(guest)) > 2
  }
}

pub spec fn has_shared_tile(scene: Scene) -> Bool {
  any guest: Guest {
    any other: Guest { guest != other and scene.place(guest) == scene.place(other) }
  }
}
