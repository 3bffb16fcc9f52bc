// What the beam shows in one moment. This is all that passes from the room to the player.
import ./beam { Exposure }
import ./guests { Guest, Scene }
import ./room { Tile }

// A guest who's in a chair keeps their hands under the table.
pub type Hands = hidden | empty | brooch

// A crowd is two or more guests who are squeezing past each other.
pub type Sight = nobody | silhouette | crowd | face(Guest, Hands)

// There's a sight for each tile that's lit, and for no other. Each silhouette also has an exposure,
// which is how far the beam has got with its face.
pub data Look { sights: Map<Tile, Sight>, exposures: Map<Tile, Exposure> = Map() }

pub spec fn is_alone_at(scene: Scene, guest: Guest, tile: Tile) -> Bool {
  every other: Guest { (scene.place(other) == tile) == (other == guest) }
}

pub spec fn is_true_sight(sight: Sight, tile: Tile, scene: Scene) -> Bool {
  match sight {
    :nobody => every guest: Guest { scene.place(guest) != tile }
    :silhouette => any guest: Guest { is_alone_at(scene, guest, tile) }
    :crowd => any guest: Guest {
      scene.place(guest) == tile and not is_alone_at(scene, guest, tile)
    }
    :face(guest, hands) => is_alone_at(scene, guest, tile)
      and (hands == :hidden or (hands == :brooch) == (guest == scene.thief))
  }
}

pub spec fn is_true_look(look: Look, scene: Scene) -> Bool {
  every tile, sight in look.sights { is_true_sight(sight, tile, scene) }
}
