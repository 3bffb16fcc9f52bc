// Scenes for the other modules' tests.
import arrays
import ./guests { Guest, Scene }
import ./room { Chair, Tile }

// Ada to Felix are in chairs 1 to 6, and Ada has the brooch.
pub fn seated() -> Scene {
  Scene { places: arrays.filled_by(i => Chair.all[i].tile), thief: :ada }
}

pub fn moved(take scene: Scene, guest: Guest, tile: Tile) -> Scene {
  scene.places[Int(guest)] = tile
  scene
}
