// Scenes for the other modules' tests.
import ./guests { Guest, Scene, guest_count }
import ./room { Chair, Tile }

// Ada to Felix are in chairs 1 to 6, and Ada has the brooch.
pub fn seated() -> Scene {
  var places = [Chair.all[0].tile; guest_count]
  for i in 1..guest_count { places[i] = Chair.all[i].tile }
  Scene { places, thief: :ada }
}

pub fn moved(take scene: Scene, guest: Guest, tile: Tile) -> Scene {
  scene.places[Int(guest)] = tile
  scene
}
