import ./app { App }
import ./games { room_of }

test "the roll call draws each guest in their own chair, and no brooch" (seed: u32) {
  app = App(seed)
  drawn = room_of(app)
  for chair in Chair.all {
    expect drawn.picture(chair.tile)
      == if app.round.truth().guests_at(chair.tile) is [guest] { guest.title[..2] } else { "[]" }
  }
}
