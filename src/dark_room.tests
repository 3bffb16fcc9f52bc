import ./app { Evening }
import ./games { Drawing, groups, play, room_of }
import ./notebook { notebook_with }
import ./room { Chair }

const bare_floor = Tile { x: 9, y: -8 }

// A tile is shaded if anyone could be on it, and is marked as one guest's only if it's theirs
// alone.
fn expect_cloud(drawn: Drawing, tile: Tile, guests: [Guest]) {
  cell = drawn.cell(tile)
  expect cell.is_on(night) == guests.is_empty()
  if tile.chair() is not none {
    expect drawn.picture(tile) == "[]"
    expect Guest.all.all(guest => cell.has_color(color_of(guest)) == (guests == [guest]))
  } else if guests.size > 2 {
    expect drawn.picture(tile) == "· "
  } else {
    expect drawn.picture(tile).trim() == guests.map(guest => "{guest.initial}").join("")
  }
}

test "the floor shows every group of guests who could be on a tile" {
  (group, tile) = (each(groups()), each(bare_floor, Chair.east.tile))
  notebook = notebook_with(guest => if group.has(guest) { [tile] } else { [] })
  expect_cloud(Drawing(draw(Look { sights: Map() }, notebook, 100, none)), tile, group)
}

test "outside the beam, the floor shows each cloud in full, or the one that's followed" {
  _ = play(1, each(Evening.all), app => {
    if app.round.tick % 7 != 0 { return }
    var shown = copy app
    shown.followed = Guest.all.get(app.round.tick % 12)
    drawn = room_of(shown)
    for tile in room.floor {
      if app.round.look.sights.has(tile) { continue }
      guests = Guest.all.filter(guest => {
        app.round.notebook.could_be_at(guest, tile) and (shown.followed else guest) == guest
      })

      // A silhouette's question marks may go where nobody could be.
      if guests.is_empty() and drawn.picture(tile) == "??" { continue }
      expect_cloud(drawn, tile, guests)
    }
  })
}

test "question marks take the first tile next to a silhouette where nobody could be" {
  around = [Tile { x: 9, y: -9 }, Tile { x: 9, y: -7 }, Tile { x: 10, y: -8 }, Tile { x: 8, y: -8 }]

  clouded = each(0..=4)
  notebook = notebook_with(_ => around[..clouded] + [bare_floor])
  drawn =
    Drawing(draw(Look { sights: Map.of_pairs([(bare_floor, :silhouette)]) }, notebook, 100, none))
  for tile in around[..clouded] { expect_cloud(drawn, tile, Guest.all) }
  expect room.all_tiles.filter(tile => drawn.picture(tile) == "??")
    == around[clouded..].first_items(1)
}
