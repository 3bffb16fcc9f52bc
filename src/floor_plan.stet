// The room from above, with two columns to a tile so that tiles come out square.
import extra/tui { Frame, Style }
import ./guests { Guest }
import ./paint { Percent, Rgb, amber, color_of, ink, muted, night, paper, rgb }
import ./room { Chair, Tile, half_height, half_width }

// These include the walls.
pub const columns = 2 * (2 * half_width + 1) + 2
pub const rows = 2 * half_height + 3

const wood = rgb(0x241812)
const upholstery = rgb(0x9a6a48)

pub fn put(edit frame: Frame, tile: Tile, picture: Str, style: Style) {
  frame.put(column_of(tile), row_of(tile), picture, style)
}

fn column_of(tile: Tile) -> Int { 1 + 2 * (tile.x + half_width) }
fn row_of(tile: Tile) -> Int { 1 + tile.y + half_height }

pub fn put_face(edit frame: Frame, tile: Tile, guest: Guest, has_brooch: Bool) {
  picture: Text = if has_brooch { "{guest.title[..1]}◆" } else { guest.title[..2] }
  put(edit frame, tile, picture, ink(night, on: color_of(guest), bold: true))
}

// Shades a tile where these guests could be. One has their own color, and a mixture is gray.
pub fn put_cloud(edit frame: Frame, tile: Tile, guests: [Guest]) {
  if guests.is_empty() { return }
  color = if guests is [only] { color_of(only) } else { muted }
  shade = night.toward(color, 20)
  if tile.chair() is not none {
    return put(edit frame, tile, "[]", ink(color, on: shade, bold: true))
  }

  put(edit frame, tile, if guests.size > 2 { "· " } else { "  " }, ink(muted, on: shade))
  if guests.size > 2 { return }
  for i, guest in guests {
    style = ink(night.toward(color_of(guest), 60), on: shade)
    frame.put(column_of(tile) + i, row_of(tile), "{guest.initial}", style)
  }
}

// The room with nobody in it. `light` says how brightly each tile is lit.
pub fn furnished(title: Str, light: fn(Tile) -> Percent) -> Frame {
  var frame = paint.boxed(title, columns, rows)
  for tile in room.all_tiles {
    share = light(tile)
    shade = ground(tile, share)
    picture = if share >= beam_edge { "░░" } else { "  " }
    put(edit frame, tile, picture, ink(shade.toward(amber, 12), on: shade))
  }

  for chair in Chair.all {
    share = light(chair.tile)
    color = if share >= beam_edge { wood } else { upholstery }
    put(edit frame, chair.tile, "[]", ink(color, on: ground(chair.tile, share), bold: true))

    // Each chair's number is on a place card in front of it.
    card = Tile { x: chair.tile.x * 6 / 7, y: chair.tile.y * 6 / 7 }
    label = if card.x > 0 { "{chair.number} " } else { " {chair.number}" }
    card_light = light(card)
    put(
      edit frame,
      card,
      label,
      ink(if card_light >= beam_edge { paper } else { muted }, on: ground(card, card_light)),
    )
  }

  put(edit frame, Tile { x: 0, y: 0 }, "▐▌", ink(paper, on: wood))
  frame
}

// The color of the bare floor or the table, under this much light.
pub fn ground(tile: Tile, light: Percent) -> Rgb {
  if tile.is_floor() { night.toward(amber, light) } else { wood.toward(amber, light * 2 / 3) }
}

// Light that's at least this bright is drawn with a texture, so that it shows without colors too.
const beam_edge = 30

// How bright the room is with the power on.
pub const house_lights = 22

// How bright the beam looks on a tile that it reaches. It fades with distance and with the battery.
pub fn beam_light(tile: Tile, battery: Percent) -> Percent {
  distance = (tile.x * tile.x + tile.y * tile.y).isqrt()
  beam_edge + (70 - 3 * distance) * (50 + battery / 2) / 100
}
