// The room from above, with two columns to a tile so that tiles come out square.
import extra/tui { Frame, Style }
import ./guests { Guest }
import ./look { Look }
import ./paint { Rgb, amber, color_of, ink, muted, night, paper, rgb }
import ./room { Chair, Tile, half_height, half_width }

// These include the walls.
pub const columns = 2 * (2 * half_width + 1) + 2
pub const rows = 2 * half_height + 3

const wood = rgb(0x2a1610)
const upholstery = rgb(0xc08c60)

// A black silhouette and each guest's color can be read on this, and it's unlike any cloud's shade,
// even with 16 colors.
const mark_color = rgb(0x6c6c6c)

pub fn put(edit frame: Frame, tile: Tile, picture: Str, style: Style) {
  frame.put(column_of(tile), row_of(tile), picture, style)
}

fn column_of(tile: Tile) -> Int { 1 + 2 * (tile.x + half_width) }
fn row_of(tile: Tile) -> Int { 1 + tile.y + half_height }

pub fn put_face(edit frame: Frame, tile: Tile, guest: Guest, has_brooch: Bool) {
  picture: Text = if has_brooch { "{guest.initial()}◆" } else { guest.title[..2] }
  put(edit frame, tile, picture, ink(night, on: color_of(guest), bold: true))
}

// A tile has room for two initials. With more guests than that, it has the first one's and a plus.
pub fn put_huddle(edit frame: Frame, tile: Tile, guests: [Guest]) {
  for i, guest in guests.first_items(2) {
    (mark, color) = if i == 1 and guests.size > 2 {
      ("+", paper)
    } else {
      (guest.initial(), color_of(guest))
    }

    frame.put(column_of(tile) + i, row_of(tile), mark, ink(night, on: color, bold: true))
  }
}

// Changes a tile's background, and keeps what's drawn on it.
pub fn highlight(edit frame: Frame, tile: Tile) {
  cells =
    frame.runs()[row_of(tile)].flat_map(run => run.text.char_list().map(char => (char, run.style)))
  for column in column_of(tile)..column_of(tile) + 2 {
    (char, style) = cells[column]

    // The colors are swapped and then reversed, so that it stands out without colors too.
    marked = Style { ..ink(mark_color), background: style.color, bold: style.bold, reverse: true }
    frame.put(column, row_of(tile), "{char}", marked)
  }
}

// Shades a tile where these guests could be. One has their own color, and a mixture is gray.
pub fn put_cloud(edit frame: Frame, tile: Tile, guests: [Guest]) {
  if guests.is_empty() { return }
  color = if guests is [only] { color_of(only) } else { muted }
  shade = night.toward(color, 20)
  if tile.chair() is not none {
    return put(edit frame, tile, "[]", ink(color, on: shade, bold: true))
  }

  put(edit frame, tile, if guests.size > 2 { "· " } else { "  " }, ink(muted, on: shade))
  if guests.size > 2 { return }
  for i, guest in guests {
    style = ink(color_of(guest), on: shade)
    frame.put(column_of(tile) + i, row_of(tile), "{guest.letter}", style)
  }
}

// Every shade is one of a terminal's 256 colors, or near a gray, since blends would come out in
// stripes of different hues there.
pub table Light | floor: Rgb    | table_top: Rgb | is_beam: Bool {
  dark          | night         | wood           | false
  house         | rgb(0x4a4640) | wood           | false
  weak          | rgb(0xaf875f) | rgb(0x875f00)  | true
  steady        | rgb(0xd7af5f) | rgb(0x875f00)  | true
  strong        | rgb(0xffd787) | rgb(0xaf8700)  | true
}

// The room with nobody in it.
pub fn furnished(title: Str, light_on: fn(Tile) -> Light) -> Frame {
  var frame = paint.boxed(title, columns, rows)
  for tile in room.all_tiles {
    light = light_on(tile)

    // The beam has a texture, so that it shows without colors too.
    shade = if tile.is_floor() { light.floor } else { light.table_top }
    put(
      edit frame,
      tile,
      if light.is_beam { "░░" } else { "  " },
      ink(shade.toward(amber, 8), on: shade),
    )
  }

  for chair in Chair.all {
    draw_chair(edit frame, chair, light_on(chair.tile))
    draw_place_card(edit frame, chair, light_on(card_tile(chair)))
  }

  put(edit frame, Tile { x: 0, y: 0 }, "▐▌", ink(paper, on: wood))
  frame
}

fn draw_chair(edit frame: Frame, chair: Chair, light: Light) {
  color = if light.is_beam { night } else { upholstery }
  put(edit frame, chair.tile, "[]", ink(color, on: light.floor, bold: true))
}

// A chair's number stands on the table in front of it.
fn card_tile(chair: Chair) -> Tile { Tile { x: chair.tile.x * 6 / 7, y: chair.tile.y * 6 / 7 } }

fn draw_place_card(edit frame: Frame, chair: Chair, light: Light) {
  label = if chair.tile.x > 0 { "{chair.number} " } else { " {chair.number}" }
  put(
    edit frame,
    card_tile(chair),
    label,
    ink(if light.is_beam { paper } else { muted }, on: light.table_top),
  )
}

// The room with nobody in it, lit by the beam as it is in this look.
pub fn under_beam(title: Str, look: Look, battery: Int) -> Frame {
  furnished(title, tile => beam_light(look, battery, tile))
}

// The beam fades with distance and with the battery. That's only for show: all of it sees as well.
fn beam_light(look: Look, battery: Int, tile: Tile) -> Light {
  if not look.sights.has(tile) { return :dark }
  distance = (tile.x * tile.x + tile.y * tile.y).isqrt()
  reach = 3 + battery / 16
  if distance < reach { :strong } else if distance < reach + 3 { :steady } else { :weak }
}

// The chair and the tiles that touch it.
pub fn is_around(chair: Chair, tile: Tile) -> Bool {
  (tile.x - chair.tile.x).abs() <= 1 and (tile.y - chair.tile.y).abs() <= 1
}
