// The notebook beside the room: a small map of each guest's cloud, with a dot for each tile.
import extra/tui { Frame, Run }
import ./guests { Guest }
import ./notebook { Notebook }
import ./paint { amber, color_of, ink, muted, night, words }
import ./room { Chair, Tile, half_height, half_width }
import ./side_page

// A Braille character has two columns of four dots, and this is the bit for each dot.
const dot_bits = [[0x01, 0x08], [0x02, 0x10], [0x04, 0x20], [0x40, 0x80]]
const blank_braille = 0x2800

const map_columns = half_width + 1
const map_rows = half_height / 2 + 1

pub fn draw(notebook: Notebook, followed: Guest?) -> Frame {
  var frame = side_page.blank("Notebook")
  for i, guest in Guest.all {
    (column, row) = (3 + i % 2 * (map_columns + 2), 1 + i / 2 * (map_rows + 1))
    marker = if followed == guest { "▶" } else { " " }
    frame.put_row(column - 1, row, [words(marker), paint.name(guest)])
    frame.put_row(column + 7, row, [words(chair_note(notebook, guest).pad_start(5), muted)])
    frame.put_frame(column, row + 1, map_of(notebook.cloud(guest), guest))
  }

  frame.put_row(3, side_page.rows - 2, suspects_line(notebook))
  frame
}

// Says who could have the brooch.
fn suspects_line(notebook: Notebook) -> List<Run> {
  label = words("◆ Brooch: ", amber)
  if notebook.suspects.keys() is [thief] { return [label, paint.name(thief)] }
  [label] + Guest.all.flat_map(guest => {
    [
      if notebook.suspects.has(guest) { paint.initial(guest) } else { words("-", muted) },
      words(" "),
    ]
  })
}

// Lists the chairs that the guest could be in, if there are few enough to be of use.
fn chair_note(notebook: Notebook, guest: Guest) -> Text {
  chairs = Chair.all.filter(chair => notebook.could_be_at(guest, chair.tile))
  if chairs.size == Chair.all.size { return "any" }
  if chairs.size > 3 { return "many" }
  if chairs.is_empty() { return "afoot" }
  chairs.map(chair => "{chair.number}").join(",")
}

fn map_of(cloud: Set<Tile>, guest: Guest) -> Frame {
  var dots = [[0; map_columns]; map_rows]
  for tile in cloud {
    (x, y) = (tile.x + half_width, tile.y + half_height)
    dots[y / 4][x / 2] |= dot_bits[y % 4][x % 2]
  }

  var frame = Frame((map_columns, map_rows))
  style = ink(color_of(guest), on: night.toward(color_of(guest), 8), bold: true)
  for row, line in dots {
    for column, bits in line {
      char = Char.of(u32(blank_braille + bits)) else panic("all 256 patterns are characters")
      frame.put(column, row, "{char}", style)
    }
  }

  frame
}
