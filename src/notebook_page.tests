import ./app { Evening }
import ./games { Drawing, groups, page_of, play }
import ./look
import ./notebook { notebook_with }

test "a map has a dot for each tile of the cloud, in its place" {
  corners = Set.of([Tile { x: -11, y: -9 }, Tile { x: -10, y: -6 }, Tile { x: 11, y: 9 }])
  lines = map_of(corners, :ada).text().lines().map(line => line.char_list())
  expect lines[0][0] == '⢁' and lines[4][11] == '⠄'
  expect lines.sum(line => line.count(char => char != '\u{2800}')) == 2
}

test "the page shows a guest's chairs, and who has been cleared" {
  var notebook = Notebook()
  notebook.record(look.Look { sights: Map.of_pairs([(Chair.east.tile, :face(:cora, :empty))]) })
  page = draw(notebook, :cora).text()
  expect page.contains("▶Cora       3") and page.contains("Ada     many")
  expect page.contains("Brooch: A B - D E F")
}

// The column and row of a guest's name, which has their map below it.
fn corner_of(guest: Guest) -> (Int, Int) { (3 + Int(guest) % 2 * 14, 1 + Int(guest) / 2 * 6) }

// Unicode numbers a Braille cell's dots down the left, down the right and then along the bottom.
fn has_dot(page: Drawing, guest: Guest, tile: Tile) -> Bool {
  (column, row) = corner_of(guest)
  (x, y) = (tile.x + 11, tile.y + 9)
  dot = if y % 4 == 3 { 6 + x % 2 } else { 3 * (x % 2) + y % 4 }
  ((Int(page.rows[row + 1 + y / 4][column + x / 2].char) >> dot) & 1) == 1
}

fn expect_heading(page: Drawing, guest: Guest, chairs: [Chair]) {
  (column, row) = corner_of(guest)
  note: Text = match chairs.size {
    0 => "afoot"
    1..=3 => chairs.map(chair => "{chair.number}").join(",")
    8 => "any"
    else => "many"
  }

  expect page.text(column, row, 12) == guest.title.pad_end(7) + note.pad_start(5)
}

fn expect_suspects(page: Drawing, suspects: [Guest]) {
  initials = Guest.all.map(guest => if suspects.has(guest) { guest.title[..1] } else { "-" })
  names: Text = if suspects is [thief] { thief.title } else { initials.join(" ") }
  expect page.text(3, 19, 28).trim() == "◆ Brooch: {names}"
}

test "a guest's note leaves out none of their chairs" {
  (bits, guest) = (each(0..256), each(Guest.ada, :felix))
  chairs = Chair.all.filter(chair => ((bits >> Int(chair)) & 1) == 1)
  notebook = notebook_with(each_guest => {
    if each_guest == guest { chairs.map(chair => chair.tile) } else { [] }
  })

  expect_heading(Drawing(draw(notebook, none)), guest, chairs)
}

test "the brooch's line leaves out none of the suspects" {
  suspects = each(groups()[1..])
  expect_suspects(Drawing(draw(notebook_with(_ => [], suspects), none)), suspects)
}

test "all through a blackout, the page shows exactly what the notebook has" {
  _ = play(2, each(Evening.all), app => {
    (page, notebook) = (page_of(app), app.round.notebook)
    for guest in Guest.all {
      expect room.all_tiles.all(
        tile => has_dot(page, guest, tile) == notebook.could_be_at(guest, tile)
      )
      expect_heading(
        page,
        guest,
        Chair.all.filter(chair => notebook.could_be_at(guest, chair.tile)),
      )
    }

    expect_suspects(page, Guest.all.filter(guest => notebook.suspects.has(guest)))
  })
}
