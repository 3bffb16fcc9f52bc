import colors { ColorSupport }
import random
import ./app { App, Evening, hosting }
import ./games { Drawing, caption_of, groups, play, room_of, shown_with }
import ./notebook { notebook_with }
import ./party { Party }
import ./players { Player }
import ./room { Chair }

const bare_floor = Tile { x: 9, y: -8 }

// A tile is shaded if anyone could be on it, and is marked as one guest's only if it's theirs
// alone.
fn expect_cloud(drawn: Drawing, tile: Tile, guests: [Guest]) {
  cell = drawn.cell(tile)
  expect cell.is_on(night) == guests.is_empty()
  if tile.chair() is not none {
    expect drawn.picture(tile) == "[]"
    expect Guest.all.all(guest => cell.has_color(color_of(guest)) == (guests == [guest]))
  } else if guests.size > 2 {
    expect drawn.picture(tile) == "· "
  } else {
    expect drawn.picture(tile).trim() == guests.map(guest => "{guest.letter}").join("")
  }
}

test "the floor shows every group of guests who could be on a tile" {
  (group, tile) = (each(groups()), each(bare_floor, Chair.east.tile))
  notebook = notebook_with(guest => if group.has(guest) { [tile] } else { [] })
  expect_cloud(Drawing(draw(Look { sights: Map() }, notebook, 100, none)), tile, group)
}

test "outside the beam, the floor shows each cloud in full, or the one that's followed" {
  _ = play(1, each(Evening.all), app => {
    var shown = copy app
    shown.followed = Guest.all.get(app.round.tick % 12)
    drawn = room_of(shown)
    for tile in room.floor {
      if app.round.look.sights.has(tile) { continue }
      guests = Guest.all.filter(guest => {
        app.round.notebook.could_be_at(guest, tile) and (shown.followed else guest) == guest
      })

      // A silhouette's question marks may go where nobody could be, but not on a chair.
      if guests.is_empty() and tile.chair() is none and drawn.picture(tile) == "??" { continue }
      expect_cloud(drawn, tile, guests)
    }
  })
}

test "clouds spread over the floor, and a letter picks one out" {
  var player = Player(seed: 1)
  player.wait(1200ms)
  expect player.screen().contains("a a a") and player.screen().contains("b b b")
  player.press("a")
  expect player.screen().contains("a a a") and not player.screen().contains("b b b")
  player.press("a")
  expect player.screen().contains("b b b")
}

test "question marks take the first tile next to a silhouette where nobody could be" {
  around = [Tile { x: 9, y: -9 }, Tile { x: 9, y: -7 }, Tile { x: 10, y: -8 }, Tile { x: 8, y: -8 }]

  clouded = each(0..=4)
  notebook = notebook_with(_ => around[..clouded] + [bare_floor])
  drawn =
    Drawing(draw(Look { sights: Map.of_pairs([(bare_floor, :silhouette)]) }, notebook, 100, none))
  for tile in around[..clouded] { expect_cloud(drawn, tile, Guest.all) }
  expect room.all_tiles.filter(tile => drawn.picture(tile) == "??")
    == around[clouded..].first_items(1)
}

test "question marks pass over a chair on any side, lit or not, whatever else is in the way" {
  (chair, side, clouds, is_lit) = (each(Chair.all), each(0..4), each(0..16), each(true, false))
  steps = [(0, -1), (0, 1), (1, 0), (-1, 0)]
  figure = Tile { x: chair.tile.x - steps[side].0, y: chair.tile.y - steps[side].1 }
  around = steps.map(((right, down)) => Tile { x: figure.x + right, y: figure.y + down })
  clouded = List.filled_by(4, i => i).filter(i => ((clouds >> i) & 1) == 1).map(i => around[i])
  var sights = Map.of_pairs([(figure, Sight.silhouette)])
  if is_lit { sights[chair.tile] = :nobody }
  drawn = Drawing(draw(Look { sights }, notebook_with(_ => clouded + [figure]), 100, none))
  expect drawn.picture(chair.tile) == "[]"
  expect room.all_tiles.filter(tile => drawn.picture(tile) == "??")
    == around.filter(tile => tile != chair.tile and not clouded.has(tile)).first_items(1)
}

test "question marks go past an empty chair, and may touch another figure" {
  drawn = room_of(Player(seed: 7).sweeping_until(48.6s).app)
  expect drawn.picture(Tile { x: 7, y: 1 }) == "▟▙" and drawn.picture(Chair.east.tile) == "[]"
  expect drawn.picture(Tile { x: 7, y: 2 }) == "??"

  var player = Player(seed: 3).sweeping_until(10.4s)
  crowded = room_of(player.app)
  expect room.all_tiles.filter(tile => crowded.picture(tile) == "??")
    == [Tile { x: 5, y: 4 }, Tile { x: 6, y: 5 }]
}

// What the beam should show on a lit tile. Who is there, and what they hold, come from the truth.
fn true_picture(app: App, tile: Tile) -> Text? {
  truth = app.round.truth()
  match truth.guests_at(tile) {
    [] => none
    [_] if app.round.look.sights[tile] == :silhouette => "▟▙"
    [guest] if guest == truth.thief and tile.chair() is none => "{guest.title[..1]}◆"
    [guest] => guest.title[..2]
    else => "▙▟"
  }
}

test "the beam draws each figure as it really is, and the brooch only on the thief" {
  var seen = Set<Text>()
  for seed in 0..3 {
    _ = play(seed, :pandemonium, app => {
      drawn = room_of(app)
      for tile in beam.cone(app.round.heading()) {
        if not tile.is_floor() { continue }
        (picture, cell) = (drawn.picture(tile), drawn.cell(tile))
        expected = true_picture(app, tile) else {
          expect if tile.chair() is none { picture is "░░" | "??" } else { picture == "[]" }
          expect not cell.is_on(night)
          continue
        }

        expect picture == expected
        seen.add(if picture.contains("◆") { "◆" } else { picture })

        // A guest's color is kept for a figure that can be nobody else.
        colors = Guest.all.filter(guest => {
          cell.has_color(color_of(guest)) or cell.is_on(color_of(guest))
        })

        is_named = app.round.notebook.candidates(tile).size == 1
        expect colors == if is_named { app.round.truth().guests_at(tile) } else { [] }
      }

      expect room.all_tiles.count(tile => drawn.picture(tile).contains("◆"))
        == app.round.look.sights.count((_, sight) => sight is :face(_, :brooch))
    })
  }

  expect seen == Set.of(["◆", "▟▙", "▙▟", "Ad", "Ba", "Co", "Dm", "Ed", "Fe"])
}

test "only a face that's seen with the brooch is drawn with it" {
  (guest, hands) = (each(Guest.all), each(Hands.all))
  look = Look { sights: Map.of_pairs([(bare_floor, :face(guest, hands))]) }
  notebook = notebook_with(other => if other == guest { [bare_floor] } else { [] })
  expect Drawing(draw(look, notebook, 100, none)).picture(bare_floor)
    == if hands == :brooch { "{guest.title[..1]}◆" } else { guest.title[..2] }
}

test "a silhouette becomes a face when the beam rests on it" {
  var player = Player(seed: 1)
  player.press("2")
  player.wait(500ms)
  expect player.screen().contains("▟▙") and not player.screen().contains("It's")
  player.wait(600ms)
  [guest] = player.app.round.truth().guests_at(Chair.northeast.tile) else panic("chair 2 is empty")
  expect player.screen().contains("It's {guest.title}.")
}

// Each segment is filled once its whole eighth of the light has fallen.
fn gauge_for(exposure: Int) -> Text {
  List.filled_by(8, i => if F64(exposure) >= 12.5 * F64(i + 1) { "━" } else { "─" }).join("")
}

// What the caption should say of the figure on a lit tile.
fn words_for(look: Look, notebook: Notebook, tile: Tile) -> Text? {
  guests = Guest.all.filter(guest => notebook.could_be_at(guest, tile))
  names: Text = if guests is [only] {
    only.title
  } else {
    guests.map(guest => guest.title[..1]).join("") + "?"
  }

  match look.sights[tile] {
    :nobody => none
    :silhouette => "{names} {gauge_for(look.exposures[tile])}"
    :crowd => "A huddle: {names}"
    :face(guest, :hidden) => "It's {guest.title}."
    :face(guest, :empty) => "It's {guest.title}, empty-handed."
    :face(guest, :brooch) => "It's {guest.title}, with the brooch!"
  }
}

fn text_of(runs: [Run]) -> Text { runs.map(run => run.text).join("") }

test "the caption names everyone whom a figure could be" {
  (group, sight) = (each(groups()[1..]), each(Sight.silhouette, :crowd))
  notebook = notebook_with(guest => if group.has(guest) { [bare_floor] } else { [] })
  look = Look {
    sights: Map.of_pairs([(bare_floor, sight)]),
    exposures: Map.of_pairs([(bare_floor, 30)]),
  }

  expect text_of(caption(look, notebook)) == words_for(look, notebook, bare_floor)
}

test "a silhouette's gauge shows no more light than has fallen, and is never full" {
  look = Look {
    sights: Map.of_pairs([(bare_floor, :silhouette)]),
    exposures: Map.of_pairs([(bare_floor, each(0..full_exposure))]),
  }

  shown = text_of(caption(look, notebook_with(_ => [bare_floor])))
  expect shown == "ABCDEF? {gauge_for(look.exposures[bare_floor])}" and shown.ends_with("─")
}

test "a gauge isn't full before the face shows" {
  var player = Player(seed: 7)
  for (time, caption) in [
    (0.1s, "Dmitri ━───────"),
    (0.4s, "Dmitri ━━━━────"),
    (0.7s, "Dmitri ━━━━━━━─"),
    (0.8s, "It's Dmitri."),
  ] {
    player.play_until(time)
    expect caption_of(player.app) == caption
  }
}

// A figure is described in full or not at all, and as many are described as there's room for.
fn expect_caption(app: App) {
  look = app.round.look
  figures = look.sights.filter_map((tile, _) => words_for(look, app.round.notebook, tile))
  var fitting = copy figures
  while fitting.join("   ").char_count() > 77 { _ = fitting.pop() }
  ending = if fitting.size < figures.size { " …" } else { "" }
  expect caption_of(app)
    == if figures.is_empty() { "Nobody in the beam." } else { fitting.join("   ") + ending }
}

test "the caption describes each figure in the beam" {
  _ = play(each(0..4), :pandemonium, app => expect_caption(app))
}

test "a caption that's too long for the screen leaves out whole figures, and says so" {
  // The second party that's planned from these numbers crowds the beam.
  var rng = random.new(42)
  _ = Party(edit rng, 3)
  var app = hosting(Party(edit rng, 6))
  app.start()
  for _ in 0..2 { app.steering.nudge(:clockwise) }
  while app.round.tick < 231 {
    app.tick()
    expect_caption(app)
  }

  expect caption_of(app) == "It's Edith, empty-handed.   It's Dmitri, empty-handed. …"
}

// The tile as a terminal with 16 colors shows it, when only this guest could be there.
fn in_16_colors(guest: Guest, sights: [(Tile, Sight)]) -> tui.Style {
  notebook = notebook_with(other => if other == guest { [bare_floor] } else { [] })
  drawn = Drawing(draw(Look { sights: Map.of_pairs(sights) }, notebook, 100, none))
  shown_with(:ansi16, drawn.cell(bare_floor).style)
}

test "with 16 colors, Ada's silhouette isn't Dmitri's, and Cora's isn't Felix's" {
  (one, other) = each((Guest.ada, Guest.dmitri), (Guest.cora, Guest.felix))
  sights = [(bare_floor, Sight.silhouette)]
  expect in_16_colors(one, sights) != in_16_colors(other, sights)
}

test "with 16 colors, Ada's letter shows on her cloud" {
  style = in_16_colors(:ada, [])
  expect style.color != style.background
}

// Only the marked tile changes. It keeps its characters and their color, on a background that
// nothing else in the room has, in reverse video for a terminal with no colors.
fn expect_mark(look: Look, notebook: Notebook, mark: Tile) {
  plain = Drawing(draw(look, notebook, 100, none))
  marked = Drawing(draw(look, notebook, 100, none, mark))
  expect room.all_tiles.filter(tile => marked.cells(tile) != plain.cells(tile)) == [mark]
  expect marked.picture(mark) == plain.picture(mark)
  backgrounds = Set.of(room.all_tiles.map(tile => plain.cell(tile).style.background))
  for i, cell in marked.cells(mark) {
    expect cell.style.reverse and cell.style.background == plain.cells(mark)[i].style.color
    for palette in [ColorSupport.ansi16, :ansi256, :true_color] {
      shown = shown_with(palette, cell.style)
      expect shown.color != shown.background
      expect not backgrounds.any(background => {
        shown_with(palette, tui.Style { background }).background == shown.color
      })
    }
  }
}

test "the marked tile stands out, lit or not, without hiding what's drawn there" {
  (group, mark) = (each(groups()), each(bare_floor, Chair.east.tile))
  notebook = notebook_with(guest => if group.has(guest) { [mark] } else { [] })
  expect_mark(Look { sights: Map() }, notebook, mark)
  for sight in [Sight.nobody, :silhouette, :crowd] {
    expect_mark(Look { sights: Map.of_pairs([(mark, sight)]) }, notebook, mark)
  }
}
