// The notebook knows just what an onlooker could have read from the screen.
import extra/tui { Frame }
import ../games { Drawing, room_in }
import ../guests { Guest }
import ../look { Look, Sight }
import ../paint
import ../players { Move, Moves, Player, dark_key_count, keys_in_the_dark }
import ../room { Tile }
import ../round

// What the screen shows of a tile, or none if it's left in the dark.
fn sight_on(drawn: Drawing, tile: Tile) -> Sight? {
  (picture, cell) = (drawn.picture(tile), drawn.cell(tile))
  for guest in Guest.all {
    if picture == "{guest.title[..1]}◆" { return :face(guest, :brooch) }
    if picture == guest.title[..2] {
      return :face(guest, if tile.chair() is none { :empty } else { :hidden })
    }
  }

  // A lit chair is black, and the mark swaps a tile's colors.
  is_black = if cell.style.reverse { cell.is_on(paint.night) } else { cell.has_color(paint.night) }
  if picture == "▟▙" { return :silhouette }
  if picture == "▙▟" { return :crowd }
  if picture is "░░" | "??" or (picture == "[]" and is_black) { :nobody } else { none }
}

fn look_on(frame: Frame) -> Look {
  // The naming screen has no beam, and its `??` mean something else.
  if frame.text().contains("Who sits where?") { return Look { sights: Map() } }
  drawn = room_in(frame)
  seen = room.floor.filter_map(tile => sight_on(drawn, tile).map(sight => (tile, sight)))
  Look { sights: Map.of_pairs(seen) }
}

// Makes the moves so that they end with the blackout, while an onlooker keeps a notebook of their
// own from the screen and a watch. After every tick, the game's has to be the same.
fn expect_as_onlooker(seed: Int, moves: [Move]) {
  var player = Player(seed).sweeping_until(54s - round.tick_time * moves.sum(move => move.ticks))
  var notebook = copy player.app.round.notebook
  for move in moves {
    player.press(keys_in_the_dark[move.key])
    if player.app.stage is :paused { player.press("p") }
    for _ in 0..move.ticks {
      look = look_on(player.frame_after(""))
      if player.app.round.tick % 6 == 0 { notebook.spread() }
      notebook.record(look)
      expect notebook == player.app.round.notebook
    }
  }

  player.wait_for_power()
  expect notebook == player.app.round.notebook
}

test "the notebook knows just what the screen showed, however the dark ends" (
  seed: u8,
  moves: Moves,
) {
  set_time_limit(120s)
  expect_as_onlooker(seed, moves)
}

test "the notebook knows just what the screen showed, all through a blackout" {
  seed = each(0..3)
  expect_as_onlooker(seed, List.filled_by(45, i => {
    Move { key: (5 * i + seed) % dark_key_count, ticks: 12 }
  }))
}
