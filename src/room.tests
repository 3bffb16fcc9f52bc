fn way(from: Tile, to: Tile) -> List<Tile> {
  var walk: List<Tile> = [from]
  walk_on(edit walk, to)
  walk
}

test "the chairs stand at the table's edge" {
  chair = each(Chair.all)
  expect chair.tile.is_floor() and chair.tile.chair() == chair
  expect all_tiles.any(tile => {
    not tile.is_floor()
      and (tile.x - chair.tile.x).abs() <= 1
      and (tile.y - chair.tile.y).abs() <= 1
  })
}

test "walls and the table limit a step" {
  expect Tile { x: 9, y: 0 }.next_tiles().size == 5
  expect Tile { x: 7, y: 0 }.next_tiles().size == 4
  expect Tile { x: -11, y: 9 }.next_tiles().size == 3
}

test "a way is as short as it can be" {
  expect way(Chair.north.tile, Chair.north.tile) == [Chair.north.tile]
  expect way(Chair.north.tile, Chair.northeast.tile).size == 8
  expect way(Tile { x: -11, y: -9 }, Tile { x: 11, y: -9 }).size == 23
}

test "there's a way from each chair to every floor tile and back, around the other chairs" {
  chair = each(Chair.all)
  for tile in floor {
    for walk in [way(chair.tile, tile), way(tile, chair.tile)] {
      expect walk.count(passed => passed.chair() is not none and passed != tile) <= 1
    }
  }
}
