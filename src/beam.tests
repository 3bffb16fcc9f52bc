import ./scenes { moved, seated }

const top_chair = Chair.north.tile
const behind_it = Tile { x: 0, y: -8 }

fn held_on(scene: Scene, ticks: Int) -> Beam {
  var beam = Beam {}
  for _ in 0..ticks { beam.shine(scene, 10) }
  beam
}

test "the beam is narrow, and lights only the chair that it's aimed at" {
  chair = each(Chair.all)
  lit = cone(heading_to(chair))
  expect lit.filter_map(tile => tile.chair()) == [chair]
  expect room.floor.count(tile => lit.has(tile)) < room.floor.size / 6
}

test "a sweep leaves no gap to hide in" {
  for tile in room.floor { expect cones.count(lit => lit.has(tile)) >= 2 }
}

test "a silhouette shows at once, and a face after a moment" {
  expect Beam {}.look(seated()).sights[top_chair] == :silhouette
  expect held_on(seated(), 9).look(seated()).sights[top_chair] == :silhouette
  expect held_on(seated(), 10).look(seated()).sights[top_chair] == :face(:ada, :hidden)
}

test "looking away starts a face again" {
  var beam = held_on(seated(), 9)
  for heading in [2, 0] {
    beam.heading = heading
    beam.shine(seated(), 10)
  }

  expect beam.exposures[Int(Guest.ada)] == 10
}

test "hands show only on a guest who's up" {
  thief_up = moved(seated(), :ada, behind_it)
  other_up = moved(seated(), :basil, behind_it)
  expect held_on(thief_up, 10).look(thief_up).sights[behind_it] == :face(:ada, :brooch)
  expect held_on(other_up, 10).look(other_up).sights[behind_it] == :face(:basil, :empty)
}

test "no face can be made out in a crowd" {
  scene = moved(moved(seated(), :ada, behind_it), :basil, behind_it)
  expect held_on(scene, 50).look(scene).sights[behind_it] == :crowd
  expect held_on(scene, 50).exposures.all(exposure => exposure == 0)
}

test "a tile's nearest heading points at it more closely than any other" {
  for tile in room.floor {
    reaches = List.filled_by(heading_count, heading => {
      angle = F64(15 * heading).to_radians()
      F64(tile.x) * angle.sin() - F64(tile.y) * angle.cos()
    })

    expect reaches.count(reach => reach > reaches[nearest_heading(tile)] - 0.0001) == 1
  }
}

test "turning wraps around" { expect turned(0, -1) == 23 and turned(23, 1) == 0 }

test "a silhouette's exposure goes with it when it steps" {
  scene = moved(seated(), :ada, behind_it)
  var beam = held_on(seated(), 3)
  expect beam.look(seated()).exposures == Map.of_pairs([(top_chair, Exposure(30))])
  beam.shine(scene, 10)
  expect beam.look(scene).exposures == Map.of_pairs([(behind_it, Exposure(40))])
}
