// The dining room, as a grid of tiles. A round table fills the middle, with eight chairs around it.
import graph

pub const half_width = 11
pub const half_height = 9
const table_radius_squared = 40

// The middle of the table is (0, 0), and y grows toward the bottom of the screen.
pub data Tile { x: Int, y: Int }
  where -half_width <= x <= half_width and -half_height <= y <= half_height

// The chairs are numbered clockwise from the top.
pub table Chair | number: Int | tile: Tile {
  north         | 1           | Tile { x: 0, y: -7 }
  northeast     | 2           | Tile { x: 5, y: -5 }
  east          | 3           | Tile { x: 7, y: 0 }
  southeast     | 4           | Tile { x: 5, y: 5 }
  south         | 5           | Tile { x: 0, y: 7 }
  southwest     | 6           | Tile { x: -5, y: 5 }
  west          | 7           | Tile { x: -7, y: 0 }
  northwest     | 8           | Tile { x: -5, y: -5 }
}

pub const all_tiles: List<Tile> = list_tiles()
pub const floor: List<Tile> = floor_tiles()

fn list_tiles() -> List<Tile> {
  claim every tile: Tile { result.has(tile) }

  var tiles = List<Tile>()
  for y in -half_height..half_height + 1 {
    invariant every tile: Tile { tile.y >= y or tiles.has(tile) }

    for x in -half_width..half_width + 1 { tiles.push(Tile { x, y }) }
  }

  tiles
}

// Use `floor`, which the build has worked out, unless a proof needs this claim. The prover can't
// tell what the constant holds.
pub fn floor_tiles() -> List<Tile> {
  claim every tile: Tile { result.has(tile) == tile.is_floor() }

  list_tiles().filter(tile => tile.is_floor())
}

// Whether a guest can be here, which is everywhere but on the table.
pub fn Tile.is_floor(self) -> Bool { @x * @x + @y * @y > table_radius_squared }

pub spec fn is_chair(tile: Tile) -> Bool {
  any chair: Chair { chair.tile == tile }
}

pub fn Tile.chair(self) -> Chair? {
  claim (result is not none) == is_chair(self)

  Chair.all.first_where(chair => chair.tile == self)
}

pub fn Tile.distance_to(self, other: Tile) -> Int { (@x - other.x).abs() + (@y - other.y).abs() }

// The guests' walking speed. In one step they stay put, or move one tile up, down, left or right.
pub spec fn is_step(from: Tile, to: Tile) -> Bool {
  to.is_floor() and (from.x - to.x).abs() + (from.y - to.y).abs() <= 1
}

// Every tile where a guest who is here could be one step later.
pub fn Tile.next_tiles(self) -> List<Tile> {
  claim every tile: Tile { result.has(tile) == is_step(self, tile) }

  var near: List<Tile> = [self]
  if @x > -half_width { near.push(Tile { x: @x - 1, y: @y }) }
  if @x < half_width { near.push(Tile { x: @x + 1, y: @y }) }
  if @y > -half_height { near.push(Tile { x: @x, y: @y - 1 }) }
  if @y < half_height { near.push(Tile { x: @x, y: @y + 1 }) }
  near.filter(tile => tile.is_floor())
}

pub spec fn is_walk(tiles: [Tile]) -> Bool {
  tiles.size >= 1
    and tiles[0].is_floor()
    and every i in 1..tiles.size { is_step(tiles[i - 1], tiles[i]) }
}

// Extends a walk to `goal` by a shortest way that goes around any other chairs.
pub fn walk_on(edit walk: List<Tile>, goal: Tile) {
  proved require is_walk(walk)

  claim is_walk(walk) and walk[0] == (old walk)[0] and walk[walk.size - 1] == goal

  var here = walk[walk.size - 1]
  nearest_first =
    graph.reachable([goal], tile => { tile.next_tiles().filter(next => next.chair() is none) })

  while here != goal {
    // Without this, the proof takes a long search, which doesn't always succeed.
    invariant is_walk(walk) and walk[0] == (old walk)[0] and walk[walk.size - 1] == here

    here = best_step(here, nearest_first)
    walk.push(here)
  }
}

fn best_step(from: Tile, nearest_first: Set<Tile>) -> Tile {
  claim is_step(from, result)

  from.next_tiles().min_by(tile => nearest_first.position(tile) else nearest_first.size)
    else panic("every tile that a walk can reach has a way out")
}
