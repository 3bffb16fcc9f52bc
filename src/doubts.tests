import ./look { Hands }
import ./notebook { notebook_with }
import ./room { Chair }

const corner = Tile { x: 9, y: -8 }
const below = Tile { x: 8, y: -7 }
const beside = Tile { x: 10, y: -8 }

// These guests could be anywhere, and the others nowhere.
fn roaming(guests: [Guest], suspects: [Guest] = Guest.all) -> Notebook {
  notebook_with(guest => if guests.has(guest) { room.floor } else { [] }, suspects)
}

fn Doubts.see(edit self, now: Tick, sights: [(Tile, Sight)], guests: [Guest] = Guest.all) {
  @record(Look { sights: Map.of_pairs(sights) }, roaming(guests), now)
}

test "a huddle is always a doubt, and so is a silhouette that could be several guests" {
  (tile, sight) = (each(corner, Chair.east.tile), each(Sight.crowd, :silhouette))
  expect is_doubt(tile, sight, roaming([:ada, :basil], suspects: [:cora]))
}

test "an empty tile and a face are never doubts" {
  expect not is_doubt(corner, each(Sight.nobody, :face(:ada, each(Hands.all))), roaming(Guest.all))
}

test "a known silhouette is a doubt only out of a chair, as one of several suspects" {
  expect is_doubt(corner, :silhouette, roaming([:ada], suspects: [:ada, :basil]))
  expect not is_doubt(Chair.east.tile, :silhouette, roaming([:ada], suspects: [:ada, :basil]))
  expect not is_doubt(corner, :silhouette, roaming([:ada], suspects: [:basil, :cora]))
  expect not is_doubt(corner, :silhouette, roaming([:ada], suspects: [:ada]))
}

test "a doubt is remembered for a second after it was last shown, inclusive" {
  var doubts = Doubts()
  for now in [4, 5] { doubts.see(now, [(corner, :crowd)]) }
  for now in 6..=15 { doubts.see(now, []) }
  expect doubts.latest(none) == corner
  doubts.see(16, [])
  expect doubts.latest(none) is none
}

test "a doubt is forgotten once its tile is lit and shows none" {
  var doubts = Doubts()
  doubts.see(1, [(corner, :crowd)])
  doubts.see(2, [(corner, each(Sight.nobody, :face(:ada, :empty)))])
  expect doubts.latest(none) is none
}

test "the latest doubt comes first, then the topmost, then the leftmost" {
  var doubts = Doubts()
  doubts.see(1, [(below, :crowd), (beside, :crowd), (corner, :crowd)])
  expect doubts.latest(none) == corner
  doubts.see(2, [(below, :crowd)])
  expect doubts.latest(none) == below
}

test "for a followed guest, only the doubts that could be them when last shown count" {
  var doubts = Doubts()
  doubts.see(1, [(corner, :crowd)], [:ada, :basil, :cora])
  doubts.see(2, [(corner, :crowd)], [:ada, :basil])
  doubts.see(3, [(below, :crowd)], [:basil, :dmitri])
  expect doubts.latest(Guest.ada) == corner and doubts.latest(Guest.basil) == below
  expect doubts.latest(Guest.cora) is none
}
