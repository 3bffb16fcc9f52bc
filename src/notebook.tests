import ./scenes { seated }

// Three tiles in a row, along the top wall.
const left = Tile { x: -1, y: -9 }
const middle = Tile { x: 0, y: -9 }
const right = Tile { x: 1, y: -9 }

fn Notebook.see(edit self, sights: [(Tile, Sight)]) {
  @record(Look { sights: Map.of_pairs(sights) })
}

// A notebook with whatever clouds a screen's test needs.
pub fn notebook_with(cloud_of: fn(Guest) -> List<Tile>, suspects: [Guest] = Guest.all) -> Notebook {
  var notebook = Notebook { ..Notebook(), suspects: Set.of(suspects) }
  for i, guest in Guest.all { notebook.clouds[i] = Set.of(cloud_of(guest)) }
  notebook
}

// Ada was on the left and Basil on the right, one step ago. The others were seen in their chairs.
fn near_miss() -> Notebook {
  var notebook = Notebook()
  for guest in Guest.all[2..] {
    notebook.see([(seated().place(guest), :face(guest, :hidden))])
  }

  notebook.see([(left, :face(:ada, :hidden)), (right, :face(:basil, :hidden))])
  notebook.spread()
  notebook
}

// Another step has gone by, so they may have changed places.
fn mixed() -> Notebook {
  var notebook = near_miss()
  notebook.spread()
  notebook
}

test "a face places a guest, and their cloud then spreads a tile for each step" {
  var notebook = Notebook()
  notebook.see([(middle, :face(:cora, :hidden))])
  expect notebook.cloud(:cora).keys() == [middle] and notebook.candidates(middle) == [:cora]
  for steps in 1..=2 {
    notebook.spread()
    expect notebook.cloud(:cora)
      == Set.of(room.floor.filter(tile => tile.distance_to(middle) <= steps))
  }
}

test "an empty tile is crossed out for everyone, and nothing else is" {
  var notebook = Notebook()
  notebook.see([(middle, :nobody)])
  expect notebook.candidates(middle).is_empty()
  expect Guest.all.all(guest => notebook.cloud(guest).size == room.floor.size - 1)
}

test "a silhouette that only one guest could have reached is that guest" {
  var notebook = near_miss()
  notebook.see([(left, :silhouette)])
  expect notebook.cloud(:ada).keys() == [left]
}

test "silhouettes don't part two guests whose paths have crossed" {
  var notebook = mixed()
  notebook.see([(left, :silhouette), (right, :silhouette)])
  expect notebook.candidates(left) == [:ada, :basil]
    and notebook.candidates(right) == [:ada, :basil]
}

test "one face parts them both" {
  var notebook = mixed()
  notebook.see([(left, :silhouette), (right, :face(:ada, :hidden))])
  expect notebook.cloud(:ada).keys() == [right] and notebook.cloud(:basil).keys() == [left]
}

test "a guest who can only be one silhouette keeps everyone else from being it" {
  var notebook = near_miss()
  gone = notebook.cloud(:ada).keys().filter(tile => tile != middle)
  notebook.see(gone.map(tile => (tile, Sight.nobody)) + [(middle, Sight.silhouette)])
  expect notebook.candidates(middle) == [:ada]
}

test "a crowd that only two guests could be is both of them" {
  var notebook = near_miss()
  notebook.see([(middle, :crowd)])
  expect notebook.cloud(:ada).keys() == [middle] and notebook.cloud(:basil).keys() == [middle]
}

test "empty hands clear a guest, and the brooch clears all the others" {
  var notebook = Notebook()
  notebook.see([(left, :face(:ada, :hidden)), (right, :face(:basil, :empty))])
  expect Guest.all.filter(guest => not notebook.suspects.has(guest)) == [:basil]
  notebook.see([(middle, :face(:edith, :brooch))])
  expect notebook.suspects.keys() == [:edith]
}
