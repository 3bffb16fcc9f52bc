import ./look

test "a map has a dot for each tile of the cloud, in its place" {
  corners = Set.of([Tile { x: -11, y: -9 }, Tile { x: -10, y: -6 }, Tile { x: 11, y: 9 }])
  lines = map_of(corners, :ada).text().lines().map(line => line.char_list())
  expect lines[0][0] == '⢁' and lines[4][11] == '⠄'
  expect lines.sum(line => line.count(char => char != '\u{2800}')) == 2
}

test "the page shows a guest's chairs, and who has been cleared" {
  var notebook = Notebook()
  notebook.record(look.Look { sights: Map.of_pairs([(Chair.east.tile, :face(:cora, :empty))]) })
  page = draw(notebook, :cora).text()
  expect page.contains("▶Cora       3") and page.contains("Ada     many")
  expect page.contains("Brooch: A B - D E F")
}
