import ./app { Evening }
import ./games { Drawing, groups, page_of, play, room_of }
import ./notebook { notebook_with }
import ./room { Chair }
import ./scenes { seated }

fn expect_could_be(page: Drawing, line: Int, label: Str, guests: [Guest]) {
  initials = Guest.all.map(guest => if guests.has(guest) { guest.title[..1] } else { "·" })
  shown = page.answer_lines()[line]
  expect shown.label == label and shown.middle == initials.join("")
}

test "the Could be column shows every group of candidates, for a chair and for the brooch" {
  group = each(groups())
  others = Guest.all.filter(guest => not group.has(guest))
  notebook = notebook_with(
    guest => [if group.has(guest) { Chair.east.tile } else { Chair.south.tile }],
    group,
  )
  page = Drawing(draw(Answer(seated()), notebook))
  expect_could_be(page, 2, "Chair 3", group)
  expect_could_be(page, 4, "Chair 5", others)
  expect_could_be(page, 6, "Brooch", group)
}

test "when the power returns, each line offers the notebook's candidates, and the truth is one" {
  app = play(each(0..4), each(Evening.all), _ => {})
  (page, notebook, truth) = (page_of(app), app.round.notebook, app.round.truth())
  for line, chair in Chair.all.filter(chair => truth.places.has(chair.tile)) {
    guests = Guest.all.filter(guest => notebook.could_be_at(guest, chair.tile))
    expect_could_be(page, line, "Chair {chair.number}", guests)
    expect guests.any(guest => truth.place(guest) == chair.tile)
  }

  suspects = Guest.all.filter(guest => notebook.suspects.has(guest))
  expect_could_be(page, 6, "Brooch", suspects)
  expect suspects.has(truth.thief)
}

test "the room and the You say column show what the player has written, and nothing more" {
  var app = play(0, :dinner_party, _ => {})
  taken = Chair.all.filter(chair => app.round.truth().places.has(chair.tile))
  names: [Guest] = [:edith, :ada, :felix, :cora, :basil, :dmitri, :cora]
  for written in 0..=names.size {
    (lines, drawn) = (page_of(app).answer_lines(), room_of(app))
    for line, guest in names {
      expect lines[line].last == if line < written { guest.title } else { "______" }
    }

    for chair in Chair.all {
      expect drawn.picture(chair.tile) == match taken.find(chair) {
        none => "[]"
        some(line) => if line < written { names[line].title[..2] } else { "??" }
      }
    }

    if edit app.stage is :naming(answer) and written < names.size { answer.name(names[written]) }
  }
}
