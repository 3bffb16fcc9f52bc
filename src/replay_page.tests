import ./app { App, Evening }
import ./games { AnswerLine, Drawing, caption_of, groups, page_of, play, room_of }
import ./party { planned }
import ./room { Chair, Tile }
import ./round { Round }
import ./beam
import ./scenes { moved, seated }

// Gives these names for the taken chairs in turn and then for the brooch, and submits them.
fn answered(take app: App, names: [Guest]) -> App {
  if edit app.stage is :naming(answer) {
    for guest in names { answer.name(guest) }
  }

  app.submit()
  app
}

test "the verdict has what was said beside what was true, and marks and counts each line" {
  ended = play(each(0..2), each(Evening.all), _ => {})
  truth = ended.round.truth()
  chairs = Chair.all.filter(chair => truth.places.has(chair.tile))
  labels = chairs.map(chair => "Chair {chair.number}") + ["Brooch"]
  right = chairs.flat_map(chair => truth.guests_at(chair.tile)) + [truth.thief]

  // The first few chairs get each other's guests, which gives every score that there can be.
  for muddled in 1..=guest_count {
    for accused in Guest.all {
      said = right[1..muddled] + [right[0]] + right[muddled..guest_count] + [accused]
      app = answered(ended, said)
      page = page_of(app)
      for line, label in labels {
        mark = if said[line] == right[line] { "✓" } else { "✗" }
        expect page.answer_lines()[line]
          == AnswerLine { mark, label, middle: said[line].title, last: right[line].title }
      }

      seats = if muddled == 1 { guest_count } else { guest_count - muddled }
      expect page.text(2, 3, 29).trim() == "{seats} of 6 seats right."
      expect page.text(2, 2, 29).trim() == rank(seats, accused == truth.thief)
      outcome = if accused == truth.thief { "sighs" } else { "slips away" }
      expect caption_of(app).starts_with("◆ {truth.thief.title} {outcome}")
    }
  }
}

test rank {
  6, true  => "A flawless case!"
  6, false => "Sharp eyes, wrong arrest."
  4, true  => "Good enough for a jury."
  3, true  => "Right thief, muddled story."
  4, false => "Close, but no brooch."
  3, false => "Left in the dark."
}

// The guest whose color this tile is drawn in or on.
fn owner_of(drawn: Drawing, tile: Tile) -> Guest? {
  cell = drawn.cell(tile)
  Guest.all.first_where(guest => cell.has_color(color_of(guest)) or cell.is_on(color_of(guest)))
}

// The guests whose initials are on this tile, each on their own color.
fn initials_on(drawn: Drawing, tile: Tile) -> List<Guest> {
  Guest.all.filter(guest => {
    drawn.cells(tile).any(cell => cell.char == Char(guest.title[0]) and cell.is_on(color_of(guest)))
  })
}

// Nobody goes missing in a huddle. If there isn't room for them all, it says so.
fn expect_huddle(drawn: Drawing, tile: Tile, here: [Guest]) {
  shown = initials_on(drawn, tile)
  if here.size == 2 {
    expect shown == here
  } else {
    expect shown is [guest] and here.has(guest) and drawn.picture(tile).ends_with("+")
  }
}

// `lived` has the round at each tick up to the one that's drawn.
fn expect_replayed(drawn: Drawing, lived: [Round], followed: Guest?) {
  then = lived[lived.size - 1]
  truth = then.truth()
  var trails = Set<(Guest, Tile)>()
  for earlier in if followed is none { lived.last_items(48) } else { lived } {
    for guest in Guest.all {
      if (followed else guest) == guest { trails.add((guest, earlier.truth().place(guest))) }
    }
  }

  for tile in room.floor {
    (picture, owner) = (drawn.picture(tile), owner_of(drawn, tile))
    here = truth.guests_at(tile)
    if here is [guest] {
      expect owner == guest
        and picture == if guest == truth.thief { "{guest.title[..1]}◆" } else { guest.title[..2] }
    } else if not here.is_empty() {
      expect_huddle(drawn, tile, here)
      if followed is some(guest) and here.has(guest) { expect owner == guest }
    } else if Guest.all.any(guest => trails.has((guest, tile))) {
      expect picture == "••" and owner is some(guest) and trails.has((guest, tile))
    } else if followed is some(guest) and then.notebook.could_be_at(guest, tile) {
      expect if tile.chair() is none { picture == "{guest.letter} " } else { owner == guest }
    } else {
      floor = if beam.cone(then.heading()).has(tile) { "░░" } else { "  " }
      expect owner is none and picture == if tile.chair() is none { floor } else { "[]" }
    }
  }
}

test "the replay draws each guest, their own trail, the brooch and the beam as they really were" {
  var lived = List<Round>()
  ended = play(3, each(Evening.all), app => lived.push(app.round))

  var app = answered(ended, Guest.all + [Guest.ada])
  for tick in 0..=last_tick by 2 {
    for followed in [none, some(Guest.all[tick / 2 % guest_count])] {
      app.followed = followed
      expect_replayed(room_of(app), lived[..=tick], followed)
    }

    app.tick()
  }
}

test "a thief who walks in step with another guest is still in the replay" {
  var then = Round(planned(179, 6))
  while then.tick < 30 * ticks_per_step { then.advance(:still) }
  thief = then.truth().thief
  tile = then.truth().place(thief)
  expect then.truth().guests_at(tile).size == 2
  drawn = Drawing(draw_room(Replay([Frozen.of(then)]), none))
  expect drawn.picture(tile).contains(thief.title[..1])
}

test "a huddle of any size begins with the guest who's followed, or else with the thief" {
  (group, followed) =
    (each(groups().filter(guests => guests.size > 1)), each(none, some(Guest.edith)))
  tile = Tile { x: 9, y: -8 }
  var truth = Scene { ..seated(), thief: :cora }
  for guest in group { truth = moved(truth, guest, tile) }

  var frame = paint.blank(floor_plan.columns, floor_plan.rows)
  draw_guests(edit frame, truth, followed)
  drawn = Drawing(frame)
  expect_huddle(drawn, tile, group)
  if followed is some(guest) and group.has(guest) {
    expect owner_of(drawn, tile) == guest
  } else if group.has(:cora) {
    expect owner_of(drawn, tile) == Guest.cora
  }
}
