import ./scenes { moved, seated }

fn naming(names: [Guest]) -> Answer {
  var answer = Answer(seated())
  for guest in names { answer.name(guest) }
  answer
}

test "it asks about each chair that's taken, and then the brooch" {
  answer = Answer(moved(seated(), :basil, Chair.northwest.tile))
  chairs: [Chair] = [:north, :east, :southeast, :south, :southwest, :northwest]
  expect answer.lines.map(line => line.question)
    == chairs.map(chair => Question.who_sits_in(chair)) + [Question.who_has_the_brooch]
}

test "each right name scores, and no wrong one does" {
  expect naming([:ada, :basil, :cora, :dmitri, :edith, :felix, :ada]).score(seated())
    == Score { seats: 6, has_caught_thief: true }
  expect naming([:basil, :ada, :cora, :dmitri, :edith, :felix, :ada]).score(seated())
    == Score { seats: 4, has_caught_thief: true }
  expect naming([:ada, :basil, :cora, :dmitri, :edith, :felix, :felix]).score(seated())
    == Score { seats: 6, has_caught_thief: false }
  expect naming([]).score(seated()) == Score { seats: 0, has_caught_thief: false }
}

test "naming a guest again moves them, and leaves a blank to come back to" {
  answer = naming([:ada, :ada, :cora, :dmitri, :edith, :felix, :ada])
  expect answer.lines[0].name is none and answer.lines[1].name == :ada
  expect answer.cursor == 0 and not answer.is_complete()
}

type Edit = name(Guest) | erase | down | up | select(Chair)

test "no edits seat a guest twice" (edits: [Edit]) {
  var answer = Answer(seated())
  for each_edit in edits {
    match each_edit {
      :name(guest) => answer.name(guest)
      :erase => answer.erase()
      :down => answer.move_cursor(1)
      :up => answer.move_cursor(-1)
      :select(chair) => answer.select(chair)
    }

    expect Guest.all.all(guest => answer.lines.count(line => line.seats(guest)) <= 1)
  }
}
