import ./scenes { moved, seated }

fn naming(names: [Guest]) -> Answer {
  var answer = Answer(seated())
  for guest in names { answer.name(guest) }
  answer
}

test "it asks about each chair that's taken, and then the brooch" {
  answer = Answer(moved(seated(), :basil, Chair.northwest.tile))
  chairs: [Chair] = [:north, :east, :southeast, :south, :southwest, :northwest]
  expect answer.lines.map(line => line.question)
    == chairs.map(chair => Question.who_sits_in(chair)) + [Question.who_has_the_brooch]
}

test "each right name scores, and no wrong one does" {
  expect naming([:ada, :basil, :cora, :dmitri, :edith, :felix, :ada]).score(seated())
    == Score { seats: 6, has_caught_thief: true }
  expect naming([:basil, :ada, :cora, :dmitri, :edith, :felix, :ada]).score(seated())
    == Score { seats: 4, has_caught_thief: true }
  expect naming([:ada, :basil, :cora, :dmitri, :edith, :felix, :felix]).score(seated())
    == Score { seats: 6, has_caught_thief: false }
  expect naming([]).score(seated()) == Score { seats: 0, has_caught_thief: false }
}

test "naming a guest again moves them, and leaves a blank to come back to" {
  answer = naming([:ada, :ada, :cora, :dmitri, :edith, :felix, :ada])
  expect answer.lines[0].name is none and answer.lines[1].name == :ada
  expect answer.cursor == 0 and not answer.is_complete()
}

type Edit = name(Guest) | erase | down | up | select(Chair)

fn Answer.apply(edit self, change: Edit) {
  match change {
    :name(guest) => @name(guest)
    :erase => @erase()
    :down => @move_cursor(1)
    :up => @move_cursor(-1)
    :select(chair) => @select(chair)
  }
}

test "no edits seat a guest twice" (edits: [Edit]) {
  var answer = Answer(seated())
  for each_edit in edits {
    answer.apply(each_edit)
    expect Guest.all.all(guest => answer.lines.count(line => line.seats(guest)) <= 1)
  }
}

// The model is a pile of slips, one for each name that still stands, with the newest on top.
data Slip { line: Int, guest: Guest }

const brooch_line = 6

test "erasing takes the current line's name, or else the newest that's left" (edits: [Edit]) {
  var answer = Answer(seated()), pile = List<Slip>()

  // The erasures at the end uncover the order of the whole pile.
  for each_edit in edits + List.filled(8, Edit.erase) {
    line = answer.cursor
    answer.apply(each_edit)
    if each_edit is :name(guest) {
      pile.retain(slip => {
        is_moved = slip.guest == guest and slip.line != brooch_line and line != brooch_line
        slip.line != line and not is_moved
      })

      pile.push(Slip { line, guest })
    } else if each_edit is :erase {
      erased = if pile.any(slip => slip.line == line) { line } else { pile.last()?.line else line }
      pile.retain(slip => slip.line != erased)
      expect answer.cursor == erased
    }

    for at, written in answer.lines {
      expect written.name == pile.first_where(slip => slip.line == at)?.guest
    }
  }
}
