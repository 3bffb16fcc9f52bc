// The player's answer when the power returns, and how it's marked.
import ./guests { Guest, Scene, has_shared_tile }
import ./room { Chair }

pub type Question = who_sits_in(Chair) | who_has_the_brooch
pub data Line { question: Question, name: Guest? = none }

// There's a line for each chair that's taken, and a last one for the brooch.
pub type Answer {
  pub readonly lines: List<Line>,
  pub readonly cursor: Size = 0,
  // Each line that has ever been named, with the most recent last. Some may be blank again.
  naming_order: List<Size> = [],
}
  claim @cursor < @lines.size
  claim every at in @naming_order { at < @lines.size }
  claim every at, line in @lines { line.name is none or @naming_order.has(at) }

pub fn Answer.new(truth: Scene) -> Answer {
  // Which chairs are taken is all that it gives away.
  claim identical(result, blank_answer(truth.taken_chairs()))

  blank_answer(truth.taken_chairs())
}

fn blank_answer(taken: [Chair]) -> Answer {
  var lines = taken.map(chair => Line { question: :who_sits_in(chair) })
  lines.push(Line { question: :who_has_the_brooch })
  Answer { lines }
}

pub fn Answer.question(self) -> Question { @lines[@cursor].question }

pub fn Answer.move_cursor(edit self, by: Int) { @cursor = (@cursor + by).floor_mod(@lines.size) }

// Does nothing if the chair is empty.
pub fn Answer.select(edit self, chair: Chair) {
  if @lines.find_where(line => line.question == :who_sits_in(chair)) is some(at) { @cursor = at }
}

// Erases the current line. If that's blank, it first goes back to the newest name that's left.
pub fn Answer.erase(edit self) {
  // It blanks the line where it ends up, and changes no other.
  claim @lines.size == old @lines.size
  claim every at, line in old @lines {
    @lines[at] == if at == @cursor { Line { ..line, name: none } } else { line }
  }

  // That line had a name, if any did.
  claim if (old @lines).any(line => line.name is not none) {
    (old @lines)[@cursor].name is not none
  } else {
    identical(self, old self)
  }

  // It only moves from a blank line.
  claim if (old @lines)[old @cursor].name is not none { @cursor == old @cursor }

  if @lines[@cursor].name is none {
    @cursor = @naming_order.last_where(at => @lines[at].name is not none) else return
  }

  @lines[@cursor].name = none
}

// Writes a name on the current line, and moves on to the next blank one. A guest has only one
// chair, so naming them for this one takes them out of any other.
pub fn Answer.name(edit self, guest: Guest) {
  if @question() is :who_sits_in(_) {
    for edit line in @lines {
      if line.seats(guest) { line.name = none }
    }
  }

  @lines[@cursor].name = guest
  @naming_order.retain(at => at != @cursor)
  @naming_order.push(@cursor)
  for _ in 0..@lines.size {
    @move_cursor(1)
    if @lines[@cursor].name is none { return }
  }
}

pub fn Line.seats(self, guest: Guest) -> Bool { @question is :who_sits_in(_) and @name == guest }

pub fn Answer.is_complete(self) -> Bool { @lines.all(line => line.name is not none) }

pub fn Question.label(self) -> Text {
  match self {
    :who_sits_in(chair) => "Chair {chair.number}"
    :who_has_the_brooch => "Brooch"
  }
}

// The right name for a question, or none if it asks about an empty chair.
pub fn Question.solution(self, truth: Scene) -> Guest? {
  claim if result is some(guest) { is_true_answer(self, guest, truth) }
  claim if result is none {
    every guest: Guest { not is_true_answer(self, guest, truth) }
  }

  match self {
    :who_sits_in(chair) => Guest.all.first_where(guest => truth.place(guest) == chair.tile)
    :who_has_the_brooch => truth.thief
  }
}

pub fn Line.is_right(self, truth: Scene) -> Bool {
  // No two guests share a tile when the power returns.
  claim if not has_shared_tile(truth) { result == is_true_line(self, truth) }

  @name is not none and @name == @question.solution(truth)
}

spec fn is_true_answer(question: Question, guest: Guest, truth: Scene) -> Bool {
  match question {
    :who_sits_in(chair) => truth.place(guest) == chair.tile
    :who_has_the_brooch => truth.thief == guest
  }
}

spec fn is_true_line(line: Line, truth: Scene) -> Bool {
  line.name is some(guest) and is_true_answer(line.question, guest, truth)
}

pub data Score { seats: Int, has_caught_thief: Bool }

pub fn Answer.score(self, truth: Scene) -> Score {
  claim if not has_shared_tile(truth) {
    result.seats
      == @lines.count(line => line.question is :who_sits_in(_) and is_true_line(line, truth))
  }

  claim result.has_caught_thief
    == @lines.any(line => line.question == :who_has_the_brooch and line.name == truth.thief)

  right = @lines.filter(line => line.is_right(truth))
  Score {
    seats: right.count(line => line.question is :who_sits_in(_)),
    has_caught_thief: right.any(line => line.question is :who_has_the_brooch),
  }
}
