// The screen on which the player names who sits where. It shows which chairs are taken, what the
// notebook says and what the player has written, and is never given the truth.
import extra/tui { Frame, Run }
import ./answer { Answer, Question }
import ./answer_table
import ./floor_plan
import ./guests { Guest }
import ./notebook { Notebook }
import ./paint { amber, faint, ink, night, paper, words }
import ./side_page

pub fn draw_room(answer: Answer) -> Frame {
  var frame = floor_plan.furnished("Dining room", tile => {
    is_asked_about = answer.question() is :who_sits_in(chair) and floor_plan.is_around(chair, tile)
    if is_asked_about { :steady } else { :house }
  })

  for line in answer.lines {
    :who_sits_in(chair) = line.question else continue
    if line.name is some(guest) {
      floor_plan.put_face(edit frame, chair.tile, guest, has_brooch: false)
    } else {
      floor_plan.put(edit frame, chair.tile, "??", ink(night, on: paper, bold: true))
    }
  }

  frame
}

pub fn draw(answer: Answer, notebook: Notebook) -> Frame {
  var frame = side_page.blank("Who sits where?")
  frame.put_row(2, 2, [words("Everyone is hiding behind")])
  frame.put_row(2, 3, [words("a menu. Name them.")])
  answer_table.put_headings(edit frame, "Could be", "You say")
  for i, line in answer.lines {
    is_current = i == answer.cursor
    label = [
      words(if is_current { "▶ " } else { "  " }, amber),
      words(line.question.label(), if is_current { amber } else { paper }),
    ]

    candidates = Guest.all.map(guest => {
      if could_be(notebook, line.question, guest) {
        paint.initial(guest)
      } else {
        words("·", faint)
      }
    })

    written = if line.name is some(guest) { paint.name(guest) } else { words("______", faint) }
    answer_table.put_line(edit frame, i, label, candidates, [written])
  }

  frame
}

fn could_be(notebook: Notebook, question: Question, guest: Guest) -> Bool {
  match question {
    :who_sits_in(chair) => notebook.could_be_at(guest, chair.tile)
    :who_has_the_brooch => notebook.suspects.has(guest)
  }
}

// Asks the current question, and dims the guests who've already been given a chair.
pub fn caption(answer: Answer) -> List<Run> {
  if answer.is_complete() {
    return [words("Sure? Press Enter to lower the menus.", amber)]
  }

  prompt: Text = match answer.question() {
    :who_sits_in(chair) => "Who is in chair {chair.number}?"
    :who_has_the_brooch => "Who has the brooch?"
  }

  [words(prompt)] + Guest.all.flat_map(guest => {
    is_used = answer.question() is :who_sits_in(_) and answer.lines.any(line => line.seats(guest))
    [words("  "), if is_used { words(guest.title, faint) } else { paint.name(guest) }]
  })
}
