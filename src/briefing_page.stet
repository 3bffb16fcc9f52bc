// The first screen: the seating as the roll call found it, beside the rules.
import extra/tui { Frame, Run }
import ./app { Evening }
import ./floor_plan
import ./notebook { Notebook }
import ./paint { amber, muted, paper, words }
import ./room { Chair }
import ./side_page

const rules = [
  "The lights have failed, and a guest has the stolen brooch. You're on the table with a flashlight.",
  "Sweep the room, or the notebook's paths will mix. Rest the beam on a ?? to make out the face.",
  "Catch a face away from its chair to check for the ◆.",
  "Tab swings back to check a doubtful figure for you.",
  "When the power returns, say who sits where.",
]

pub fn draw_room(notebook: Notebook) -> Frame {
  var frame = floor_plan.furnished("Your roll call", tile => {
    if Chair.all.any(chair => floor_plan.is_around(chair, tile)) { :weak } else { :dark }
  })

  for chair in Chair.all {
    for guest in notebook.candidates(chair.tile) {
      floor_plan.put_face(edit frame, chair.tile, guest, has_brooch: false)
    }
  }

  frame
}

pub fn draw() -> Frame {
  var frame = side_page.blank("The case")
  var row = 2
  for paragraph in rules {
    for line in tui.wrap([words(paragraph)], side_page.columns - 4) {
      frame.put_row(2, row, line)
      row += 1
    }

    row += 1
  }

  frame
}

pub fn caption(chosen: Evening) -> List<Run> {
  Evening.all.flat_map(evening => {
    is_chosen = evening == chosen
    [
      words(if is_chosen { "▶ " } else { "  " }, amber),
      words("{evening.title}  ", if is_chosen { amber } else { muted }, bold: is_chosen),
    ]
  }) + [words("(at most {chosen.max_walkers} on foot)", paper)]
}
