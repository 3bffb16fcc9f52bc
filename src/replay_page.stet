// The last screen: the true movements under the player's own beam, beside the marked answer.
import extra/tui { Frame, Run }
import ./answer { Answer }
import ./answer_table
import ./floor_plan
import ./guests { Guest, Scene, guest_count }
import ./paint { amber, color_of, ink, night, rgb, words }
import ./replay { Replay }
import ./round { last_tick, ticks_per_step }
import ./side_page

const trail_ticks = 8 * ticks_per_step
const right_color = rgb(0x7be08a)
const wrong_color = rgb(0xff7070)

// A guest who's being followed shows their whole trail, and the cloud that the notebook had.
pub fn draw_room(replay: Replay, followed: Guest?) -> Frame {
  then = replay.round()
  var frame = floor_plan.under_beam("What really happened", then.look, then.battery())
  if followed is some(guest) {
    for tile in then.notebook.cloud(guest) { floor_plan.put_cloud(edit frame, tile, [guest]) }
  }

  for guest in Guest.all {
    if followed is not none and followed != guest { continue }
    for tile in replay.footprints(
      guest,
      if followed is none { trail_ticks } else { last_tick + 1 },
    ) {
      floor_plan.put(
        edit frame,
        tile,
        "••",
        ink(color_of(guest), on: night.toward(color_of(guest), 20)),
      )
    }
  }

  draw_guests(edit frame, then.truth(), followed)
  frame
}

// In a huddle, the guest who's being followed comes first, or else the thief.
fn draw_guests(edit frame: Frame, truth: Scene, followed: Guest?) {
  for tile in Set.of(truth.places) {
    here = truth.guests_at(tile).sorted_by(guest => (followed != guest, truth.thief != guest))
    if here is [guest] {
      floor_plan.put_face(edit frame, tile, guest, has_brooch: guest == truth.thief)
    } else {
      floor_plan.put_huddle(edit frame, tile, here)
    }
  }
}

pub fn draw_verdict(answer: Answer, truth: Scene) -> Frame {
  score = answer.score(truth)
  var frame = side_page.blank("Verdict")
  frame.put_row(2, 2, [words(rank(score.seats, score.has_caught_thief), amber, bold: true)])
  frame.put_row(2, 3, [words("{score.seats} of {guest_count} seats right.")])
  answer_table.put_headings(edit frame, "You said", "It was")
  for i, line in answer.lines {
    mark = if line.is_right(truth) {
      words("✓ ", right_color, bold: true)
    } else {
      words("✗ ", wrong_color, bold: true)
    }

    label = [mark, words(line.question.label())]
    said = name_if_any(line.name)
    answer_table.put_line(edit frame, i, label, said, name_if_any(line.question.solution(truth)))
  }

  frame
}

fn name_if_any(guest: Guest?) -> List<Run> {
  if guest is some(named) { [paint.name(named)] } else { [] }
}

table rank(seats: Int, has_caught_thief: Bool) -> Str {
  6     | true  => "A flawless case!"
  6     | false => "Sharp eyes, wrong arrest."
  4..=5 | true  => "Good enough for a jury."
  _     | true  => "Right thief, muddled story."
  4..=5 | false => "Close, but no brooch."
  _     | false => "Left in the dark."
}

pub fn caption(answer: Answer, truth: Scene) -> List<Run> {
  ending = if answer.score(truth).has_caught_thief {
    " sighs, and hands over the brooch."
  } else {
    " slips away into the night with the brooch."
  }

  [words("◆ ", amber), paint.name(truth.thief), words(ending)]
}
