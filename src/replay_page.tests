import ./app { App, Evening }
import ./games { caption_of, page_of, play }
import ./room { Chair }

// Gives these names for the taken chairs in turn and then for the brooch, and submits them.
fn answered(take app: App, names: [Guest]) -> App {
  if edit app.stage is :naming(answer) {
    for guest in names { answer.name(guest) }
  }

  app.submit()
  app
}

test "the verdict has what was said beside what was true, and marks and counts each line" {
  ended = play(each(0..2), each(Evening.all), _ => {})
  truth = ended.round.truth()
  chairs = Chair.all.filter(chair => truth.places.has(chair.tile))
  labels = chairs.map(chair => "Chair {chair.number}") + ["Brooch"]
  right = chairs.flat_map(chair => truth.guests_at(chair.tile)) + [truth.thief]

  // The first few chairs get each other's guests, which gives every score that there can be.
  for muddled in 1..=guest_count {
    for accused in Guest.all {
      said = right[1..muddled] + [right[0]] + right[muddled..guest_count] + [accused]
      app = answered(ended, said)
      page = page_of(app)
      for line, label in labels {
        mark = if said[line] == right[line] { "✓" } else { "✗" }
        expect page.text(2, 7 + 2 * line, 29).trim()
          == "{mark} {label.pad_end(8)}{said[line].title.pad_end(10)}{right[line].title}"
      }

      seats = if muddled == 1 { guest_count } else { guest_count - muddled }
      expect page.text(2, 3, 29).trim() == "{seats} of 6 seats right."
      expect page.text(2, 2, 29).trim() == rank(seats, accused == truth.thief)
      outcome = if accused == truth.thief { "sighs" } else { "slips away" }
      expect caption_of(app).starts_with("◆ {truth.thief.title} {outcome}")
    }
  }
}

test rank {
  6, true  => "A flawless case!"
  6, false => "Sharp eyes, wrong arrest."
  4, true  => "Good enough for a jury."
  3, true  => "Right thief, muddled story."
  4, false => "Close, but no brooch."
  3, false => "Left in the dark."
}
