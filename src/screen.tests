import colors { ColorSupport }
import extra/tui { Style }
import ./games { Drawing, play, shown_with }
import ./guests { Guest }
import ./party { planned }
import ./players { Player }

const palettes: [ColorSupport] = [:ansi16, :ansi256, :true_color]

test "each guest has a color of their own, on every terminal that has colors" {
  palette = each(palettes)
  shown = Guest.all.map(guest => shown_with(palette, paint.name(guest).style).color)
  expect shown.all(color => shown.count(other => other == color) == 1)
}

// Notes the style of all that's written. The beam's texture is only there for when colors aren't.
fn note_styles(edit samples: Map<Style, Text>, app: App) {
  for row in draw(app).runs() {
    for run in row {
      if not run.text.replace("░", "").is_blank() { samples[run.style] = run.text }
    }
  }
}

test "nothing is written in the color of its background, on any terminal that has colors" {
  var samples = Map<Style, Text>()
  note_styles(edit samples, App(1))
  var app = play(1, :pandemonium, each_app => note_styles(edit samples, each_app))
  for guest in Guest.all[..] + [Guest.ada] {
    note_styles(edit samples, app)
    if edit app.stage is :naming(answer) { answer.name(guest) }
  }

  app.submit()
  for tick in 0..last_tick / 2 {
    app.followed = Guest.all.get(tick % 7)
    note_styles(edit samples, app)
    app.tick()
  }

  for palette in palettes {
    invisible = samples.filter_map((style, text) => {
      shown = shown_with(palette, style)
      if shown.color == shown.background { text } else { none }
    })

    expect invisible == []
  }
}

test "the countdown's bar loses a segment every 2.7 seconds, and is empty only at the end" {
  var playing = Round(planned(1, 3))
  loop {
    bar = countdown(playing).map(run => run.text).join("")
    expect bar.count("━") == 20 - playing.tick / 27 and bar.count("─") == playing.tick / 27
    if playing.is_over() { break }
    playing.advance(:still)
  }
}

test "the top line shows the battery running down" {
  var player = Player(seed: 7)
  for (time, charge) in [(5.9s, 100), (6s, 92), (27s, 71), (53.9s, 42)] {
    player.play_until(time)
    expect player.screen().lines()[0].contains("Battery {charge}%")
  }
}

test "the countdown turns amber for its last ten seconds" {
  var player = Player(seed: 7)
  for (time, seconds, color) in [(43.9s, "11s", paper), (44s, "10s", amber)] {
    player.play_until(time)
    expect player.screen().lines()[0].contains("Power in {seconds}")
    expect Drawing(player.frame()).has_words(0, seconds, color)
  }
}
