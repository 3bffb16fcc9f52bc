// Writing an answer, erasing it, and having it marked.
import ../games { Drawing, caption_of }
import ../guests { Scene }
import ../paint { color_of, faint }
import ../players { Player, backspace, down, enter, up }
import ../room { Chair }

// The keys that name the guest in each chair, and then the thief.
fn right_answer(truth: Scene) -> Text {
  seated = Chair.all.flat_map(chair => truth.guests_at(chair.tile))
  (seated + [truth.thief]).map(guest => "{guest.letter}").join("")
}

// Presses Backspace once for each of the forms.
fn Player.expect_backspaces(edit self, forms: [Str]) {
  for form in forms {
    @press(backspace)
    expect @form() == form
  }
}

test "when the power returns, letters name the guests in turn" {
  var player = Player(seed: 1, at: :naming)
  expect player.screen().contains("The power is back!") and player.screen().count("______") == 7
  player.press("fEdcba")
  expect player.screen().contains("Who has the brooch?") and player.screen().count("______") == 1
  player.press("a")
  expect player.screen().contains("Press Enter")
  player.press(up + backspace)
  expect player.screen().contains("Who is in chair") and player.screen().count("______") == 1
}

test "the arrows wrap around the lines, and a digit chooses a chair only if it's taken" {
  var player = Player(seed: 7, at: :naming)
  player.press(up)
  expect caption_of(player.app).starts_with("Who has the brooch?")
  player.press(down)
  expect caption_of(player.app).starts_with("Who is in chair 1?")
  before = copy player.app
  for empty_chair in ["5", "7"] {
    player.press(empty_chair)
    expect player.app == before
  }

  player.press("6")
  expect caption_of(player.app).starts_with("Who is in chair 6?")
}

test "the caption dims a guest who has a chair, except when it asks about the brooch" {
  var player = Player(seed: 7, at: :naming).after("6d")
  drawn = Drawing(player.frame())
  expect caption_of(player.app).starts_with("Who is in chair 8?")
  expect drawn.has_words(22, "Dmitri", faint) and drawn.has_words(22, "Ada", color_of(:ada))
  player.press("1" + up)
  expect caption_of(player.app).starts_with("Who has the brooch?")
  expect Drawing(player.frame()).has_words(22, "Dmitri", color_of(:dmitri))
}

test "Backspace takes back the names that were just typed, and then does nothing" {
  var player = Player(seed: 7, at: :naming).after("abc")
  player.expect_backspaces(["AB▶_____", "A▶______", "▶_______", "▶_______"])
}

test "Backspace goes by when a line was named, and not by where it is" {
  var player = Player(seed: 7, at: :naming).after("6d1a")
  expect player.form() == "A▶___D__"
  player.expect_backspaces(["▶____D__", "____▶___"])
}

test "Backspace doesn't bring back a name that was moved" {
  var player = Player(seed: 7, at: :naming).after("aba")
  expect player.form() == "_BA▶____"
  player.expect_backspaces(["_B▶_____", "_▶______"])
}

test "Backspace on a line that has a name erases just that one" {
  var player = Player(seed: 7, at: :naming).after("abc1")
  player.expect_backspaces(["▶_BC____", "_B▶_____"])
}

test "the right answer is flawless, and Enter waits for the whole of it" {
  var player = Player(seed: each(0..5), at: :naming)
  keys = right_answer(player.app.round.truth())
  player.press(keys[..6] + enter)
  expect player.app.stage is :naming(_)
  player.press(keys[6..] + enter)
  expect player.screen().contains("A flawless case!") and player.screen().count("✓") == 7
  expect player.screen().contains("{player.app.round.truth().thief.title} sighs")
}

test "two swapped guests and the wrong thief are marked wrong" {
  var player = Player(seed: 1, at: :naming)
  truth = player.app.round.truth()
  keys = right_answer(truth)
  innocent = if truth.thief == :ada { "b" } else { "a" }
  player.press("{keys[1..2]}{keys[..1]}{keys[2..6]}{innocent}" + enter)
  expect player.screen().contains("4 of 6 seats") and player.screen().count("✗") == 3
  expect player.screen().contains("{truth.thief.title} slips away")
}
