// These play the game by its keys.
import ./games { caption_of, room_in, room_of }
import ./guests { Scene }
import ./players { Place, Player, any_answer, backspace, down, enter, left, right, up }
import ./room { Tile }

// The keys that name the guest in each chair, and then the thief.
fn right_answer(truth: Scene) -> Text {
  seated = Chair.all.flat_map(chair => truth.guests_at(chair.tile))
  (seated + [truth.thief]).map(guest => "{guest.initial}").join("")
}

test "a silhouette becomes a face when the beam rests on it" {
  var player = Player(seed: 1)
  player.press("2")
  player.wait(500ms)
  expect player.screen().contains("▟▙") and not player.screen().contains("It's")
  player.wait(600ms)
  [guest] = player.app.round.truth().guests_at(Chair.northeast.tile) else panic("chair 2 is empty")
  expect player.screen().contains("It's {guest.title}.")
}

test "a screen of any size can be drawn, and q quits it" (columns: u8, rows: u8) {
  var player = Player(seed: 1)
  player.session.resize((Int(columns), Int(rows)))
  _ = player.screen()
  player.press("q")
  expect player.session.has_quit()
}

test "clouds spread over the floor, and a letter picks one out" {
  var player = Player(seed: 1)
  player.wait(1200ms)
  expect player.screen().contains("a a a") and player.screen().contains("b b b")
  player.press("a")
  expect player.screen().contains("a a a") and not player.screen().contains("b b b")
  player.press("a")
  expect player.screen().contains("b b b")
}

test "when the power returns, letters name the guests in turn" {
  var player = Player(seed: 1, at: :naming)
  expect player.screen().contains("The power is back!") and player.screen().count("______") == 7
  player.press("fEdcba")
  expect player.screen().contains("Who has the brooch?") and player.screen().count("______") == 1
  player.press("a")
  expect player.screen().contains("Press Enter")
  player.press(up + backspace)
  expect player.screen().contains("Who is in chair") and player.screen().count("______") == 1
}

test "the right answer is flawless, and Enter waits for the whole of it" {
  var player = Player(seed: each(0..5), at: :naming)
  keys = right_answer(player.app.round.truth())
  player.press(keys[..6] + enter)
  expect player.app.stage is :naming(_)
  player.press(keys[6..] + enter)
  expect player.screen().contains("A flawless case!") and player.screen().count("✓") == 7
  expect player.screen().contains("{player.app.round.truth().thief.title} sighs")
}

test "two swapped guests and the wrong thief are marked wrong" {
  var player = Player(seed: 1, at: :naming)
  truth = player.app.round.truth()
  keys = right_answer(truth)
  innocent = if truth.thief == :ada { "b" } else { "a" }
  player.press("{keys[1..2]}{keys[..1]}{keys[2..6]}{innocent}" + enter)
  expect player.screen().contains("4 of 6 seats") and player.screen().count("✗") == 3
  expect player.screen().contains("{truth.thief.title} slips away")
}

test "the replay draws each guest where they really were, and stops at the end" {
  var player = Player(seed: 2), lived = List<Scene>()
  player.press(" ")
  while player.app.stage is :dark {
    lived.push(player.app.round.truth())
    player.app.tick()
  }

  lived.push(player.app.round.truth())
  player.wait_for_power()
  player.press(any_answer + enter)
  for tick in 0..=round.last_tick by 2 {
    expect player.replay().round().truth() == lived[tick]
    drawn = room_in(player.frame())
    for guest in Guest.all {
      tile = lived[tick].place(guest)
      shown = drawn.picture(tile)
      expect lived[tick].guests_at(tile).any(there => shown.starts_with(there.title[..1]))
    }

    player.wait(round.tick_time)
  }

  expect not player.replay().is_playing and player.replay().round().is_over()
}

test "the replay can be paused, stepped and started again" {
  var player = Player(seed: 1, at: :replay)
  player.wait(1s)
  player.press(" ")
  player.wait(1s)
  expect player.replay().round().tick == 20
  player.press(right)
  expect player.replay().round().tick == 26
  player.press(left.repeat(9))
  expect player.replay().round().tick == 0
  player.press(right.repeat(99) + " ")
  expect player.replay().round().tick == 0 and player.replay().is_playing
}

test "no keys break the game, at any stage" (seed: u8, choices: List<u8>) {
  var player = Player(seed, at: :briefing)
  for choice in choices.first_items(40) {
    events = player.session.active_events()
    if choice % 8 == 7 {
      player.wait_for_power()
      player.press(any_answer)
    } else {
      player.session.send_event(events[choice / 8 % events.size])
      player.wait(round.tick_time)
    }

    expect player.screen().contains("q quit")
  }
}

test "Backspace erases on a terminal that sends it as Ctrl-H" {
  var player = Player(seed: 1, at: :naming)
  player.press(any_answer + "\x08")
  expect player.screen().count("______") == 1
}

test "a key that terminals send in two ways does the same in both" {
  (is_naming, usual, other) = each(
    (false, left, "\x1bOD"),
    (false, right, "\x1bOC"),
    (true, up, "\x1bOA"),
    (true, down, "\x1bOB"),
    (true, enter, "\x1bOM"),
    (true, backspace, "\x08"),
  )

  screens = ["", usual, other].map(keys => {
    var player = Player(seed: 1)
    if is_naming {
      player.wait_for_power()
      player.press(any_answer)
    }

    player.frame_after(keys).text()
  })

  expect screens[1] != screens[0] and screens[2] == screens[1]
}

test "with Caps Lock on, P pauses and goes on, and N gives a new case where n does" {
  var player = Player(seed: 7)
  first = player.app.round.truth()
  player.press("P")
  player.wait(2s)
  expect player.app.round.tick == 0 and player.screen().contains("Paused")
  player.press("PN")
  player.wait(2s)
  expect player.app.stage is :dark and player.app.round.tick == 20
  player.press("PN")
  second = player.app.round.truth()
  expect player.app.stage is :briefing and second != first
  player.press(enter)
  player.wait_for_power()
  player.press(any_answer.upper_ascii() + enter + "N")
  expect player.app.stage is :briefing and player.app.round.truth() != second
}

test "each capital does just what its small letter does, all through the game" {
  player = Player(seed: 7, at: each(Place.all))
  differing = "abcdefghijklmnopqrstuvwxyz".char_list().filter(letter => {
    var small = copy player, capital = copy player
    small.frame_after("{letter}").runs() != capital.frame_after("{letter.upper_ascii()}").runs()
      or small.session.has_quit() != capital.session.has_quit()
  })

  expect differing == []
}

// Presses Backspace once for each of the forms.
fn Player.expect_backspaces(edit self, forms: [Str]) {
  for form in forms {
    @press(backspace)
    expect @form() == form
  }
}

test "Backspace takes back the names that were just typed, and then does nothing" {
  var player = Player(seed: 7, at: :naming).after("abc")
  player.expect_backspaces(["AB▶_____", "A▶______", "▶_______", "▶_______"])
}

test "Backspace goes by when a line was named, and not by where it is" {
  var player = Player(seed: 7, at: :naming).after("6d1a")
  expect player.form() == "A▶___D__"
  player.expect_backspaces(["▶____D__", "____▶___"])
}

test "Backspace doesn't bring back a name that was moved" {
  var player = Player(seed: 7, at: :naming).after("aba")
  expect player.form() == "_BA▶____"
  player.expect_backspaces(["_B▶_____", "_▶______"])
}

test "Backspace on a line that has a name erases just that one" {
  var player = Player(seed: 7, at: :naming).after("abc1")
  player.expect_backspaces(["▶_BC____", "_B▶_____"])
}

test "the replay still ends at 54.0, after 90 steps" {
  var player = Player(seed: 7, at: :replay)
  player.press(right.repeat(89))
  expect player.replay().round().tick == 534
  player.press(right)
  expect player.replay().round().tick == 540 and player.replay().film.size == 541
}

test "question marks go past an empty chair, and may touch another figure" {
  drawn = room_of(Player(seed: 7).sweeping_until(48.6s).app)
  expect drawn.picture(Tile { x: 7, y: 1 }) == "▟▙" and drawn.picture(Chair.east.tile) == "[]"
  expect drawn.picture(Tile { x: 7, y: 2 }) == "??"

  var player = Player(seed: 3).sweeping_until(10.4s)
  crowded = room_of(player.app)
  expect room.all_tiles.filter(tile => crowded.picture(tile) == "??")
    == [Tile { x: 5, y: 4 }, Tile { x: 6, y: 5 }]
}

test "a gauge isn't full before the face shows" {
  var player = Player(seed: 7)
  for (time, caption) in [
    (0.1s, "Dmitri ━───────"),
    (0.4s, "Dmitri ━━━━────"),
    (0.7s, "Dmitri ━━━━━━━─"),
    (0.8s, "It's Dmitri."),
  ] {
    player.play_until(time)
    expect caption_of(player.app) == caption
  }
}
