// What holds of the terminal and the keys all through the game. Each stage's and each key's own
// tests are in play/.
import ./games { Drawing }
import ./players { Place, Player, any_answer, backspace, down, enter, left, right, up }

test "a screen of any size can be drawn, and q quits it" (columns: u8, rows: u8) {
  var player = Player(seed: 1)
  player.session.resize((Int(columns), Int(rows)))
  _ = player.screen()
  player.press("q")
  expect player.session.has_quit()
}

test "the game is centered on a larger terminal, with dark margins" {
  (size, row, column) = each(((120, 40), 8, 21), ((83, 27), 1, 2), ((81, 25), 0, 1))
  var player = Player(seed: 7, at: :briefing)
  player.session.resize(size)
  drawn = Drawing(player.frame())
  expect drawn.text(column, row, 12) == "SIX SUSPECTS"
  for y, cells in drawn.rows {
    for x, cell in cells {
      is_in_game = row <= y < row + 24 and column - 1 <= x < column + 79
      expect is_in_game or (cell.char == ' ' and cell.is_on(paint.night))
    }
  }
}

test "a terminal that's a row too short only asks for more room" {
  var player = Player(seed: 7, at: :briefing)
  player.session.resize((80, 23))
  expect player.screen().trim() == "Make the terminal at least 80 by 24, or press q to quit."
}

test "no keys break the game, at any stage" (seed: u8, choices: List<u8>) {
  var player = Player(seed, at: :briefing)
  for choice in choices.first_items(40) {
    events = player.session.active_events()
    if choice % 8 == 7 {
      player.wait_for_power()
      player.press(any_answer)
    } else {
      player.session.send_event(events[choice / 8 % events.size])
      player.wait(round.tick_time)
    }

    expect player.screen().contains("q quit")
  }
}

test "Backspace erases on a terminal that sends it as Ctrl-H" {
  var player = Player(seed: 1, at: :naming)
  player.press(any_answer + "\x08")
  expect player.screen().count("______") == 1
}

test "a key that terminals send in two ways does the same in both" {
  (is_naming, usual, other) = each(
    (false, left, "\x1bOD"),
    (false, right, "\x1bOC"),
    (true, up, "\x1bOA"),
    (true, down, "\x1bOB"),
    (true, enter, "\x1bOM"),
    (true, backspace, "\x08"),
  )

  screens = ["", usual, other].map(keys => {
    var player = Player(seed: 1)
    if is_naming {
      player.wait_for_power()
      player.press(any_answer)
    }

    player.frame_after(keys).text()
  })

  expect screens[1] != screens[0] and screens[2] == screens[1]
}

test "with Caps Lock on, P pauses and goes on, and N gives a new case where n does" {
  var player = Player(seed: 7)
  first = player.app.round.truth()
  player.press("P")
  player.wait(2s)
  expect player.app.round.tick == 0 and player.screen().contains("Paused")
  player.press("PN")
  player.wait(2s)
  expect player.app.stage is :dark and player.app.round.tick == 20
  player.press("PN")
  second = player.app.round.truth()
  expect player.app.stage is :briefing and second != first
  player.press(enter)
  player.wait_for_power()
  player.press(any_answer.upper_ascii() + enter + "N")
  expect player.app.stage is :briefing and player.app.round.truth() != second
}

test "each capital does just what its small letter does, all through the game" {
  player = Player(seed: 7, at: each(Place.all))
  differing = "abcdefghijklmnopqrstuvwxyz".char_list().filter(letter => {
    var small = copy player, capital = copy player
    small.frame_after("{letter}").runs() != capital.frame_after("{letter.upper_ascii()}").runs()
      or small.session.has_quit() != capital.session.has_quit()
  })

  expect differing == []
}
