// Checks with Tab, one example at a time. check.tests compares whole games with a model.
import ../games { page_of }
import ../players { Place, Player, any_answer, enter, left, right, tab }
import ../room { Chair, Tile }
import ../round

// Stops the game's clock for five real seconds, and presses Tab meanwhile.
fn Player.freeze(edit self, by_pausing: Bool) {
  if by_pausing { @press("p") } else { @session.resize((79, 24)) }
  _ = @screen()
  @press(tab)
  @wait(5s)
  if by_pausing { @press("p") } else { @session.resize((80, 24)) }
  _ = @screen()
}

test "Tab swings back to a doubt, stays until it's settled, and sweeps on" {
  var player = Player(seed: 7).sweeping_until(2.4s).after(tab)
  expect player.degrees_at(2.4s) == 0 and player.screen().contains("Nobody in the beam.")
  expect player.mark_at(2.4s) == Tile { x: -7, y: -4 }
  expect player.degrees_at(2.8s) == 300
  expect player.mark_at(2.9s) == Tile { x: -7, y: -4 }
  expect player.mark_at(3s) == Tile { x: -7, y: -3 }
  player.expect_result(3.4s, 300, "Ada, empty-handed")
  expect not player.app.round.notebook.suspects.has(:ada)
  expect player.degrees_at(3.5s) == 315 and player.degrees_at(3.6s) == 330
  expect player.title_at(5.3s) == "Dining room: Ada, empty-handed"
  expect player.title_at(5.4s) == "Dining room"
}

test "Tab marks the latest doubt, or the latest that could be the guest who's followed" {
  (keys, mark, end, degrees, result) = each(
    ("", Tile { x: 7, y: -2 }, 4.4s, 60, "Edith, empty-handed"),
    ("d", Tile { x: 3, y: -7 }, 4.6s, 45, "Dmitri, empty-handed"),
  )

  var player = Player(seed: 7).sweeping_until(3.3s).after(keys + tab)
  expect player.mark_at(3.3s) == mark
  player.expect_result(end, degrees, result)
}

test "with nothing to check, the beam goes on as it was" {
  var player = Player(seed: 7).sweeping_until(3.3s).after("c" + tab)
  expect player.title_at(3.3s) == "Dining room: nothing to check"
  expect player.degrees_at(3.4s) == 150
  expect player.title_at(5.2s) == "Dining room: nothing to check"
  expect player.title_at(5.3s) == "Dining room"

  var swinging = Player(seed: 7)
  swinging.press("3" + tab)
  expect swinging.degrees_at(1s) == 90
}

test "a doubt can be marked a second after it was shown, though the figure may be gone" {
  var player = Player(seed: 7).sweeping_until(4s).after(tab)
  var late = Player(seed: 7).sweeping_until(4.1s).after(tab)
  expect player.mark_at(4s) == Tile { x: 7, y: -2 }
  player.expect_result(5.1s, 75, "lost them")
  expect player.degrees_at(5.2s) == 90
  expect late.title_at(4.1s) == "Dining room: nothing to check"
}

test "when a huddle parts, the mark goes with the topmost" {
  var player = Player(seed: 7).sweeping_until(15.2s).after(tab)
  expect player.mark_at(15.2s) == Tile { x: 6, y: 5 }
  expect player.app.round.truth().guests_at(Tile { x: 6, y: 5 }).size == 2
  expect player.mark_at(15.6s) == Tile { x: 6, y: 4 }
  expect player.app.round.look.sights[Tile { x: 5, y: 5 }] == :silhouette
  player.expect_result(16.4s, 120, "Cora, with the brooch")
}

test "a check doesn't wait for the face of a silhouette that's no doubt" {
  var player = Player(seed: 7, at: :briefing).after(left)
  player.press(enter + " ")
  player.press_at(7.9s, tab)
  mark = Tile { x: 2, y: -7 }
  expect player.mark_at(7.9s) == mark
  expect player.degrees_at(8.4s) == 30 and player.app.round.look.sights[mark] == :nobody
  player.expect_result(8.5s, 15, "Dmitri")
  expect player.app.round.look.sights[Chair.north.tile] == :silhouette
}

test "Tab, Space, an arrow or a chair's number ends a check with no result" {
  (key, path) = each(
    (tab, [315, 330, 345, 0, 15, 30, 45, 60, 75]),
    (" ", [300, 300, 300, 300, 300, 300, 300, 300, 300]),
    (left, [285, 285, 285, 285, 285, 285, 285, 285, 285]),
    (right, [315, 315, 315, 315, 315, 315, 315, 315, 315]),
    ("5", [285, 270, 255, 240, 225, 210, 195, 180, 180]),
  )

  var player = Player(seed: 7).sweeping_until(2.4s).after(tab)
  player.press_at(2.9s, key)
  expect player.title_at(2.9s) == "Dining room"
  for i, degrees in path {
    time = 3s + round.tick_time * i
    expect player.degrees_at(time) == degrees and player.title_at(time) == "Dining room"
  }
}

test "following a guest leaves a check running" {
  var player = Player(seed: 7).sweeping_until(2.4s).after(tab)
  player.press_at(2.9s, "b")
  player.expect_result(3.4s, 300, "Ada, empty-handed")
}

test "a pause or a small terminal freezes a doubt, a check and its result" {
  by_pausing = each(true, false)
  var player = Player(seed: 7).sweeping_until(2.4s)
  player.freeze(by_pausing)
  player.press(tab)
  player.play_until(2.9s)
  player.freeze(by_pausing)
  player.expect_result(3.4s, 300, "Ada, empty-handed")
  player.freeze(by_pausing)
  expect player.title_at(5.3s) == "Dining room: Ada, empty-handed"
  expect player.title_at(5.4s) == "Dining room"
}

test "light that has already fallen on a face counts, and a still beam stays still" {
  var player = Player(seed: 7)
  player.press(tab)
  expect player.title_at(0s) == "Dining room: nothing to check" and player.degrees_at(14s) == 0
  player.press("2")
  player.press_at(14.7s, tab)
  expect player.mark_at(14.7s) == Chair.northeast.tile
  player.expect_result(15s, 45, "Felix")
  expect player.degrees_at(15.1s) == 45 and player.degrees_at(16s) == 45
}

test "a check ends when the power returns, and nothing of it reaches the next case" {
  var player = Player(seed: 7).sweeping_until(53.9s).after(tab)
  var plain = Player(seed: 7).sweeping_until(53.9s)
  expect player.title_at(53.9s) == "Dining room: checking"
  expect player.title_at(54s) == "Dining room" and player.mark_at(54s) is none
  player.wait_for_power()
  plain.wait_for_power()
  expect player.frame().runs() == plain.frame().runs()
  expect player.app.stage is :naming(_) and player.mark_at(54s) is none
  expect player.frame_after(tab).runs() == plain.frame_after("").runs()
  player.press(any_answer + enter + "n" + enter)
  expect player.title_at(0s) == "Dining room"
  player.press(tab)
  expect player.title_at(0s) == "Dining room: nothing to check"
}

test "Tab does nothing outside the dark" {
  var player = Player(seed: 7, at: each(Place.all.filter(place => place != :dark)))
  before = copy player.app
  player.press(tab)
  expect player.app == before
}

test "the briefing and the line of keys teach Tab, and Space stops a check" {
  var player = Player(seed: 7, at: :briefing)
  expect player.screen().contains("Tab swings back")
  expect page_of(player.app).text(0, 20, 32) == "╰{"─".repeat(30)}╯"
  player.press(enter)
  keys = "←→ turn  1-8 aim  Space sweep  Tab check  a-f follow  0 find  p pause  q quit"
  expect player.screen().lines()[23].trim() == keys
  player.press_at(14s, "2")
  player.press_at(14.7s, tab)
  expect player.screen().lines()[23].trim() == keys.replace("sweep", "stop ")
  player.press_at(15s, "")
  expect player.screen().lines()[23].trim() == keys
}
