// These play the game by its keys.
import ./games { caption_of, page_in, page_of, room_in, room_of }
import ./guests { Scene }
import ./party { planned }
import ./players {
  Move, Place, Player, any_answer, backspace, dark_key_count, down, enter, keys_in_the_dark, left,
  right, tab, up,
}
import ./room { Tile }
import ./round { story_of }

// The keys that name the guest in each chair, and then the thief.
fn right_answer(truth: Scene) -> Text {
  seated = Chair.all.flat_map(chair => truth.guests_at(chair.tile))
  (seated + [truth.thief]).map(guest => "{guest.initial}").join("")
}

test "the arrows, the digits and Space turn the beam" {
  var player = Player(seed: 1)
  for (keys, heading) in [(right, 1), (left, 0), (left, 23), ("3", 6), (" ", 16)] {
    player.press(keys)
    player.wait(1s)
    expect player.app.round.heading() == heading
  }
}

test "a silhouette becomes a face when the beam rests on it" {
  var player = Player(seed: 1)
  player.press("2")
  player.wait(500ms)
  expect player.screen().contains("▟▙") and not player.screen().contains("It's")
  player.wait(600ms)
  [guest] = player.app.round.truth().guests_at(Chair.northeast.tile) else panic("chair 2 is empty")
  expect player.screen().contains("It's {guest.title}.")
}

test "the clock runs, but not while the terminal is too small" {
  var player = Player(seed: 1)
  player.wait(2s)
  expect player.screen().contains("Power in 52s")
  player.session.resize((79, 24))
  expect player.screen().contains("at least 80 by 24")
  player.wait(5s)
  player.session.resize((120, 40))
  expect player.screen().contains("Power in 52s")
}

test "a screen of any size can be drawn, and q quits it" (columns: u8, rows: u8) {
  var player = Player(seed: 1)
  player.session.resize((Int(columns), Int(rows)))
  _ = player.screen()
  player.press("q")
  expect player.session.has_quit()
}

test "clouds spread over the floor, and a letter picks one out" {
  var player = Player(seed: 1)
  player.wait(1200ms)
  expect player.screen().contains("a a a") and player.screen().contains("b b b")
  player.press("a")
  expect player.screen().contains("a a a") and not player.screen().contains("b b b")
  player.press("a")
  expect player.screen().contains("b b b")
}

test "when the power returns, letters name the guests in turn" {
  var player = Player(seed: 1, at: :naming)
  expect player.screen().contains("The power is back!") and player.screen().count("______") == 7
  player.press("fEdcba")
  expect player.screen().contains("Who has the brooch?") and player.screen().count("______") == 1
  player.press("a")
  expect player.screen().contains("Press Enter")
  player.press(up + backspace)
  expect player.screen().contains("Who is in chair") and player.screen().count("______") == 1
}

test "the right answer is flawless, and Enter waits for the whole of it" {
  var player = Player(seed: each(0..5), at: :naming)
  keys = right_answer(player.app.round.truth())
  player.press(keys[..6] + enter)
  expect player.app.stage is :naming(_)
  player.press(keys[6..] + enter)
  expect player.screen().contains("A flawless case!") and player.screen().count("✓") == 7
  expect player.screen().contains("{player.app.round.truth().thief.title} sighs")
}

test "two swapped guests and the wrong thief are marked wrong" {
  var player = Player(seed: 1, at: :naming)
  truth = player.app.round.truth()
  keys = right_answer(truth)
  innocent = if truth.thief == :ada { "b" } else { "a" }
  player.press("{keys[1..2]}{keys[..1]}{keys[2..6]}{innocent}" + enter)
  expect player.screen().contains("4 of 6 seats") and player.screen().count("✗") == 3
  expect player.screen().contains("{truth.thief.title} slips away")
}

test "the replay draws each guest where they really were, and stops at the end" {
  var player = Player(seed: 2), lived = List<Scene>()
  player.press(" ")
  while player.app.stage is :dark {
    lived.push(player.app.round.truth())
    player.app.tick()
  }

  lived.push(player.app.round.truth())
  player.wait_for_power()
  player.press(any_answer + enter)
  for tick in 0..=round.last_tick by 2 {
    expect player.replay().round().truth() == lived[tick]
    drawn = room_in(player.frame())
    for guest in Guest.all {
      tile = lived[tick].place(guest)
      shown = drawn.picture(tile)
      expect lived[tick].guests_at(tile).any(there => shown.starts_with(there.title[..1]))
    }

    player.wait(round.tick_time)
  }

  expect not player.replay().is_playing and player.replay().round().is_over()
}

test "the replay can be paused, stepped and started again" {
  var player = Player(seed: 1, at: :replay)
  player.wait(1s)
  player.press(" ")
  player.wait(1s)
  expect player.replay().round().tick == 20
  player.press(right)
  expect player.replay().round().tick == 26
  player.press(left.repeat(9))
  expect player.replay().round().tick == 0
  player.press(right.repeat(99) + " ")
  expect player.replay().round().tick == 0 and player.replay().is_playing
}

test "the briefing shows the roll call and all the rules, and the clock waits for Enter" {
  var player = Player(seed: 1, at: :briefing)
  player.wait(2s)
  expect player.app.round.tick == 0 and player.screen().contains("who sits where.")
  drawn = room_in(player.frame())
  for guest in Guest.all {
    expect drawn.picture(player.app.round.truth().place(guest)) == guest.title[..2]
  }
}

test "the evening that's chosen is kept for the next case, which is a new one" {
  var player = Player(seed: 1, at: :briefing)
  player.press(right)
  expect player.screen().contains("▶ Pandemonium")
  player.press(right + enter)
  first = player.app.round.truth()
  player.wait_for_power()
  player.press(any_answer + enter + "n")
  expect player.screen().contains("▶ Quiet supper")
  expect player.app.round.tick == 0 and player.app.round.truth() != first
}

test "p stops the clock until it's pressed again" {
  var player = Player(seed: 1)
  player.press("p")
  player.wait(2s)
  expect player.app.round.tick == 0 and player.screen().contains("Paused")
  player.press("p")
  player.wait(2s)
  expect player.app.round.tick == 20
}

test "n gives up a case only while it's paused, and nothing of it is left in the next" {
  var player = Player(seed: 1)
  first = player.app.round.truth()
  player.wait(1s)
  player.press("n")
  expect player.app.stage is :dark and player.app.round.tick == 10
  player.press("apn")
  expect player.app.stage is :briefing and player.app.round.truth() != first
  player.press(enter)
  expect player.app.film.map(each => each.tick) == [0] and player.app.followed is none
}

test "no keys break the game, at any stage" (seed: u8, choices: List<u8>) {
  var player = Player(seed, at: :briefing)
  for choice in choices.first_items(40) {
    events = player.session.active_events()
    if choice % 8 == 7 {
      player.wait_for_power()
      player.press(any_answer)
    } else {
      player.session.send_event(events[choice / 8 % events.size])
      player.wait(round.tick_time)
    }

    expect player.screen().contains("q quit")
  }
}

test "pressing a chair's number twice doesn't reverse the next sweep" {
  var player = Player(seed: 1)
  for keys in ["8", "8"] {
    player.press(keys)
    player.wait(1s)
  }

  player.press(" ")
  player.wait(200ms)
  expect player.app.round.heading() == 19
}

test "Backspace erases on a terminal that sends it as Ctrl-H" {
  var player = Player(seed: 1, at: :naming)
  player.press(any_answer + "\x08")
  expect player.screen().count("______") == 1
}

test "a key that terminals send in two ways does the same in both" {
  (is_naming, usual, other) = each(
    (false, left, "\x1bOD"),
    (false, right, "\x1bOC"),
    (true, up, "\x1bOA"),
    (true, down, "\x1bOB"),
    (true, enter, "\x1bOM"),
    (true, backspace, "\x08"),
  )

  screens = ["", usual, other].map(keys => {
    var player = Player(seed: 1)
    if is_naming {
      player.wait_for_power()
      player.press(any_answer)
    }

    player.frame_after(keys).text()
  })

  expect screens[1] != screens[0] and screens[2] == screens[1]
}

test "with Caps Lock on, P pauses and goes on, and N gives a new case where n does" {
  var player = Player(seed: 7)
  first = player.app.round.truth()
  player.press("P")
  player.wait(2s)
  expect player.app.round.tick == 0 and player.screen().contains("Paused")
  player.press("PN")
  player.wait(2s)
  expect player.app.stage is :dark and player.app.round.tick == 20
  player.press("PN")
  second = player.app.round.truth()
  expect player.app.stage is :briefing and second != first
  player.press(enter)
  player.wait_for_power()
  player.press(any_answer.upper_ascii() + enter + "N")
  expect player.app.stage is :briefing and player.app.round.truth() != second
}

test "each capital does just what its small letter does, all through the game" {
  player = Player(seed: 7, at: each(Place.all))
  differing = "abcdefghijklmnopqrstuvwxyz".char_list().filter(letter => {
    var small = copy player, capital = copy player
    small.frame_after("{letter}").runs() != capital.frame_after("{letter.upper_ascii()}").runs()
      or small.session.has_quit() != capital.session.has_quit()
  })

  expect differing == []
}

// Presses Backspace once for each of the forms.
fn Player.expect_backspaces(edit self, forms: [Str]) {
  for form in forms {
    @press(backspace)
    expect @form() == form
  }
}

test "Backspace takes back the names that were just typed, and then does nothing" {
  var player = Player(seed: 7, at: :naming).after("abc")
  player.expect_backspaces(["AB▶_____", "A▶______", "▶_______", "▶_______"])
}

test "Backspace goes by when a line was named, and not by where it is" {
  var player = Player(seed: 7, at: :naming).after("6d1a")
  expect player.form() == "A▶___D__"
  player.expect_backspaces(["▶____D__", "____▶___"])
}

test "Backspace doesn't bring back a name that was moved" {
  var player = Player(seed: 7, at: :naming).after("aba")
  expect player.form() == "_BA▶____"
  player.expect_backspaces(["_B▶_____", "_▶______"])
}

test "Backspace on a line that has a name erases just that one" {
  var player = Player(seed: 7, at: :naming).after("abc1")
  player.expect_backspaces(["▶_BC____", "_B▶_____"])
}

// The roll call's letter for each chair in turn, with [ for an empty one.
fn Player.roll_call(edit self) -> Text {
  drawn = room_in(@frame())
  Chair.all.map(chair => "{drawn.cell(chair.tile).char}").join("")
}

// Plays from the briefing to the replay, and returns what that shows at each tick.
fn Player.play_to_replay(edit self) -> List<Scene> {
  @press(enter)
  @wait_for_power()
  @press(any_answer + enter)
  @replay().film.map(each => each.truth())
}

test "looking through the evenings doesn't lose Dinner party's case" {
  var player = Player(seed: 7, at: :briefing).after(each("", right + left, right.repeat(3)))
  var direct = Player(seed: 7, at: :briefing)
  expect player.roll_call() == "DFE[C[BA"
  expect player.play_to_replay() == direct.play_to_replay()
}

test "Pandemonium has the same case from either side" {
  var one = Player(seed: 7, at: :briefing).after(right)
  var other = Player(seed: 7, at: :briefing).after(left + left)
  expect one.play_to_replay() == other.play_to_replay()
}

test "a new case is the same, however and wherever the one before was played" {
  var one = Player(seed: 7, at: :briefing)
  var other = Player(seed: 7, at: :briefing).after(left)
  var first = Player(seed: 7, at: :briefing).after(right)
  one.press(enter + "pn" + right)
  _ = other.play_to_replay()
  other.press("n" + left)
  expect one.screen().contains("▶ Pandemonium") and other.screen().contains("▶ Pandemonium")
  second = one.play_to_replay()
  expect second == other.play_to_replay() and second != first.play_to_replay()
}

// What a player can do between one briefing and the next.
type Errand = go_left | go_right | idle | give_up(Move) | finish(Move)
type Errands = List<Errand> where it.size <= 8

fn Player.begin_with(edit self, move: Move) {
  @press(enter + keys_in_the_dark[move.key])
  for _ in 0..move.ticks { @app.tick() }
  if @app.stage is :paused { @press("p") }
}

fn Player.run(edit self, errand: Errand) {
  match errand {
    :go_left => @press(left)
    :go_right => @press(right)
    :idle => _ = @frame_after("n")  // At the briefing, n doesn't ask for a new case.
    :give_up(move) => {
      @begin_with(move)
      @press("pn")
    }
    :finish(move) => {
      @begin_with(move)
      @wait_for_power()
      @press(any_answer + enter + "n")
    }
  }
}

// Gives up each case at once, and then takes the shortest way to the evening.
fn story_by_shortcut(seed: Int, new_cases: Int, steps_right: Int) -> List<Scene> {
  var player = Player(seed, at: :briefing)
  player.press((enter + "pn").repeat(new_cases) + ["", right, left][steps_right.floor_mod(3)])
  story_of(player.app.round)
}

test "every route to an evening and a number of new cases has one case" (
  seed: Int,
  route: Errands,
) {
  set_time_limit(120s)
  var player = Player(seed, at: :briefing), new_cases = 0, steps_right = 0
  for errand in route {
    player.run(errand)
    if errand is :go_left { steps_right -= 1 }
    if errand is :go_right { steps_right += 1 }
    if errand is :give_up(_) | :finish(_) { new_cases += 1 }
    expect story_of(player.app.round) == story_by_shortcut(seed, new_cases, steps_right)
  }
}

test "no case comes up again for another seed, evening or number of new cases" {
  var stories = List<List<Scene>>()
  for seed in -1..=1 {
    for new_cases in 0..4 {
      for steps_right in 0..3 {
        stories.push_unique(story_by_shortcut(seed, new_cases, steps_right))
      }
    }
  }

  expect stories.size == 3 * 4 * 3
}

test "the first Dinner party is planned from the seed itself" (seed: Int) {
  expect story_of(App(seed).round) == story_of(round.Round(planned(seed, 3)))
}

test "Tab swings back to a doubt, stays until it's settled, and sweeps on" {
  var player = Player(seed: 7).sweeping_until(2.4s).after(tab)
  expect player.degrees_at(2.4s) == 0 and player.screen().contains("Nobody in the beam.")
  expect player.mark_at(2.4s) == Tile { x: -7, y: -4 }
  expect player.degrees_at(2.8s) == 300
  expect player.mark_at(2.9s) == Tile { x: -7, y: -4 }
  expect player.mark_at(3s) == Tile { x: -7, y: -3 }
  player.expect_result(3.4s, 300, "Ada, empty-handed")
  expect not player.app.round.notebook.suspects.has(:ada)
  expect player.degrees_at(3.5s) == 315 and player.degrees_at(3.6s) == 330
  expect player.title_at(5.3s) == "Dining room: Ada, empty-handed"
  expect player.title_at(5.4s) == "Dining room"
}

test "Tab marks the latest doubt, or the latest that could be the guest who's followed" {
  (keys, mark, end, degrees, result) = each(
    ("", Tile { x: 7, y: -2 }, 4.4s, 60, "Edith, empty-handed"),
    ("d", Tile { x: 3, y: -7 }, 4.6s, 45, "Dmitri, empty-handed"),
  )

  var player = Player(seed: 7).sweeping_until(3.3s).after(keys + tab)
  expect player.mark_at(3.3s) == mark
  player.expect_result(end, degrees, result)
}

test "with nothing to check, the beam goes on as it was" {
  var player = Player(seed: 7).sweeping_until(3.3s).after("c" + tab)
  expect player.title_at(3.3s) == "Dining room: nothing to check"
  expect player.degrees_at(3.4s) == 150
  expect player.title_at(5.2s) == "Dining room: nothing to check"
  expect player.title_at(5.3s) == "Dining room"

  var swinging = Player(seed: 7)
  swinging.press("3" + tab)
  expect swinging.degrees_at(1s) == 90
}

test "a doubt can be marked a second after it was shown, though the figure may be gone" {
  var player = Player(seed: 7).sweeping_until(4s).after(tab)
  var late = Player(seed: 7).sweeping_until(4.1s).after(tab)
  expect player.mark_at(4s) == Tile { x: 7, y: -2 }
  player.expect_result(5.1s, 75, "lost them")
  expect player.degrees_at(5.2s) == 90
  expect late.title_at(4.1s) == "Dining room: nothing to check"
}

test "when a huddle parts, the mark goes with the topmost" {
  var player = Player(seed: 7).sweeping_until(15.2s).after(tab)
  expect player.mark_at(15.2s) == Tile { x: 6, y: 5 }
  expect player.app.round.truth().guests_at(Tile { x: 6, y: 5 }).size == 2
  expect player.mark_at(15.6s) == Tile { x: 6, y: 4 }
  expect player.app.round.look.sights[Tile { x: 5, y: 5 }] == :silhouette
  player.expect_result(16.4s, 120, "Cora, with the brooch")
}

test "a check doesn't wait for the face of a silhouette that's no doubt" {
  var player = Player(seed: 7, at: :briefing).after(left)
  player.press(enter + " ")
  player.press_at(7.9s, tab)
  mark = Tile { x: 2, y: -7 }
  expect player.mark_at(7.9s) == mark
  expect player.degrees_at(8.4s) == 30 and player.app.round.look.sights[mark] == :nobody
  player.expect_result(8.5s, 15, "Dmitri")
  expect player.app.round.look.sights[Chair.north.tile] == :silhouette
}

test "Tab, Space, an arrow or a chair's number ends a check with no result" {
  (key, path) = each(
    (tab, [315, 330, 345, 0, 15, 30, 45, 60, 75]),
    (" ", [300, 300, 300, 300, 300, 300, 300, 300, 300]),
    (left, [285, 285, 285, 285, 285, 285, 285, 285, 285]),
    (right, [315, 315, 315, 315, 315, 315, 315, 315, 315]),
    ("5", [285, 270, 255, 240, 225, 210, 195, 180, 180]),
  )

  var player = Player(seed: 7).sweeping_until(2.4s).after(tab)
  player.press_at(2.9s, key)
  expect player.title_at(2.9s) == "Dining room"
  for i, degrees in path {
    time = 3s + round.tick_time * i
    expect player.degrees_at(time) == degrees and player.title_at(time) == "Dining room"
  }
}

test "following a guest leaves a check running" {
  var player = Player(seed: 7).sweeping_until(2.4s).after(tab)
  player.press_at(2.9s, "b")
  player.expect_result(3.4s, 300, "Ada, empty-handed")
}

// Stops the game's clock for five real seconds, and presses Tab meanwhile.
fn Player.freeze(edit self, by_pausing: Bool) {
  if by_pausing { @press("p") } else { @session.resize((79, 24)) }
  _ = @screen()
  @press(tab)
  @wait(5s)
  if by_pausing { @press("p") } else { @session.resize((80, 24)) }
  _ = @screen()
}

test "a pause or a small terminal freezes a doubt, a check and its result" {
  by_pausing = each(true, false)
  var player = Player(seed: 7).sweeping_until(2.4s)
  player.freeze(by_pausing)
  player.press(tab)
  player.play_until(2.9s)
  player.freeze(by_pausing)
  player.expect_result(3.4s, 300, "Ada, empty-handed")
  player.freeze(by_pausing)
  expect player.title_at(5.3s) == "Dining room: Ada, empty-handed"
  expect player.title_at(5.4s) == "Dining room"
}

test "light that has already fallen on a face counts, and a still beam stays still" {
  var player = Player(seed: 7)
  player.press(tab)
  expect player.title_at(0s) == "Dining room: nothing to check" and player.degrees_at(14s) == 0
  player.press("2")
  player.press_at(14.7s, tab)
  expect player.mark_at(14.7s) == Chair.northeast.tile
  player.expect_result(15s, 45, "Felix")
  expect player.degrees_at(15.1s) == 45 and player.degrees_at(16s) == 45
}

test "a check ends when the power returns, and nothing of it reaches the next case" {
  var player = Player(seed: 7).sweeping_until(53.9s).after(tab)
  var plain = Player(seed: 7).sweeping_until(53.9s)
  expect player.title_at(53.9s) == "Dining room: checking"
  expect player.title_at(54s) == "Dining room" and player.mark_at(54s) is none
  player.wait_for_power()
  plain.wait_for_power()
  expect player.frame().runs() == plain.frame().runs()
  expect player.app.stage is :naming(_) and player.mark_at(54s) is none
  expect player.frame_after(tab).runs() == plain.frame_after("").runs()
  player.press(any_answer + enter + "n" + enter)
  expect player.title_at(0s) == "Dining room"
  player.press(tab)
  expect player.title_at(0s) == "Dining room: nothing to check"
}

test "Tab does nothing outside the dark" {
  var player = Player(seed: 7, at: each(Place.all.filter(place => place != :dark)))
  before = copy player.app
  player.press(tab)
  expect player.app == before
}

test "the briefing and the line of keys teach Tab, and Space stops a check" {
  var player = Player(seed: 7, at: :briefing)
  expect player.screen().contains("Tab swings back")
  expect page_of(player.app).text(0, 20, 32) == "╰{"─".repeat(30)}╯"
  player.press(enter)
  keys = "←→ turn  1-8 aim  Space sweep  Tab check  a-f follow  0 find  p pause  q quit"
  expect player.screen().lines()[23].trim() == keys
  player.press_at(14s, "2")
  player.press_at(14.7s, tab)
  expect player.screen().lines()[23].trim() == keys.replace("sweep", "stop ")
  player.press_at(15s, "")
  expect player.screen().lines()[23].trim() == keys
}

fn Player.expect_stop(edit self, time: Duration, degrees: Int) {
  expect @degrees_at(time - round.tick_time) != degrees
  expect @degrees_at(time) == degrees and @degrees_at(time + 1s) == degrees
}

test "0 swings to the guest who's followed, marks nothing, and doesn't hurry their face" {
  var player = Player(seed: 7).after("e0")
  for tick in 0..=20 {
    time = round.tick_time * tick
    expect player.degrees_at(time) == min(15 * tick, 90)
    expect player.title_at(time) == "Dining room" and player.mark_at(time) is none
    expect player.screen().contains("It's Edith") == (time >= 1.2s)
    expect player.app.followed == Guest.edith
  }
}

test "after 0, a sweep goes the way that it turned the beam" {
  var player = Player(seed: 7).after("b0")
  expect player.degrees_at(0.1s) == 345 and player.degrees_at(0.6s) == 270
  player.press_at(0.8s, " ")
  expect player.degrees_at(0.9s) == 255 and player.degrees_at(1.9s) == 105
}

test "0 goes clockwise to a guest who's opposite, and stays still for one who's ahead" {
  var opposite = Player(seed: 7).after("c0"), ahead = Player(seed: 7).after("d0")
  expect opposite.degrees_at(0.1s) == 15
  opposite.expect_stop(1.2s, 180)
  expect ahead.degrees_at(0.1s) == 0 and ahead.degrees_at(1s) == 0
}

test "0 ends a sweep, unless nobody is followed" {
  var player = Player(seed: 7).sweeping_until(0.4s).after("a0")
  var plain = Player(seed: 7).sweeping_until(0.4s).after("0")
  expect player.degrees_at(0.4s) == 60 and player.degrees_at(0.5s) == 45
  player.expect_stop(1.1s, 315)
  expect plain.degrees_at(0.5s) == 75
}

test "0 aims at where the guest is as it's pressed, and doesn't chase them" {
  var player = Player(seed: 7).sweeping_until(2.4s).after(tab)
  player.press_at(3.5s, "a0")
  expect player.app.round.truth().place(:ada) == Tile { x: -7, y: -3 }
  expect player.degrees_at(3.5s) == 315 and player.degrees_at(3.6s) == 300
  expect player.degrees_at(4.2s) == 300
  expect not player.app.round.look.sights.has(player.app.round.truth().place(:ada))
}

test "0 ends a check with no result, unless nobody is followed" {
  var player = Player(seed: 7).sweeping_until(2.4s).after(tab)
  var plain = Player(seed: 7).sweeping_until(2.4s).after(tab)
  player.press_at(3.2s, "a0")
  for time in [3.2s, 3.3s, 3.4s, 3.5s] {
    expect player.mark_at(time) is none and player.title_at(time) == "Dining room"
    expect player.degrees_at(time) == 300
    expect player.app.round.look.sights.values().has(:face(:ada, :empty)) == (time >= 3.4s)
  }

  plain.press_at(3.2s, "0")
  plain.expect_result(3.4s, 300, "Ada, empty-handed")
}

test "another 0 or a key that steers replaces the swing, and a change of guest doesn't" {
  (keys, end, degrees) = each(
    ("b", 0.6s, 90),
    ("e", 0.6s, 90),
    ("e0", 0.6s, 90),
    ("b0", 1s, 270),
    ("1", 0.4s, 0),
    (left, 0.3s, 15),
  )

  var player = Player(seed: 7).after("e0")
  expect player.degrees_at(0.2s) == 30
  player.press(keys)
  player.expect_stop(end, degrees)
}

test "0 in a pause leaves the beam where it was" {
  var player = Player(seed: 7).after("ep0p")
  expect player.degrees_at(0.1s) == 0 and player.degrees_at(1s) == 0
}

test "0 does nothing outside the dark" {
  var player = Player(seed: 7, at: each(Place.all.filter(place => place != :dark)))
  player.app.followed = :edith
  before = copy player.app
  player.press("0")
  expect player.app == before
}

test "the line of keys teaches 0 in the dark alone, and fits in 80 columns" {
  place = each(Place.briefing, :dark, :paused, :last_look, :naming, :replay)
  var player = Player(seed: 7, at: place)
  keys = player.screen().lines()[23].trim()
  expect keys.ends_with("Tab check  a-f follow  0 find  p pause  q quit") == (place is :dark)
  expect keys.contains("0 find") == (place is :dark)
  expect keys.contains("a-f follow a guest") == (place is :paused | :replay)
}

// What the naming screen's "Could be" column has for a chair.
fn Player.could_be(edit self, chair: Chair) -> Text {
  lines = page_in(@frame()).answer_lines()
  lines.first_where(line => line.label == "Chair {chair.number}")?.middle
    else panic("it isn't asked about")
}

test "a face that's made out as the power returns is shown for a second" {
  var player = Player(seed: 7).sweeping_until(52s).after("8")
  player.play_until(53.9s)
  expect caption_of(player.app).contains("ABCDEF?")
  for _ in 0..10 {
    player.wait(round.tick_time)
    expect room_of(player.app).picture(Chair.northwest.tile) == "Co"
    expect caption_of(player.app) == "It's Cora."
    expect player.screen().lines()[0].contains("The power is coming back…")
  }

  player.wait(round.tick_time)
  expect player.could_be(:northwest) == "··C···" and player.could_be(:north) == "AB·DEF"
}

test "no face gains light in the last look" {
  var player = Player(seed: 7).sweeping_until(52.7s).after("8")
  player.play_until(54s)
  for _ in 0..10 {
    expect room_of(player.app).picture(Chair.northwest.tile) == "▟▙"
    expect caption_of(player.app) == "ABCDEF? ━━━━━━──"
    player.wait(round.tick_time)
  }

  expect player.could_be(:northwest) == "ABCDEF"
}

test "the last look is drawn as the dark is, with no clock, no result and no key but q" {
  var player = Player(seed: 7)
  player.press_at(53s, each("", "c") + tab)
  expect player.title_at(53.9s) == "Dining room: nothing to check"
  expect player.title_at(54s) == "Dining room"
  lines = player.screen().lines().map(line => copy line.trim())
  expect lines[0] == "SIX SUSPECTS, ONE FLASHLIGHT   The power is coming back…"
  expect lines[23] == "q quit"

  var dark = copy player
  dark.app.stage = :dark
  expect player.frame().runs()[2..23] == dark.frame().runs()[2..23]
}

test "q quits in the last look" {
  var player = Player(seed: 7, at: :last_look)
  player.wait(500ms)
  player.press("q")
  expect player.session.has_quit()
}

test "the last look waits while the terminal is too small" {
  var player = Player(seed: 7, at: :last_look)
  player.wait(500ms)
  last_look = player.frame().runs()
  player.session.resize((79, 24))
  expect player.screen().contains("at least 80 by 24")
  player.wait(3s)
  player.session.resize((80, 24))
  for _ in 0..5 {
    expect player.frame().runs() == last_look
    player.wait(round.tick_time)
  }

  expect player.screen().contains("The power is back!")
}

test "the replay still ends at 54.0, after 90 steps" {
  var player = Player(seed: 7, at: :replay)
  player.press(right.repeat(89))
  expect player.replay().round().tick == 534
  player.press(right)
  expect player.replay().round().tick == 540 and player.replay().film.size == 541
}

test "keys that were meant for the dark write no names" {
  var player = Player(seed: 7).sweeping_until(53.9s)
  last_look = player.frame_after("").runs()
  for tenth in 1..=9 {
    player.wait(round.tick_time)
    if tenth == 1 { player.press("a03b0") }
    if tenth == 9 { player.press("pn" + tab + " " + down + enter) }
    expect player.frame().runs() == last_look and player.degrees_at(54s) == 180
  }

  player.wait(round.tick_time)
  expect player.form() == "▶_______" and caption_of(player.app).starts_with("Who is in chair 1?")
  player.press("a")
  expect player.form() == "A▶______"
}

test "keys that are still waiting when the naming screen is due write no names" {
  var player = Player(seed: 7).sweeping_until(53.9s)
  while not player.screen().contains("Who sits where?") {
    player.session.send_keys("a3")
    player.session.advance(round.tick_time)
  }

  expect player.form() == "▶_______"
}

const naming_keys_too: [Str; 8] = [up, down, backspace, enter, "b", "F", "n", any_answer + enter]

// A key of the dark or of the naming screen, the tenth of a second after 54.0 in which it's
// pressed, and whether the game is too busy to handle it before the next.
data LateKey { key: LateKeyNumber, tenth: Tenth, is_left_waiting: Bool }
type LateKeyNumber = Int where 0 <= it < dark_key_count + 8
type Tenth = Int where 0 <= it <= 9

test "no keys in the second before the naming screen change anything, then or later" (
  seed: u8,
  keys: List<LateKey>,
) {
  set_time_limit(120s)
  var player = Player(seed).sweeping_until(53.9s)
  player.wait(round.tick_time)
  var idle = copy player
  for tenth in 0..=11 {
    for late in keys.filter(each_key => each_key.tenth == tenth) {
      player.session.send_keys((keys_in_the_dark[..] + naming_keys_too[..])[late.key])
      if not late.is_left_waiting { expect player.frame().runs() == idle.frame().runs() }
    }

    expect player.frame_after("").runs() == idle.frame_after("").runs()
  }

  expect player.app == idle.app and player.form() == "▶_______"
}

test "question marks go past an empty chair, and may touch another figure" {
  drawn = room_of(Player(seed: 7).sweeping_until(48.6s).app)
  expect drawn.picture(Tile { x: 7, y: 1 }) == "▟▙" and drawn.picture(Chair.east.tile) == "[]"
  expect drawn.picture(Tile { x: 7, y: 2 }) == "??"

  var player = Player(seed: 3).sweeping_until(10.4s)
  crowded = room_of(player.app)
  expect room.all_tiles.filter(tile => crowded.picture(tile) == "??")
    == [Tile { x: 5, y: 4 }, Tile { x: 6, y: 5 }]
}

test "a gauge isn't full before the face shows" {
  var player = Player(seed: 7)
  for (time, caption) in [
    (0.1s, "Dmitri ━───────"),
    (0.4s, "Dmitri ━━━━────"),
    (0.7s, "Dmitri ━━━━━━━─"),
    (0.8s, "It's Dmitri."),
  ] {
    player.play_until(time)
    expect caption_of(player.app) == caption
  }
}

test "a turn or a swing that never moved the beam doesn't reverse the next sweep" {
  var player = Player(seed: 7).after(each("81", left + "1", "b0d0"))
  player.press_at(1s, " ")
  expect player.degrees_at(1.1s) == 15

  var turned = Player(seed: 7).after("8")
  turned.press_at(0.5s, "18")
  turned.press_at(1s, " ")
  expect turned.degrees_at(1.1s) == 300
}

test "Space during an unfinished turn or swing sweeps that way, though the beam hasn't moved" {
  (key, time, degrees) = each((left, 0.2s, 330), ("8", 0.4s, 300))
  var player = Player(seed: 7).after(key + " ")
  expect player.degrees_at(0.1s) == 345 and player.degrees_at(time) == degrees
}
