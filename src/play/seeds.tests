// A case depends only on the seed, the evening and the number of new cases.
import ../app { App }
import ../games { room_in }
import ../guests { Scene }
import ../party { planned }
import ../players { Move, Player, any_answer, enter, keys_in_the_dark, left, right }
import ../room { Chair }
import ../round { story_of }

// The roll call's letter for each chair in turn, with [ for an empty one.
fn Player.roll_call(edit self) -> Text {
  drawn = room_in(@frame())
  Chair.all.map(chair => "{drawn.cell(chair.tile).char}").join("")
}

// Plays from the briefing to the replay, and returns what that shows at each tick.
fn Player.play_to_replay(edit self) -> List<Scene> {
  @press(enter)
  @wait_for_power()
  @press(any_answer + enter)
  @replay().film.map(each => each.truth())
}

// What a player can do between one briefing and the next.
type Errand = go_left | go_right | idle | give_up(Move) | finish(Move)
type Errands = List<Errand> where it.size <= 8

fn Player.begin_with(edit self, move: Move) {
  @press(enter + keys_in_the_dark[move.key])
  for _ in 0..move.ticks { @app.tick() }
  if @app.stage is :paused { @press("p") }
}

fn Player.run(edit self, errand: Errand) {
  match errand {
    :go_left => @press(left)
    :go_right => @press(right)
    :idle => _ = @frame_after("n")  // At the briefing, n doesn't ask for a new case.
    :give_up(move) => {
      @begin_with(move)
      @press("pn")
    }
    :finish(move) => {
      @begin_with(move)
      @wait_for_power()
      @press(any_answer + enter + "n")
    }
  }
}

// Gives up each case at once, and then takes the shortest way to the evening.
fn story_by_shortcut(seed: Int, new_cases: Int, steps_right: Int) -> List<Scene> {
  var player = Player(seed, at: :briefing)
  player.press((enter + "pn").repeat(new_cases) + ["", right, left][steps_right.floor_mod(3)])
  story_of(player.app.round)
}

test "looking through the evenings doesn't lose Dinner party's case" {
  var player = Player(seed: 7, at: :briefing).after(each("", right + left, right.repeat(3)))
  var direct = Player(seed: 7, at: :briefing)
  expect player.roll_call() == "DFE[C[BA"
  expect player.play_to_replay() == direct.play_to_replay()
}

test "Pandemonium has the same case from either side" {
  var one = Player(seed: 7, at: :briefing).after(right)
  var other = Player(seed: 7, at: :briefing).after(left + left)
  expect one.play_to_replay() == other.play_to_replay()
}

test "a new case is the same, however and wherever the one before was played" {
  var one = Player(seed: 7, at: :briefing)
  var other = Player(seed: 7, at: :briefing).after(left)
  var first = Player(seed: 7, at: :briefing).after(right)
  one.press(enter + "pn" + right)
  _ = other.play_to_replay()
  other.press("n" + left)
  expect one.screen().contains("▶ Pandemonium") and other.screen().contains("▶ Pandemonium")
  second = one.play_to_replay()
  expect second == other.play_to_replay() and second != first.play_to_replay()
}

test "every route to an evening and a number of new cases has one case" (
  seed: Int,
  route: Errands,
) {
  set_time_limit(120s)
  var player = Player(seed, at: :briefing), new_cases = 0, steps_right = 0
  for errand in route {
    player.run(errand)
    if errand is :go_left { steps_right -= 1 }
    if errand is :go_right { steps_right += 1 }
    if errand is :give_up(_) | :finish(_) { new_cases += 1 }
    expect story_of(player.app.round) == story_by_shortcut(seed, new_cases, steps_right)
  }
}

test "no case comes up again for another seed, evening or number of new cases" {
  var stories = List<List<Scene>>()
  for seed in -1..=1 {
    for new_cases in 0..4 {
      for steps_right in 0..3 {
        stories.push_unique(story_by_shortcut(seed, new_cases, steps_right))
      }
    }
  }

  expect stories.size == 3 * 4 * 3
}

test "the first Dinner party is planned from the seed itself" (seed: Int) {
  expect story_of(App(seed).round) == story_of(round.Round(planned(seed, 3)))
}
