// These play whole blackouts with many checks. play/tab_key.tests and play/zero_key.tests have the
// keys, and single examples.
import random
import ./app { App, Evening }
import ./games { begun }
import ./look { Sight }
import ./room { Chair }
import ./round { Round, Turn }

type Key = tab | space | left | right | aim(Chair) | find | follow(Guest)

fn press(edit app: App, key: Key) {
  match key {
    :tab => app.toggle_check()
    :space => app.steering.toggle_sweep()
    :left => app.steering.nudge(:counterclockwise)
    :right => app.steering.nudge(:clockwise)
    :aim(chair) => app.steering.aim(app.round.heading(), chair)
    :find => app.find_followed()
    :follow(guest) => app.toggle_following(guest)
  }
}

// The keys for one tick. Most ticks have none, so that checks get to run their course.
fn random_keys(edit rng: random.Rng) -> List<Key> {
  var keys = List<Key>()
  while rng.chance(0.15) {
    keys.push(match rng.below(13) {
      0..=5 => :tab
      6..=7 => :space
      8 => :left
      9 => :right
      10 => :aim(Chair.all[rng.below(8)])
      11 => :find
      else => :follow(Guest.all[rng.below(6)])
    })
  }

  keys
}

// A slow, plain version of the rules. It keeps the round as it was at every tick, and looks back.
type Model {
  past: List<Round>,
  followed: Guest? = none,
  direction: Turn = :clockwise,
  // The way that the beam last really turned, outside a check.
  last_turn: Turn = :clockwise,
  is_sweeping: Bool = false,
  turns_left: Int = 0,
  mark: Tile? = none,
  finding: Finding? = none,
  ticks_shown: Int = 0,
}

fn Model.now(self) -> read Round { @past[@past.size - 1] }

fn shows_doubt(then: Round, tile: Tile) -> Bool {
  guests = Guest.all.filter(guest => then.notebook.could_be_at(guest, tile))
  suspects = then.notebook.suspects
  is_up = Chair.all.all(chair => chair.tile != tile)
  could_be_thief = is_up and suspects.size >= 2 and guests.any(guest => suspects.has(guest))
  then.look.sights[tile] == :crowd
    or (then.look.sights[tile] == :silhouette and (guests.size >= 2 or could_be_thief))
}

// The floor is listed from the top, and then from the left.
fn Model.latest_doubt(self) -> Tile? {
  recent = @past.last_items(11)
  for at, then in reverse recent {
    for tile in room.floor {
      is_last_shown = recent.find_last_where(each => each.look.sights.has(tile)) == at
      is_wanted = @followed is not some(guest) or then.notebook.could_be_at(guest, tile)
      if is_last_shown and is_wanted and shows_doubt(then, tile) { return tile }
    }
  }

  none
}

// How many turns clockwise, from -11 to 12, bring the beam nearest to the tile.
fn Model.turns_to(self, tile: Tile) -> Int {
  List.filled_by(24, i => i - 11).max_by(turns => {
    angle = F64(15 * (@now().heading() + turns)).to_radians()
    F64(tile.x) * angle.sin() - F64(tile.y) * angle.cos()
  }) else panic("there are 24 directions")
}

// The turns to the guest's true place if the notebook knows them, and otherwise to its best guess.
fn Model.turns_to_find(self, guest: Guest) -> Int {
  places = room.floor.filter(tile => @now().notebook.could_be_at(guest, tile))
  choices = places.map(tile => @turns_to(tile))
  true_turns = @turns_to(@now().truth().place(guest))
  if choices.all(turns => turns == true_turns) { return true_turns }

  var best = 0, most_lit = 0
  for distance in 0..=12 {
    for turns in [distance, -distance] {
      cone = beam.cone((@now().heading() + turns).floor_mod(24))
      lit = places.count(tile => cone.has(tile))
      if choices.has(turns) and lit > most_lit { (best, most_lit) = (turns, lit) }
    }
  }

  best
}

fn Model.swing(edit self, turns: Int) {
  if turns != 0 { @direction = turn_for(turns) }
  (@is_sweeping, @turns_left) = (false, turns.abs())
}

fn Model.press(edit self, key: Key) {
  if key is :find and @followed is none { return }
  if key is :follow(guest) {
    @followed = if @followed == guest { none } else { guest }
    return
  }

  was_checking = @mark.take() is not none
  match key {
    :tab => {
      @finding = none
      if was_checking { return }
      @mark = @latest_doubt()
      if @mark is none { @conclude(:nothing_to_check) } else { @turns_left = 0 }
    }
    :space => {
      if @turns_left == 0 { @direction = @last_turn }
      (@is_sweeping, @turns_left) = (not @is_sweeping and not was_checking, 0)
    }
    :left | :right => {
      direction: Turn = if key is :left { :counterclockwise } else { :clockwise }
      @turns_left = if direction == @direction and @turns_left > 0 { 2 } else { 1 }
      (@is_sweeping, @direction) = (false, direction)
    }
    :aim(chair) => @swing(@turns_to(chair.tile))
    :find => if @followed is some(guest) { @swing(@turns_to_find(guest)) }
    :follow(_) => {}
  }
}

fn turn_for(turns: Int) -> Turn { Turn.all[turns.sign() + 1] }

fn Model.conclude(edit self, finding: Finding) {
  (@mark, @finding, @ticks_shown) = (none, finding, 0)
}

fn Model.tick(edit self) {
  var next = copy @now()
  next.advance(
    if @mark is some(mark) {
      turn_for(@turns_to(mark))
    } else if @is_sweeping or @turns_left > 0 {
      @direction
    } else {
      :still
    }
  )

  if @mark is none and next.heading() != @now().heading() {
    is_clockwise = next.heading() == (@now().heading() + 1) % 24
    @last_turn = if is_clockwise { :clockwise } else { :counterclockwise }
  }

  @past.push(next)
  @turns_left = max(@turns_left - 1, 0)
  @ticks_shown += 1
  if @ticks_shown == 20 { @finding = none }
  if @now().is_over() { @mark = none }
  if @mark is some(mark) and @now().look.sights.has(mark) { @look_at(mark) }
}

fn Model.look_at(edit self, mark: Tile) {
  now = copy @now()
  for distance in 0..=2 {
    for tile in room.floor {
      sight = now.look.sights.get(tile) else Sight.nobody
      if sight == :nobody or (tile.x - mark.x).abs() + (tile.y - mark.y).abs() != distance {
        continue
      }

      @mark = tile
      if shows_doubt(now, tile) { return }
      hands: Hands = if sight is :face(_, shown) { shown } else { :hidden }
      return @conclude(:guest(now.truth().guests_at(tile)[0], hands))
    }
  }

  if @turns_to(mark) == 0 { @conclude(:lost) }
}

// Plays both with the same keys, and returns every finding that came up.
fn expect_as_model(seed: Int, evening: Evening) -> Set<Finding> {
  var app = begun(seed, evening), rng = random.new(seed), findings = Set<Finding>()
  var model = Model { past: [app.round] }
  while app.stage is :dark {
    for key in random_keys(edit rng) {
      press(edit app, key)
      model.press(key)
      expect app.steering.mark() == model.mark and app.finding() == model.finding
    }

    app.tick()
    model.tick()
    expect app.round.heading() == model.now().heading() and app.round.look == model.now().look
    expect app.steering.mark() == model.mark and app.finding() == model.finding
    if app.finding() is some(finding) { findings.add(finding) }
  }

  // The replay has the beam as it really moved.
  expect app.film.map(then => then.heading()) == model.past.map(then => then.heading())
  findings
}

test "checks and swings go as the model's do, whatever the keys" (seed: Int, evening: Evening) {
  set_time_limit(120s)
  _ = expect_as_model(seed, evening)
}

test "the model is compared on every kind of finding" {
  set_time_limit(120s)
  var findings = Set<Finding>()

  // Only about one game in thirty loses a figure, as those with the last two seeds do.
  for seed in List.filled_by(12, seed => seed) + [61, 69] {
    findings.add_all(expect_as_model(seed, Evening.all[seed % 3]))
  }

  expect findings.has(:lost) and findings.has(:nothing_to_check)
  for hands in Hands.all {
    expect Guest.all.any(guest => findings.has(:guest(guest, hands)))
  }
}

fn is_apart(app: App, guest: Guest) -> Bool {
  truth = app.round.truth()
  Guest.all.all(other => other == guest or truth.place(other).distance_to(truth.place(guest)) > 2)
}

test "a marked guest who has room stays lit and marked, until the check names them" {
  var app = begun(each(0..8), each(Evening.all)), rng = random.new(1), ticks_watched = 0
  press(edit app, :space)
  while app.round.time_left() > round.tick_time {
    if app.steering.mark() is none and rng.chance(0.2) { press(edit app, :tab) }
    watched = Guest.all.filter(guest => {
      tile = app.round.truth().place(guest)
      app.steering.mark() == tile and app.round.look.sights.has(tile)
    })

    app.tick()
    for guest in watched.filter(guest => is_apart(app, guest)) {
      tile = app.round.truth().place(guest)
      expect app.round.look.sights.has(tile)
      expect app.steering.mark() == tile
        or (app.finding() is some(:guest(named, _)) and named == guest)
      ticks_watched += 1
    }
  }

  expect ticks_watched > 0
}
