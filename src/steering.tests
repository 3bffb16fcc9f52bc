// How far the beam turns clockwise in the next hundred ticks.
fn distance_turned(take steering: Steering, from: Heading = 0) -> Int {
  var total = 0
  for _ in 0..100 {
    total += steering.next_turn(beam.turned(from, total)).headings
  }

  total
}

test "a tap turns one heading, and a held key doesn't run on" {
  var steering = Steering()
  expect distance_turned(steering) == 0
  steering.nudge(:counterclockwise)
  expect distance_turned(steering) == -1
  for _ in 0..20 { steering.nudge(:counterclockwise) }
  expect distance_turned(steering) == -2
  steering.nudge(:clockwise)
  expect distance_turned(steering) == 1
}

test "aiming reaches the chair by the shorter way" {
  (from, chair) = (each(0..heading_count), each(Chair.all))
  var steering = Steering()
  steering.aim(from, chair)
  distance = distance_turned(steering)
  expect beam.turned(from, distance) == beam.heading_to(chair) and distance.abs() <= 12
}

test "a sweep goes on until it's toggled or nudged" {
  var steering = Steering()
  steering.nudge(:counterclockwise)
  steering.toggle_sweep()
  expect distance_turned(steering) == -100
  steering.toggle_sweep()
  expect distance_turned(steering) == 0
  steering.toggle_sweep()
  steering.nudge(:clockwise)
  expect distance_turned(steering) == 1
}

test "a sweep goes the way that the beam last turned, wherever it's been aimed" (chairs: [Chair]) {
  var steering = Steering(), heading: Heading = 0, last_turn = Turn.clockwise
  for chair in chairs {
    steering.aim(heading, chair)
    for _ in 0..heading_count {
      turn = steering.next_turn(heading)
      heading = beam.turned(heading, turn.headings)
      if turn != :still { last_turn = turn }
    }

    var sweeping = copy steering
    sweeping.toggle_sweep()
    expect sweeping.next_turn(heading) == last_turn
  }
}

test "a check reaches the mark by the shorter way, and rests there" {
  from = each(0..heading_count)
  for tile in room.floor {
    var steering = Steering()
    steering.check(tile)
    distance = distance_turned(steering, from)
    expect beam.turned(from, distance) == beam.nearest_heading(tile) and distance.abs() <= 12
  }
}

// A check that turns one way, and then the other as its mark moves.
fn checking(take steering: Steering) -> Steering {
  for chair in [Chair.east, Chair.west] {
    steering.check(chair.tile)
    _ = steering.next_turn(0)
  }

  steering
}

test "after a check, a sweep goes on the way it was going" {
  direction = each(Turn.clockwise, :counterclockwise)
  var steering = Steering()
  steering.nudge(direction)
  steering.toggle_sweep()
  steering = checking(steering)
  steering.end_check()
  expect distance_turned(steering) == 100 * direction.headings and steering.mark() is none
}

test "a check drops an unfinished swing, and leaves the next sweep's direction alone" {
  var steering = Steering()
  steering.aim(0, :southeast)
  steering = checking(steering)
  steering.end_check()
  expect distance_turned(steering) == 0
  steering.toggle_sweep()
  expect distance_turned(steering) == 100
}
