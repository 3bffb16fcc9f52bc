// How far the beam turns clockwise in the next hundred ticks.
fn distance_turned(take steering: Steering, from: Heading = 0) -> Int {
  var total = 0
  for _ in 0..100 {
    total += steering.next_turn(beam.turned(from, total)).headings
  }

  total
}

test "a tap turns one heading, and a held key doesn't run on" {
  var steering = Steering()
  expect distance_turned(steering) == 0
  steering.nudge(:counterclockwise)
  expect distance_turned(steering) == -1
  for _ in 0..20 { steering.nudge(:counterclockwise) }
  expect distance_turned(steering) == -2
  steering.nudge(:clockwise)
  expect distance_turned(steering) == 1
}

test "aiming reaches the chair by the shorter way" {
  (from, chair) = (each(0..heading_count), each(Chair.all))
  var steering = Steering()
  steering.aim(from, chair)
  distance = distance_turned(steering)
  expect beam.turned(from, distance) == beam.heading_to(chair) and distance.abs() <= 12
}

fn turns_to_find(from: Heading, cloud: [Tile]) -> Int {
  var steering = Steering()
  steering.find(from, Set.of(cloud))
  distance_turned(steering, from)
}

test "finding a known place takes the shorter way, or goes clockwise if the two are equal" {
  from = each(0..heading_count)
  for tile in room.floor {
    distance = turns_to_find(from, [tile])
    expect beam.turned(from, distance) == beam.nearest_heading(tile) and -12 < distance <= 12
  }
}

test "finding a guest who may have taken a step from their chair swings to that chair" {
  (from, chair) = (each(0..heading_count), each(Chair.all))
  expect beam.turned(from, turns_to_find(from, chair.tile.next_tiles())) == beam.heading_to(chair)
}

test "a cloud in two parts is found at the larger part, and not between them" {
  expect turns_to_find(0, [Chair.north.tile, Chair.west.tile, Tile { x: -8, y: 0 }]) == -6
}

test "between equal parts of a cloud, finding takes the shortest turn, and then clockwise" {
  (east, west) = (Chair.east.tile, Chair.west.tile)
  cloud = each([east, west], [west, east])
  (from, distance) = each((1, 5), (23, -5), (0, 6), (12, 6), (18, 0))
  expect turns_to_find(from, cloud) == distance
}

test "a sweep goes on until it's toggled or nudged" {
  var steering = Steering()
  steering.nudge(:counterclockwise)
  steering.toggle_sweep()
  expect distance_turned(steering) == -100
  steering.toggle_sweep()
  expect distance_turned(steering) == 0
  steering.toggle_sweep()
  steering.nudge(:clockwise)
  expect distance_turned(steering) == 1
}

test "a sweep goes the way that the beam last turned, wherever it's been aimed" (chairs: [Chair]) {
  var steering = Steering(), heading: Heading = 0, last_turn = Turn.clockwise
  for chair in chairs {
    steering.aim(heading, chair)
    for _ in 0..heading_count {
      turn = steering.next_turn(heading)
      heading = beam.turned(heading, turn.headings)
      if turn != :still { last_turn = turn }
    }

    var sweeping = copy steering
    sweeping.toggle_sweep()
    expect sweeping.next_turn(heading) == last_turn
  }
}

// A key that steers, something that a check does, or a tick going by.
type Event = left | right | aim(Chair) | space | check(Chair) | end_check | tick

test "a sweep follows an unfinished turn, or else the beam's last real one" (events: [Event]) {
  var steering = Steering(), heading: Heading = 0, last_turn = Turn.clockwise
  for event in events {
    match event {
      :left => steering.nudge(:counterclockwise)
      :right => steering.nudge(:clockwise)
      :aim(chair) => steering.aim(heading, chair)
      :space => steering.toggle_sweep()
      :check(chair) => steering.check(chair.tile)
      :end_check => steering.end_check()
      :tick => {
        turn = steering.next_turn(heading)
        heading = beam.turned(heading, turn.headings)
        if turn != :still and steering.mark() is none { last_turn = turn }
      }
    }

    if steering.can_stop() { continue }
    var left_alone = copy steering, sweeping = copy steering
    unfinished = left_alone.next_turn(heading)
    sweeping.toggle_sweep()
    expect sweeping.next_turn(heading) == if unfinished == :still { last_turn } else { unfinished }
  }
}

test "a check reaches the mark by the shorter way, and rests there" {
  from = each(0..heading_count)
  for tile in room.floor {
    var steering = Steering()
    steering.check(tile)
    distance = distance_turned(steering, from)
    expect beam.turned(from, distance) == beam.nearest_heading(tile) and distance.abs() <= 12
  }
}

// A check that turns one way, and then the other as its mark moves.
fn checking(take steering: Steering) -> Steering {
  for chair in [Chair.east, Chair.west] {
    steering.check(chair.tile)
    _ = steering.next_turn(0)
  }

  steering
}

test "after a check, a sweep goes on the way it was going" {
  direction = each(Turn.clockwise, :counterclockwise)
  var steering = Steering()
  steering.nudge(direction)
  steering.toggle_sweep()
  steering = checking(steering)
  steering.end_check()
  expect distance_turned(steering) == 100 * direction.headings and steering.mark() is none
}

test "a check drops an unfinished swing, and leaves the next sweep's direction alone" {
  var steering = Steering()
  steering.aim(0, :southeast)
  steering = checking(steering)
  steering.end_check()
  expect distance_turned(steering) == 0
  steering.toggle_sweep()
  expect distance_turned(steering) == 100
}
