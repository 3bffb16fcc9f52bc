// Turning the beam by hand, and which way a sweep goes. steering.tests tries any order of keys.
import ../players { Player, left, right }

test "the arrows, the digits and Space turn the beam" {
  var player = Player(seed: 1)
  for (keys, heading) in [(right, 1), (left, 0), (left, 23), ("3", 6), (" ", 16)] {
    player.press(keys)
    player.wait(1s)
    expect player.app.round.heading() == heading
  }
}

test "pressing a chair's number twice doesn't reverse the next sweep" {
  var player = Player(seed: 1)
  for keys in ["8", "8"] {
    player.press(keys)
    player.wait(1s)
  }

  player.press(" ")
  player.wait(200ms)
  expect player.app.round.heading() == 19
}

test "after 0, a sweep goes the way that it turned the beam" {
  var player = Player(seed: 7).after("b0")
  expect player.degrees_at(0.1s) == 345 and player.degrees_at(0.6s) == 270
  player.press_at(0.8s, " ")
  expect player.degrees_at(0.9s) == 255 and player.degrees_at(1.9s) == 105
}

test "a turn or a swing that never moved the beam doesn't reverse the next sweep" {
  var player = Player(seed: 7).after(each("81", left + "1", "b0d0"))
  player.press_at(1s, " ")
  expect player.degrees_at(1.1s) == 15

  var turned = Player(seed: 7).after("8")
  turned.press_at(0.5s, "18")
  turned.press_at(1s, " ")
  expect turned.degrees_at(1.1s) == 300
}

test "Space during an unfinished turn or swing sweeps that way, though the beam hasn't moved" {
  (key, time, degrees) = each((left, 0.2s, 330), ("8", 0.4s, 300))
  var player = Player(seed: 7).after(key + " ")
  expect player.degrees_at(0.1s) == 345 and player.degrees_at(time) == degrees
}
