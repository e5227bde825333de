import random
import ./geometry { polar }

// Some screens give a finger's place only to the nearest pixel, and the hub may lie between pixels.
fn as_reported(place: Point, hub: Point, is_rounded: Bool) -> Point {
  if not is_rounded { return place }
  Point { x: (hub.x + place.x).round(), y: (hub.y + place.y).round() } - hub
}

test "no straight swipe of a finger makes a run, wherever it starts and stops" {
  (reach, is_rounded) = (each(3.0, 12.0, 120.0), each(false, true))
  var rng = random.new(1)
  for _ in 0..2000 {
    start = polar(reach * rng.float(), rng.float())
    step = polar(0.5 + 40.0 * rng.float().pow(4.0), rng.float())
    hub = Point { x: rng.float(), y: rng.float() }
    places = List.filled_by(40, moves => as_reported(start + step * F64(moves), hub, is_rounded))
    var winding = Winding(:finger, places[0])
    for place in places {
      winding.follow(place)
      expect winding.amount() is none
    }
  }
}

test "a swipe whose first pixels step round the hub winds nothing" {
  var winding = Winding(:finger, Point { x: 0.5, y: -0.5 })
  for (x, y) in [(0.5, 0.5), (-0.5, 0.5), (-4.5, 1.5), (-149.5, 30.5)] {
    winding.follow(Point { x, y })
  }

  expect winding.notches() == 0
}

test "going round the hub winds the crank that far, by finger or by mouse" {
  (hand, radius, start) = (each(Hand.all), each(10.0, 40.0, 300.0), each(0.0, 0.3, 0.5))
  var winding = Winding(hand, polar(radius, start))
  for notches in 1..=30 {
    winding.follow(polar(radius, start + F64(notches) / 12.0))
    expect winding.notches() == notches
  }
}
