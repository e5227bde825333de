import random
import ./geometry { polar }

// Some screens give a finger's place only to the nearest pixel.
fn swipe(start: Point, step: Point, moves: Int, is_rounded: Bool) -> List<Point> {
  List.filled_by(moves + 1, index => {
    place = start + step * F64(index)
    if is_rounded { Point { x: place.x.round(), y: place.y.round() } } else { place }
  })
}

test "no straight swipe of a finger makes a run, wherever it starts and stops" {
  (reach, is_rounded) = (each(3.0, 12.0, 120.0), each(false, true))
  var rng = random.new(1)
  for _ in 0..2000 {
    start = polar(reach * rng.float(), rng.float())
    step = polar(0.5 + 40.0 * rng.float() * rng.float(), rng.float())
    places = swipe(start, step, 40, is_rounded)
    var winding = Winding(:finger, places[0])
    for place in places {
      winding.follow(place)
      expect winding.amount() is none
    }
  }
}

test "going round the hub winds the crank that far, by finger or by mouse" {
  (hand, radius, start) = (each(Hand.all), each(10.0, 40.0, 300.0), each(0.0, 0.3, 0.5))
  var winding = Winding(hand, polar(radius, start))
  for notches in 1..=30 {
    winding.follow(polar(radius, start + F64(notches) / 12.0))
    expect winding.notches() == notches
  }
}
