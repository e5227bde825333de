import ./deal { deal }
import ./helpers { train_of }

fn all_wheels(layout: Layout, pose: Pose) -> List<PlacedWheel> {
  layout.level.lanes().flat_map(lane => layout.wheels(lane, pose, Setting {}))
}

fn tip_radius(wheel: PlacedWheel) -> F64 { F64(wheel.teeth + 2) * radius_per_tooth }

fn expect_room(layout: Layout) {
  wheels = all_wheels(layout, Pose {})
  for wheel in wheels {
    (place, reach) = (wheel.place, tip_radius(wheel))
    expect reach < place.x < layout.size().x - reach and reach < place.y < layout.size().y - reach
    for other in wheels {
      if other.peg.lane == wheel.peg.lane { continue }
      expect (place - other.place).length() > reach + tip_radius(other)
    }
  }
}

test "a dealt train's lanes keep clear of each other and of the edges" (
  level: Level,
  serial: u16,
  is_upright: Bool,
) {
  expect_room(Layout { level, built: deal(level, serial).secret, is_upright })
}

test "the largest wheels fit too" {
  expect_room(Layout {
    level: :classic,
    built: train_of(:classic, "36:16:35 34:33 38:17:37 32:31 40:18:39"),
  })

  expect_room(Layout {
    level: :grand_tour,
    built: train_of(:grand_tour, "38:37 40:18:39 36:35 34:33 32:17:31"),
  })
}

// Where a wheel's teeth are at the point nearest to `other`: 0 is a tooth there, and 0.5 is a gap.
fn phase_toward(wheel: PlacedWheel, other: PlacedWheel) -> F64 {
  ((other.place - wheel.place).angle() - wheel.angle) * F64(wheel.teeth)
}

test "neighbors touch, with a tooth in a gap, however far they've turned" (
  level: Level,
  serial: u16,
  steps: u8,
  is_upright: Bool,
) {
  layout = Layout { level, built: deal(level, serial).secret, is_upright }
  wheels = all_wheels(layout, Pose {}.cranked(level, layout.built, Setting {}, F64(steps) / 7.0))
  for index in 1..wheels.size {
    (a, b) = (wheels[index - 1], wheels[index])
    if a.peg.lane != b.peg.lane { continue }
    expect (a.place - b.place).length().is_near(F64(a.teeth + b.teeth) * 1.6, 0.001)
    expect (phase_toward(a, b) + phase_toward(b, a)).floor_mod(1.0).is_near(0.5, 0.001)
  }
}

test "each wheel turns as far as its ratio says, and an idle lane is turned from behind" {
  layout = Layout {
    level: :classic,
    built: train_of(:classic, "12:24 30:20 40:15:16 18:36 25:14:35"),
  }

  pose = Pose {}.cranked(:classic, layout.built, Setting {}, 6.0)
  expect Shaft.all.map(shaft => pose.of(shaft).to_fixed(2)) == ["6.00", "-3.00", "-7.50", "-5.36"]

  (before, after) = (all_wheels(layout, Pose {}), all_wheels(layout, pose))
  turned = List.filled_by(7, index => (after[index].angle - before[index].angle).to_fixed(1))
  expect turned == ["6.0", "-3.0", "2.0", "-3.0", "-3.0", "8.0", "-7.5"]
}
