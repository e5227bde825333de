// Points in a drawing, where y points down. An angle is in turns, clockwise from straight up.
import math { tau }

pub data Point { x: F64 = 0.0, y: F64 = 0.0 }
pub Point is vector

pub fn polar(radius: F64, angle: F64) -> Point {
  Point { x: radius * (angle * tau).sin(), y: -radius * (angle * tau).cos() }
}

pub fn Point.angle(self) -> F64 { @x.atan2(-@y) / tau }

pub fn Point.length(self) -> F64 { @x.hypot(@y) }

// The point as it's written in a path or a transform.
pub fn Point.to_text(self) -> Text { "{@x.to_fixed(2)} {@y.to_fixed(2)}" }

pub fn rotation(angle: F64) -> Text { "rotate({(angle.floor_mod(1.0) * 360.0).to_fixed(2)})" }
