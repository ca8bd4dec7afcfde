// The walkway is a ring on the floor, seen from above and in front.
import math { tau }

pub const center_x = 600.0
pub const center_y = 368.0

// The floor is foreshortened to this share of its depth.
pub const squash = 0.31

pub const inner_radius = 255.0
pub const outer_radius = 560.0

pub data Point { x: F64, y: F64 }

// A point of the ring as seen from straight above, measured from its middle.
pub fn on_ring(laps: F64, radius: F64) -> Point {
  Point { x: radius * (tau * laps).sin(), y: radius * (tau * laps).cos() }
}

// The same point in the picture.
pub fn on_screen(laps: F64, radius: F64) -> Point {
  point = on_ring(laps, radius)
  Point { x: center_x + point.x, y: center_y + point.y * squash }
}

// As SVG writes a point.
pub fn Point.pair(self) -> Text { "{@x.to_fixed(1)},{@y.to_fixed(1)}" }

expect on_screen(0.0, 100.0).pair() == "600.0,399.0"
expect on_screen(0.25, 100.0).pair() == "700.0,368.0"
