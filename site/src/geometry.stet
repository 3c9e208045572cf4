// Where things go on the stage, in the units of its drawing. The fire is at the origin.
import ./drummer { Drummer, drummer_count }

pub const stage_width = 700.0
pub const stage_height = 770.0
pub const seat_distance = 262.0
pub const seat_radius = 103.0
pub const ring_radius = 84.0

pub data Point { x: F64, y: F64 }

// Angles are in degrees, clockwise from the top.
pub fn polar(distance: F64, angle: F64) -> Point {
  radians = angle.to_radians()
  Point { x: (distance * radians.sin()).round_to(1), y: (-distance * radians.cos()).round_to(1) }
}

pub fn step_angle(step: Int, steps: Int) -> F64 { 360.0 * F64(step) / F64(steps) }

pub fn seat_angle(drummer: Drummer) -> F64 { step_angle(drummer.seat(), drummer_count) }

pub fn seat_center(drummer: Drummer) -> Point { polar(seat_distance, seat_angle(drummer)) }
