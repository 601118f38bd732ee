// How the tank fits on the screen. On a tall, narrow screen it's turned a quarter turn clockwise.
import ./plane { Point, point, tank_height, tank_width }

// The canvas's size, in any kind of pixel.
pub data Frame { width: F64, height: F64 }

pub fn Frame.is_upright(self) -> Bool { @height > @width }

// Pixels to one of the tank's units.
pub fn Frame.scale(self) -> F64 { max(max(@width, @height), 1.0) / tank_width }

// A step on the screen, as a step in the tank of the same length.
pub fn Frame.turned(self, step: Point) -> Point {
  if @is_upright() { -step.quarter_turn() } else { step }
}

// How far a step on the screen goes in the tank.
pub fn Frame.step_in_tank(self, step: Point) -> Point { @turned(step) / @scale() }

pub fn Frame.to_tank(self, pixel: Point) -> Point {
  corner = point(0.0, if @is_upright() { tank_height } else { 0.0 })
  corner + @step_in_tank(pixel)
}

expect Frame { width: 480.0, height: 300.0 }.to_tank(point(100.0, 50.0)) == point(200.0, 100.0)
expect Frame { width: 300.0, height: 480.0 }.to_tank(point(100.0, 50.0)) == point(100.0, 400.0)
