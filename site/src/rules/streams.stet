// Lines that follow the current from the eel's head to its tail. Each stands for the same amount
// of current, so they crowd together where it's strong.
import math { tau }
import ./circuit { cell_size }
import ./eel { Eel }
import ./field { Field }
import ./plane { Point, point, toward }

pub const stream_count = 22

// The streams start on a ring round the head, and end this near the tail.
const start_radius = 28.0
const end_radius = 22.0

// If glass covers the middle of the tail, a stream ends at its rim, up to a cell beyond the pole.
const arrival_radius = 29.0

const ring_samples = 180

// How the current runs through a cell along one axis: as it crosses the near side, and the far one.
data Flow { near: F64, far: F64 }

pub fn streams(field: Field, eel: Eel) -> List<List<Point>> {
  // Current never just stops in the water. Each stream ends within a cell of the tail's pole.
  claim every stream in result {
    stream.last() is some(end) and end.distance_to(eel.tail()) < 29.0
  }

  // Where the current is no stronger than the solver's error, a line may stall, and isn't a stream.
  springs(field, eel)
    .map(start => follow(field, start, eel.tail()))
    .filter(line => line.last() is some(end) and end.distance_to(eel.tail()) < arrival_radius)
}

// Points on the ring that have equal shares of the head's current between them.
fn springs(field: Field, eel: Eel) -> List<Point> {
  neck = (-eel.forward(0)).angle()
  ways = List.filled_by(ring_samples, i => toward(neck + tau * F64(i) / ring_samples))
  outflows = ways.map(way => max(0.0, current_at(field, eel.head() + way * start_radius).dot(way)))
  share = math.sum(outflows) / stream_count
  var starts = List<Point>(), passed = 0.0
  for i, way in ways {
    passed += outflows[i]
    while starts.size < stream_count and passed > share * (F64(starts.size) + 0.5) {
      starts.push(eel.head() + way * start_radius)
    }
  }

  starts
}

// No current crosses a wall.
fn flows_in(field: Field, cell: Int) -> (Flow, Flow) {
  (columns, size) = (field.circuit.grid.columns, field.circuit.grid.size())
  west = if cell % columns > 0 { field.current(cell - 1, cell) } else { 0 }
  east = if (cell + 1) % columns > 0 { field.current(cell, cell + 1) } else { 0 }
  north = if cell >= columns { field.current(cell - columns, cell) } else { 0 }
  south = if cell + columns < size { field.current(cell, cell + columns) } else { 0 }
  (Flow { near: F64(west), far: F64(east) }, Flow { near: F64(north), far: F64(south) })
}

// The ring sticks out of the tank when the head is near a wall, and there's no current out there.
fn current_at(field: Field, at: Point) -> Point {
  if at.inside_tank(0.0) != at { return Point {} }
  cell = field.circuit.grid.cell_at(at)
  (across, down) = flows_in(field, cell)
  place = (at - field.circuit.grid.center_of(cell)) / cell_size + 0.5
  point(across.speed_at(place.x), down.speed_at(place.y))
}

// Goes from cell to cell by Pollock's method, which only leaves a cell where current does. So a
// stream can't enter glass, and since it always runs downhill, it can't go round in a circle.
fn follow(field: Field, start: Point, tail: Point) -> List<Point> {
  grid = field.circuit.grid
  var points: List<Point> = [start], at = start, cell = grid.cell_at(start)
  while at.distance_to(tail) > end_radius {
    (across, down) = flows_in(field, cell)
    place = (at - grid.center_of(cell)) / cell_size + 0.5
    (time_across, time_down) = (across.time_to_leave(place.x), down.time_to_leave(place.y))
    time = min(time_across, time_down)
    if not time.is_finite() { break }
    exit = point(across.place_after(place.x, time), down.place_after(place.y, time))
    at = grid.center_of(cell) + (exit - 0.5) * cell_size
    points.push(at)
    cell += if time_across < time_down {
      across.way(place.x)
    } else {
      down.way(place.y) * grid.columns
    }
  }

  points
}

// A place runs from 0 at the near side to 1 at the far one.
fn Flow.speed_at(self, place: F64) -> F64 { @near + (@far - @near) * place }

fn Flow.way(self, place: F64) -> Int {
  if @speed_at(place) > 0.0 { 1 } else { -1 }
}

fn Flow.time_to_leave(self, place: F64) -> F64 {
  speed = @speed_at(place)
  (side, last_speed) = if speed > 0.0 { (1.0, @far) } else { (0.0, @near) }
  if speed * last_speed <= 0.0 { return F64.infinity() }
  if @near == @far { (side - place) / speed } else { (last_speed / speed).ln() / (@far - @near) }
}

fn Flow.place_after(self, place: F64, time: F64) -> F64 {
  gain = @far - @near
  distance = @speed_at(place) * (if gain == 0.0 { time } else { (gain * time).expm1() / gain })
  if distance.is_nan() { place } else { (place + distance).clamp(0.0, 1.0) }
}
