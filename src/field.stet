// The field's grid. Lengths are in marching steps, and the arithmetic is exact.
import json { Json }

pub type Steps = Decimal(2)

// A Steps counts in hundredths, and the grid has a point every quarter of a step.
const grid_units = 25

pub type Coordinate = Steps where -1000 <= it <= 1000, "must be -1000 to 1000"

pub data Point is Json { x: Coordinate, y: Coordinate }
  where x.units % grid_units == 0 and y.units % grid_units == 0, "must be on the quarter-step grid"

pub type Intervals = Int where 1 <= it <= 10_000

// Returns the grid point that's nearest to `index / intervals` of the way from `from` to `to`.
pub fn between(from: Point, to: Point, index: Size, intervals: Intervals) -> Point {
  require index <= intervals
  claim if index == 0 { result == from }
  claim if index == intervals { result == to }
  claim is_nearest(result.x, from.x, to.x, index, intervals)
  claim is_nearest(result.y, from.y, to.y, index, intervals)

  Point {
    x: Steps.units(
      interpolate(from.x.units / grid_units, to.x.units / grid_units, index, intervals) * grid_units
    ),
    y: Steps.units(
      interpolate(from.y.units / grid_units, to.y.units / grid_units, index, intervals) * grid_units
    ),
  }
}

// At most an eighth of a step from the exact place.
spec fn is_nearest(at: Steps, from: Steps, to: Steps, index: Int, intervals: Int) -> Bool {
  exact = from.units * (intervals - index) + to.units * index
  8 * (at.units * intervals - exact).abs() <= 100 * intervals
}

type GridLine = Int where -4000 <= it <= 4000

// A tie rounds up, so a line has the same spots whichever end it's drawn from.
fn interpolate(from: GridLine, to: GridLine, index: Size, intervals: Intervals) -> GridLine {
  require index <= intervals
  claim 2 * (result * intervals - (from * (intervals - index) + to * index)).abs() <= intervals

  from + (2 * (to - from) * index + intervals).floor_div(2 * intervals)
}

// Rounding never puts a later place in a line behind an earlier one.
pub proof fn keeps_order(from: Point, to: Point, earlier: Size, later: Size, intervals: Intervals) {
  require earlier <= later <= intervals
  claim is_toward(
    from.x,
    to.x,
    between(from, to, earlier, intervals).x,
    between(from, to, later, intervals).x,
  )
  claim is_toward(
    from.y,
    to.y,
    between(from, to, earlier, intervals).y,
    between(from, to, later, intervals).y,
  )

  is_monotonic(from.x.units / grid_units, to.x.units / grid_units, earlier, later, intervals)
  is_monotonic(from.y.units / grid_units, to.y.units / grid_units, earlier, later, intervals)
}

spec fn is_toward(from: Steps, to: Steps, earlier: Steps, later: Steps) -> Bool {
  if from <= to { earlier <= later } else { earlier >= later }
}

proof fn is_monotonic(
  from: GridLine,
  to: GridLine,
  earlier: Size,
  later: Size,
  intervals: Intervals,
) {
  require earlier <= later <= intervals
  claim if from <= to {
    interpolate(from, to, earlier, intervals) <= interpolate(from, to, later, intervals)
  } else {
    interpolate(from, to, earlier, intervals) >= interpolate(from, to, later, intervals)
  }
}

// Returns the straight distance, rounded up to a hundredth of a step.
pub fn distance(a: Point, b: Point) -> Steps {
  claim result >= 0 and result.units * result.units >= squared_distance(a, b)
  claim result == 0 or (result.units - 1) * (result.units - 1) < squared_distance(a, b)

  square = square_between(a, b)
  root = square.isqrt()
  Steps.units(if root * root == square { root } else { root + 1 })
}

// This can't use `distance`, whose rounding would let 1.061 steps pass for 1.07.
pub fn is_closer(a: Point, b: Point, limit: Steps) -> Bool {
  claim result == (squared_distance(a, b) < limit.units * limit.units)

  square_between(a, b) < limit.units * limit.units
}

pub fn is_farther(a: Point, b: Point, limit: Steps) -> Bool {
  claim result == (squared_distance(a, b) > limit.units * limit.units)

  square_between(a, b) > limit.units * limit.units
}

fn square_between(a: Point, b: Point) -> Int {
  (across, along) = (a.x.units - b.x.units, a.y.units - b.y.units)
  across * across + along * along
}

// Pythagoras, in hundredths of a step. The claims use this, so it stays apart from the code's own.
pub spec fn squared_distance(a: Point, b: Point) -> Int {
  (a.x.units - b.x.units) * (a.x.units - b.x.units)
    + (a.y.units - b.y.units) * (a.y.units - b.y.units)
}
