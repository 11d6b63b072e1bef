import json

test "a point between two others is rounded to the grid" {
  (from, to) = (Point { x: 0, y: 0 }, Point { x: 10, y: -10 })
  expect between(from, to, 1, 2) == Point { x: 5, y: -5 }
  expect between(from, to, 1, 3) == Point { x: 3.25, y: -3.25 }
  expect between(from, to, 2, 3) == Point { x: 6.75, y: -6.75 }
}

test "a line has the same spots from either end" (from: GridLine, to: GridLine, a: u8, b: u8) {
  intervals = Int(a) + Int(b) + 1
  expect interpolate(from, to, a, intervals) == interpolate(to, from, intervals - a, intervals)
}

test "a distance is rounded up" {
  origin = Point { x: 0, y: 0 }
  expect distance(origin, origin) == 0
  expect distance(origin, Point { x: -3, y: 4 }) == 5
  expect distance(origin, Point { x: 1, y: 1 }) == 1.42
  expect distance(Point { x: -1000, y: -1000 }, Point { x: 1000, y: 1000 }) == 2828.43
}

test "a point that's off the grid or the field can't be read" {
  expect json.try_decode<Point>(`{"x":-0.25,"y":1000}`) == Point { x: -0.25, y: 1000 }
  x = each("0.1", "0.251", "1000.25", "-1000.25")
  expect json.try_decode<Point>(`{"y":0,"x":` + x + "}") is none
}
