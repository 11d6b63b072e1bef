import json
import ./samples { at, formation, rank }

test "a formation's spots are evenly spaced, and a gap keeps its room" {
  expect formation("Block", 8, [rank(0, 6, [7, 0, 5, 6]), rank(2, 0, [9])]).spots() == [
    Spot { student: 7, at: at(0, 0) },
    Spot { student: 5, at: at(4, 0) },
    Spot { student: 6, at: at(6, 0) },
    Spot { student: 9, at: at(0, 2) },
  ]
}

test "a line needs a place at each of its endpoints" {
  ends = `{"from":{"x":0,"y":0},"to":{"x":4,"y":0},"places":`
  expect json.try_decode<Line>(ends + "[7,null]}") == rank(0, 4, [7, 0])
  expect json.try_decode<Line>(ends + each("[]}", "[7]}")) is none
}
