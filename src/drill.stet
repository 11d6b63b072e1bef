// A drill is a show's formations. One may break the rules, as a draft can.
import json { Json }
import ./field { Point, Steps }

// The id of a student's account.
pub type Student = Int

pub const max_marchers = 1000
pub const max_formations = 200
pub const max_places = 2 * max_marchers  // in one formation, so that there's room for gaps

pub type Name = Text where 1 <= it.char_count() <= 100
pub type Counts = Int where 0 <= it <= 10_000
pub type Stride = Steps where 0 < it <= 100
pub type Spacing = Steps where 0 < it <= 10

pub data Drill {
  max_stride: Stride,            // in steps for each count
  min_spacing: Spacing? = none,  // in steps, between any two marchers of a formation
  marchers: List<Student>,
  formations: List<Formation>,
}
  where marchers.size <= max_marchers and 1 <= formations.size <= max_formations,
    "must have at most 1000 marchers, and 1 to 200 formations"

pub Drill is Json {
  is_saved = true
  null_is_none = false
}

// `counts` and `follows` describe the move into this formation from the one before.
pub data Formation is Json {
  name: Name,
  counts: Counts,
  lines: List<Line>,
  follows: List<Follow> = [],
}

pub data Follow is Json { follower: Student, leader: Student }

// The places are evenly spaced from `from` to `to`. One that holds none is a gap.
pub data Line is Json { from: Point, to: Point, places: List<Student?> }
  where 1 <= places.size <= max_marchers and (places.size > 1 or from == to),
    "must have 2 to 1000 places, or one place and the same `from` and `to`"

pub data Spot { student: Student, at: Point }

pub fn Line.point(self, place: Size) -> Point {
  require place < @places.size
  claim if place == 0 { result == @from }
  claim if place == @places.size - 1 { result == @to }
  claim if @places.size > 1 { result == field.between(@from, @to, place, @places.size - 1) }

  if @places.size == 1 { @from } else { field.between(@from, @to, place, @places.size - 1) }
}

// Returns the line's marchers in order, without its gaps.
pub fn Line.marchers(self) -> List<Student> {
  claim result.map(student => some(student)) == @places.filter(place => place is not none)

  @places.filter_map(place => place)
}

pub fn Line.spots(self) -> List<Spot> {
  claim result.map(spot => spot.student) == @marchers()
  claim result.size == @places.count(place => place is not none)
  claim every spot in result { @holds(spot) }
  claim result == @first_spots(@places.size)
  claim every place, holder in @places {
    if holder is some(student) { result.has(Spot { student, at: @point(place) }) }
  }

  var spots = List<Spot>()
  for place, holder in @places {
    if holder is some(student) { spots.push(Spot { student, at: @point(place) }) }
  }

  spots
}

pub fn Line.gaps(self) -> List<Point> {
  var gaps = List<Point>()
  for place, holder in @places {
    if holder is none { gaps.push(@point(place)) }
  }

  gaps
}

pub fn Formation.place_count(self) -> Int { @lines.sum(line => line.places.size) }

// The rules and the sheets are stated in terms of these spots, so the claims tie them to the lines.
pub fn Formation.spots(self) -> List<Spot> {
  claim result.size == @lines.sum(line => line.places.count(place => place is not none))
  claim every spot in result {
    any line in @lines { line.holds(spot) }
  }

  claim every line in @lines {
    every place, holder in line.places {
      if holder is some(student) { result.has(Spot { student, at: line.point(place) }) }
    }
  }

  claim result == spots_in(@lines)

  @lines.flat_map(line => line.spots())
}

pub spec fn Line.holds(self, spot: Spot) -> Bool {
  any place, holder in @places { holder == spot.student and @point(place) == spot.at }
}

// The spots of the line's first `count` places.
pub spec fn Line.first_spots(self, count: Int) -> [Spot] {
  decreases count

  if count <= 0 or count > @places.size { return [] }
  student = @places[count - 1] else return @first_spots(count - 1)
  @first_spots(count - 1) + [Spot { student, at: @point(count - 1) }]
}

pub spec fn spots_in(lines: [Line]) -> [Spot] {
  lines.flat_map(line => line.first_spots(line.places.size))
}
