// Compares what the service chooses with making every choice outright, and ranking the finished
// drills by the preferences that NOTES.md gives. The shows are small and tight, so that many
// choices break a rule.
import random { Rng }
import ./drill { Line, Spacing }
import ./field { Point, Steps }
import ./rules { Problem, Refusal }
import ./samples { at, formation, notes }

// ## Drawing a show

fn draw_point(edit rng: Rng) -> Point {
  at(Steps.units(100 * rng.below(5)), Steps.units(100 * rng.below(3)))
}

// Marchers 1 to 5 and up to four gaps, in one or two lines.
fn draw_lines(edit rng: Rng) -> List<Line> {
  var places: List<Student?> = [1, 2, 3, 4, 5]
  for _ in 0..rng.below(5) { places.insert(rng.below(places.size + 1), none) }
  cut = rng.below(places.size)
  var lines = List<Line>()
  for part in [places[..cut], places[cut..]] {
    if part.is_empty() { continue }
    from = draw_point(edit rng)
    lines.push(Line {
      from,
      to: if part.size == 1 { from } else { draw_point(edit rng) },
      places: part,
    })
  }

  lines
}

// A formation often keeps some of the last one's lines, and has few counts to spare.
fn draw_show(edit rng: Rng) -> Drill {
  min_spacing: Spacing? = if rng.below(2) == 0 { none } else { Steps.units(26 + rng.below(40)) }
  size = 1 + rng.below(4)
  var formations = List<Formation>()
  while formations.size < size {
    var next = formation("Set {formations.size + 1}", 0, draw_lines(edit rng))
    next.follows = notes([(2, 1), (3, 2), (5, 4)])
    if formations.last() is some(last) {
      if rng.below(2) == 0 {
        next.lines = last.lines
        edit line = next.lines[rng.below(next.lines.size)]
        if line.places.size > 1 and rng.below(2) == 0 { line.to = draw_point(edit rng) }
      }

      longest =
        [1, 2, 3, 4, 5].map(id => field.distance(spot_of(last, id), spot_of(next, id))).max()
      next.counts = (longest else 0).units.ceil_div(25) + rng.below(3).pow(2)
    }

    if rules.formation_faults(next, [1, 2, 3, 4, 5], min_spacing).is_empty() {
      formations.push(next)
    }
  }

  rules.approve(Drill {
    max_stride: 0.25,
    min_spacing,
    marchers: [1, 2, 3, 4, 5],
    formations,
  }).drill
}

// ## Trying every choice

fn spot_of(formation: Formation, student: Student) -> Point {
  (formation.spots().first_where(spot => spot.student == student) else panic("they march")).at
}

fn first_of(show: Drill, count: Size) -> Drill {
  Drill { ..show, formations: show.formations[..count] }
}

// Returns every way to take one item from each list, with the earlier lists' earlier items first.
fn combinations<T: Copy>(lists: [List<T>]) -> List<List<T>> {
  var all: List<List<T>> = [[]]
  for list in lists {
    all = all.flat_map(start => list.map(item => start + [item]))
  }

  all
}

fn named<T: Copy>(show: Drill, items: [T]) -> Map<Name, T> {
  var map = Map<Name, T>()
  for i, item in items { map[show.formations[i].name] = item }
  map
}

type Verdict = chose | gave_up | at_fault | left_nothing

// `made` is what a request that gives everything outright makes of the show's first formations, or
// why it's refused. `planned` makes the real request. Returns which kind of answer that had to get.
fn compare<T: Copy + Equal>(
  show: Drill,
  options: [List<T>],
  left_open: [Name],
  made: fn(Drill, [T]) -> Drill fails Refusal,
  cost: fn(Drill, [T]) -> (Int, Int),
  planned: fn(edit Drill) -> Map<Name, T>? fails Refusal,
) -> Verdict {
  var draft = copy show
  _ = made(show, options.map(list => list[0])) catch fault {
    expect planned(edit draft) fails Refusal { problems: fault.problems }
    return :at_fault
  }

  var working = List<List<T>>()
  for count in 1..=options.size {
    working = combinations(options[..count]).filter(choice => {
      _ = rules.approve(made(first_of(show, count), choice)) catch _ { return false }
      true
    })

    if working.is_empty() and not left_open.is_empty() {
      problem = Problem { formation: show.formations[count - 1].name, fault: :no_workable_choice }
      expect planned(edit draft) fails Refusal { problems: [problem] }
      return :gave_up
    }
  }

  chosen = planned(edit draft)
  if left_open.is_empty() {
    expect chosen is none and draft == made(show, options.map(list => list[0]))
    return :left_nothing
  }

  best = working.min_by(choice => cost(made(show, choice), choice)) else panic("one works")
  var expected = named(show, best)
  expected.retain((name, _) => left_open.has(name))
  expect chosen == expected and draft == made(show, best)
  :chose
}

// ## Removals

fn stirring_moves(before: Drill, after: Drill) -> Int {
  var moves = 0
  for i in 1..before.formations.size {
    moves += Int(after.marchers.any(id => {
      spot_of(before.formations[i - 1], id) == spot_of(before.formations[i], id)
        and spot_of(after.formations[i - 1], id) != spot_of(after.formations[i], id)
    }))
  }

  moves
}

fn compare_removal(seed: u64) -> Verdict {
  var rng = random.new(seed)
  show = draw_show(edit rng)
  student = 1 + rng.below(5)
  var asked = List<AskedRepair>(), options = List<List<Repair>>(), left_open = List<Name>()
  for each_one in show.formations {
    repair: AskedRepair = match rng.below(6) {
      0 => :respace
      1 => :leave_gap
      else => :auto
    }

    line = each_one.lines.first_where(line => line.places.has(student)) else panic("they march")
    left = line.places.count(place => place is some(id) and id != student)
    asked.push(repair)
    if repair is :auto { left_open.push(each_one.name) }
    options.push(match repair {
      :respace => [:respace]
      :auto if left >= 2 => [:respace, :leave_gap]
      else => [:leave_gap]
    })
  }

  compare(
    show,
    options,
    left_open,
    (before, repairs) => {
      var draft = copy before
      changes.remove(edit draft, student, repairs)
      draft
    },
    (after, repairs) => (stirring_moves(show, after), -repairs.count(repair => repair is :respace)),
    draft => remove(edit draft, AskedRemoval {
      student,
      repair: :auto,
      except: named(show, asked),
    }),
  )
}

test "auto takes the best repairs that work, in any drawn show" (seed: u64) {
  _ = compare_removal(seed)
}

test "auto takes the best repairs that work, in shows that get every kind of answer" {
  verdicts = List.filled_by(2000, seed => compare_removal(u64(seed)))
  expect Verdict.all.all(kind => verdicts.count(verdict => verdict == kind) >= 50)
}

test "a removal with auto in every formation is never refused" (seed: u64) {
  var rng = random.new(seed)
  var draft = draw_show(edit rng), leavers = [1, 2, 3, 4, 5]
  rng.shuffle(edit leavers)
  for student in leavers {
    expect remove(edit draft, AskedRemoval { student, repair: :auto }) is not none
    expect not rules.approve(draft).drill.marchers.has(student)
  }
}

test "`except` names formations that exist" {
  var draft = samples.parade()
  except: Map<Name, AskedRepair> = Map.of_pairs([("Balad", :leave_gap)])
  expect remove(edit draft, AskedRemoval {
    student: samples.ann,
    repair: :respace,
    except,
  }) fails Refusal { problems: [Problem { formation: "Balad", fault: :no_such_formation }] }
}

// The first formation is a pair, so it keeps its gap, and marcher 3 stands still out of it.
test "no number of respaced formations is worth making someone travel who stood still" {
  var formations =
    List.filled_by(200, i => formation("Set {i}", 8, [samples.rank(0, 6, [1, 2, 3, 4])]))
  formations[0].lines = [
    samples.rank(0, 2, [1, 2]),
    Line { from: at(4, 0), to: at(6, 0), places: [3, 4] },
  ]
  var draft = Drill { max_stride: 1, marchers: [1, 2, 3, 4], formations }
  expect remove(edit draft, AskedRemoval { student: 2, repair: :auto })?.values()
    == List.filled(200, Repair.leave_gap)
}

// Respacing sends marcher 1 opposite ways in A and B, too far to do both. B and C have to match.
test "more formations respaced beats an earlier one, which only wins a tie" {
  places: List<Student?> = [none, none, none, 1, 2, 3]
  show = Drill {
    max_stride: 1,
    marchers: [1, 2, 3],
    formations: [
      formation("A", 0, [Line { from: at(-3, 0), to: at(2, 0), places }]),
      formation("B", 5, [Line { from: at(3, 1), to: at(-2, 1), places }]),
      formation("C", 1, [Line { from: at(3, 2), to: at(-2, 2), places }]),
    ],
  }

  (count, expected) =
    each<(Size, List<Repair>)>((2, [:respace, :leave_gap]), (3, [:leave_gap, :respace, :respace]))
  var draft = rules.approve(first_of(show, count)).drill
  expect remove(edit draft, AskedRemoval { student: 2, repair: :auto })?.values() == expected
}

// ## Additions

fn compare_addition(seed: u64) -> Verdict {
  var rng = random.new(seed)
  show = draw_show(edit rng)
  var asked = List<AskedPlace>(), options = List<List<Placement>>(), left_open = List<Name>()
  for each_one in show.formations {
    gaps = each_one.lines.flat_map(line => line.gaps())
    marcher = 1 + rng.below(5)
    point = (rng.choice(gaps) else at(9, 9))
    (wish, places): (AskedPlace, List<Placement>) = match rng.below(12) {
      0 => (:before(marcher), [:before(marcher)])
      1 => (:after(marcher), [:after(marcher)])
      2 => (:gap_at(point), [:gap_at(point)])
      3 => (:only_gap, [:only_gap])
      // With no gap, `only_gap` gets the refusal that `gap_near` should.
      else => (
        :gap_near(marcher),
        if gaps.is_empty() { [:only_gap] } else { gaps.map(gap => Placement.gap_at(gap)) },
      )
    }

    asked.push(wish)
    options.push(places)
    if wish is :gap_near(_) { left_open.push(each_one.name) }
  }

  compare(
    show,
    options,
    left_open,
    (before, places) => {
      var draft = copy before
      changes.add(edit draft, 9, places)
      draft
    },
    (after, _) => (total_distance(after, asked), 0),
    draft => add(edit draft, AskedAddition {
      student: 9,
      place: :only_gap,
      except: named(show, asked),
    }),
  )
}

fn total_distance(after: Drill, asked: [AskedPlace]) -> Int {
  var total = 0
  for i, each_one in after.formations {
    :gap_near(marcher) = asked[i] else continue
    total += field.distance(spot_of(each_one, 9), spot_of(each_one, marcher)).units
  }

  total
}

test "gap_near takes the best gaps that work, in any drawn show" (seed: u64) {
  _ = compare_addition(seed)
}

test "gap_near takes the best gaps that work, in shows that get every kind of answer" {
  verdicts = List.filled_by(3000, seed => compare_addition(u64(seed)))
  expect Verdict.all.all(kind => verdicts.count(verdict => verdict == kind) >= 50)
}

// The gaps at y = 0.25 and 0.5 are 20.0016 and 20.0062 steps from the marcher, so both count as
// 20.01.
test "distances are rounded up before they're compared" {
  (first, second, wins) = each((at(20, 0.5), at(20, 0.25), 0), (at(20, 0.25), at(20, 0), 1))
  lines = [samples.rank(0, 0, [1]), Line { from: first, to: second, places: [none, none] }]
  var draft = Drill { max_stride: 1, marchers: [1], formations: [formation("A", 0, lines)] }
  expect add(edit draft, AskedAddition { student: 9, place: :gap_near(1) })?.values()
    == [Placement.gap_at([first, second][wins])]
}
