import ./samples { notes }

test "a chain closes up when one of it leaves" {
  chain = notes([(2, 1), (3, 2), (4, 3)])
  expect without(chain, 1) == notes([(3, 2), (4, 3)])
  expect without(chain, 2) == notes([(3, 1), (4, 3)])
  expect without(chain, 4) == notes([(2, 1), (3, 2)])
  expect without(chain, 9) == chain
}

test "every follower of the one who left gets the next leader" {
  expect without(notes([(3, 2), (4, 2), (2, 1)]), 2) == notes([(3, 1), (4, 1)])
}

test "a ring shrinks, until nobody is left to follow" {
  expect without(notes([(1, 2), (2, 3), (3, 1)]), 3) == notes([(1, 2), (2, 1)])
  expect without(notes([(1, 2), (2, 1)]), 2) == []
}

test "a newcomer restores the chain that someone left, anywhere in a line and in either direction" {
  file = each([1, 2, 3, 4], [4, 3, 2, 1])
  chain = notes([(2, 1), (3, 2), (4, 3)]) + notes(each([], [(1, 8), (9, 4)], [(1, 4)]))
  student = each(1, 2, 3, 4)
  restored = with_newcomer(without(chain, student), file, student)
  expect restored.size == chain.size and chain.all(note => restored.has(note))
}

test "a newcomer gets no note unless the neighbors follow one another" {
  elsewhere = notes([(1, 8), (2, 9)])
  expect with_newcomer(
    elsewhere,
    each<List<Student>>([5, 1, 2], [1, 5, 2], [1, 2, 5], [1, 5], [5]),
    5,
  ) == elsewhere
}
