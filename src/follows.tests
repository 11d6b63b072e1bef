import ./samples { notes }

test "a chain closes up when one of it leaves" {
  chain = notes([(2, 1), (3, 2), (4, 3)])
  expect without(chain, 1) == notes([(3, 2), (4, 3)])
  expect without(chain, 2) == notes([(3, 1), (4, 3)])
  expect without(chain, 4) == notes([(2, 1), (3, 2)])
  expect without(chain, 9) == chain
}

test "every follower of the one who left gets the next leader" {
  expect without(notes([(3, 2), (4, 2), (2, 1)]), 2) == notes([(3, 1), (4, 1)])
}

test "a ring shrinks, until nobody is left to follow" {
  expect without(notes([(1, 2), (2, 3), (3, 1)]), 3) == notes([(1, 2), (2, 1)])
  expect without(notes([(1, 2), (2, 1)]), 2) == []
}
