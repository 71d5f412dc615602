import ./samples { edition, tile }

test "an edition is given up on at its third try, and another starts again" {
  (first, second) = (edition(1), edition(1, revision: 2))
  var tries = Tries()
  for _ in 0..3 {
    expect not tries.has_given_up(tile(0), first)
    tries.add(tile(0), first)
  }

  expect tries.has_given_up(tile(0), first)
  expect not tries.has_given_up(tile(0), second) and not tries.has_given_up(tile(1), first)

  tries.add(tile(0), second)
  expect not tries.has_given_up(tile(0), first) and not tries.has_given_up(tile(0), second)
}

test "a copy of what's been given up on leaves out a tile with a try left" {
  var tries = Tries()
  for x in [0, 0, 0, 1, 1] { tries.add(tile(i32(x)), edition(1)) }
  given_up = tries.only_given_up()
  expect given_up.has_given_up(tile(0), edition(1)) and not given_up.has_tried(tile(1))
}
