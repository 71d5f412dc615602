import ./samples { corridor_through, edition, editions, tile }

// The legs need tiles 0 to 1, 1 to 3, and 3 to 4.
fn verdict(held: Editions, current: Editions) -> Verdict {
  judge(corridor_through([0, 1, 3, 4]), held, current)
}

fn all_five() -> Editions { editions([5, 5, 5, 5, 5]) }

expect verdict(all_five(), all_five()) == :ready
expect verdict(editions([5, 5, 5, 5]), all_five()) == :uncovered([2])

test "a copy that differs uncovers every leg that needs it" {
  var held = all_five()
  held[tile(1)] = each(edition(5, revision: 2), edition(6))
  expect verdict(held, all_five()) == :uncovered([0, 1])
}

test "a tile that the server lacks can't be current" {
  expect verdict(all_five(), editions([5, 5, 5, 5])) == :uncovered([2])
  expect verdict(Map(), Map()) == :uncovered([0, 1, 2])
}
