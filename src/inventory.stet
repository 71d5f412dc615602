// What one drone holds, and how to make room on it.
import ./corridor { Corridor, needs }
import ./coverage { Edition, Editions }
import ./geometry { Tile }
import ./reports { Holdings, after_discards, after_load, used_bytes }

pub data Spare { tile: Tile, edition: Edition }

pub type Inventory {
  pub readonly corridor: Corridor,
  pub readonly capacity: Size,            // in bytes
  pub readonly needed: Editions = Map(),  // its copies of the corridor's tiles, current or not
  pub readonly spare: List<Spare> = [],   // its other tiles, of which the last is the first to go
  needed_bytes: Int = 0,
  spare_bytes: Int = 0,
  pub readonly held: ProofOnly<Holdings>,  // the storage that the other fields describe
}
  claim every tile: Tile {
    @needed.get(tile) == if @corridor.tiles.has(tile) { @held.get(tile) } else { none }
  }
  claim every spare in @spare { @held.get(spare.tile) == spare.edition }
  claim every tile: Tile {
    if @held.has(tile) { @corridor.tiles.has(tile) or has_spare(@spare, tile) }
  }
  claim are_distinct(@spare)
  claim @needed_bytes + @spare_bytes == used_bytes(@held)
  claim every spare in @spare { not @corridor.tiles.has(spare.tile) }
  claim @needed_bytes == @needed.values().sum(edition => edition.size)
  claim @spare_bytes == @spare.sum(spare => spare.edition.size)

spec fn are_distinct(spare: [Spare]) -> Bool {
  every later in 0..spare.size {
    every earlier in 0..later { spare[earlier].tile != spare[later].tile }
  }
}

spec fn has_spare(spare: [Spare], tile: Tile) -> Bool {
  any each in spare { each.tile == tile }
}

// `held` begins with the tiles that the drone would rather lose.
pub fn Inventory.new(take corridor: Corridor, capacity: Size, held: Editions) -> Inventory {
  claim identical(result.corridor, old corridor) and result.capacity == capacity
  claim identical(result.held, SpecMap.of(held))

  var needed: Editions = Map(), spare = List<Spare>()
  for tile, edition in held {
    invariant every each: Tile {
      needed.get(each)
        == if corridor.tiles.has(each) and not _rest.has(each) { held.get(each) } else { none }
    }

    invariant needed.values().sum(each => each.size)
        + spare.sum(each => each.edition.size)
        + used_bytes(_rest)
      == used_bytes(SpecMap.of(held))

    if corridor.tiles.has(tile) {
      needed[tile] = edition
    } else {
      spare.push(Spare { tile, edition })
    }
  }

  spare.reverse()
  needed_bytes = needed.values().sum(edition => Int(edition.size))
  spare_bytes = spare.sum(each => Int(each.edition.size))
  Inventory {
    corridor,
    capacity,
    needed,
    spare,
    needed_bytes,
    spare_bytes,
    held: proof_only(SpecMap.of(held)),
  }
}

// The bytes that the corridor's tiles would take, with a copy of this size in place of any old one.
pub spec fn Inventory.needed_with(self, tile: Tile, size: Int) -> Int {
  replaced = if @needed.has(tile) { @needed[tile].size } else { 0 }
  @needed.values().sum(edition => edition.size) - replaced + size
}

pub spec fn Inventory.has_room(self, tile: Tile, size: Int) -> Bool {
  @needed_with(tile, size) + @spare.sum(spare => spare.edition.size) <= @capacity
}

// Whether it would fit once all the spare tiles had gone.
pub fn Inventory.could_fit(self, tile: Tile, size: u32) -> Bool {
  claim result == (@needed_with(tile, size) <= @capacity)

  size <= @room_for(tile) + @spare_bytes
}

fn Inventory.room_for(self, tile: Tile) -> Int {
  @capacity - @needed_bytes - @spare_bytes + @size_of(tile)
}

pub fn Inventory.size_of(self, tile: Tile) -> u32 {
  if @needed.get(tile) is some(edition) { edition.size } else { 0 }
}

// Returns the tiles that the drone has to discard, and counts them as gone.
pub fn Inventory.make_room(edit self, tile: Tile, size: u32) -> List<Tile> {
  proved require @corridor.tiles.has(tile), @could_fit(tile, size)
  claim identical(self, Inventory {
    ..old self,
    spare: @spare,
    spare_bytes: @spare_bytes,
    held: @held,
  })

  claim identical(@held, after_discards(old @held, result))

  // **No needed tile is discarded,** not even an outdated copy.
  claim every gone in result {
    every leg in @corridor.route { not needs(leg, gone, @corridor.grid) }
  }

  // **There's room,** and every tile that's counted as gone is in the result.
  claim @has_room(tile, size)
  claim every edition: Edition {
    if edition.size == size { used_bytes(after_load(@held, tile, edition)) <= @capacity }
  }

  claim @spare.size + result.size == old @spare.size and @spare.is_prefix_of(old @spare)
  claim every at, gone in result { gone == (old @spare)[old @spare.size - 1 - at].tile }
  claim if (old self).has_room(tile, size) { result.is_empty() }

  var discarded = List<Tile>()
  while @room_for(tile) < size {
    spare = @spare.pop() else panic("it fits without the spare tiles")
    @spare_bytes -= spare.edition.size
    @held = proof_only(@held.without(spare.tile))
    discarded.push(spare.tile)
  }

  discarded
}

pub spec fn is_outdated(held: Holdings, current: Editions, tile: Tile) -> Bool {
  held.get(tile) is some(its) and current.get(tile) is some(ours) and its != ours
}

// Returns the spare tiles that are outdated, in the drone's order, and counts them as gone. A tile
// that `current` lacks may have come from another depot, so it stays.
pub fn Inventory.remove_outdated(edit self, current: Editions) -> List<Tile> {
  claim identical(self, Inventory {
    ..old self,
    spare: @spare,
    spare_bytes: @spare_bytes,
    held: @held,
  })

  claim identical(@held, after_discards(old @held, result))

  // **No needed tile is discarded, and no current copy.**
  claim every gone in result {
    every leg in @corridor.route { not needs(leg, gone, @corridor.grid) }
  }

  claim every gone in result { is_outdated(old @held, current, gone) }

  // **No outdated spare is left,** and every other copy is.
  claim every tile: Tile {
    if is_outdated(old @held, current, tile) and not @corridor.tiles.has(tile) {
      not @held.has(tile)
    } else {
      @held.get(tile) == (old @held).get(tile)
    }
  }

  var discarded = List<Tile>(), kept = List<Spare>()
  while @spare.pop() is some(spare) {
    invariant @spare.is_prefix_of(old @spare)
    invariant identical(@held, after_discards(old @held, discarded))
    invariant every gone in discarded {
      is_outdated(old @held, current, gone) and not @corridor.tiles.has(gone)
    }

    invariant every each in @spare { @held.get(each.tile) == each.edition }
    invariant every each in kept {
      @held.get(each.tile) == each.edition
        and not is_outdated(@held, current, each.tile)
        and not @corridor.tiles.has(each.tile)
        and not has_spare(@spare, each.tile)
    }

    invariant are_distinct(kept)
    invariant every tile: Tile {
      @held.get(tile) == (old @held).get(tile)
        or (not @held.has(tile) and is_outdated(old @held, current, tile))
    }

    invariant every tile: Tile {
      if @corridor.tiles.has(tile) {
        @held.get(tile) == (old @held).get(tile)
      } else {
        not @held.has(tile) or has_spare(@spare, tile) or has_spare(kept, tile)
      }
    }

    invariant @needed_bytes + @spare_bytes == used_bytes(@held)
    invariant @spare_bytes
      == @spare.sum(each => each.edition.size) + kept.sum(each => each.edition.size)

    if current.get(spare.tile) is some(edition) and edition != spare.edition {
      @spare_bytes -= spare.edition.size
      @held = proof_only(@held.without(spare.tile))
      discarded.push(spare.tile)
    } else {
      kept.push(spare)
    }
  }

  kept.reverse()
  @spare = kept
  discarded
}

// Records what the drone says that it now holds of one of the corridor's tiles.
pub fn Inventory.record(edit self, tile: Tile, stored: Edition?) {
  proved require @corridor.tiles.has(tile)
  claim identical(@corridor, old @corridor)
  claim identical(@held, after_load(old @held, tile, stored))
  claim @needed.get(tile) == stored
  claim every other: Tile {
    other == tile or @needed.get(other) == (old @needed).get(other)
  }

  @needed_bytes -= @size_of(tile)
  @held = proof_only(after_load(@held, tile, stored))
  if stored is some(edition) {
    @needed[tile] = edition
    @needed_bytes += edition.size
  } else {
    _ = @needed.swap_remove(tile)
  }
}
