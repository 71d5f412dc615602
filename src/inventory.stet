// What one drone holds, and how to make room on it.
import ./corridor { Corridor, needs }
import ./coverage { Edition, Editions }
import ./geometry { Tile }
import ./declared { Holdings, after_discards, after_load, used_bytes }

pub data Spare { tile: Tile, edition: Edition }

pub type Inventory {
  pub readonly corridor: Corridor,
  pub readonly capacity: Size,            // in bytes
  pub readonly needed: Editions = Map(),  // its copies of the corridor's tiles, current or not
  pub readonly spare: List<Spare> = [],   // its other tiles, of which the last is the first to go
  needed_bytes: Int = 0,
  spare_bytes: Int = 0,
  pub readonly held: ProofOnly<Holdings>,  // the storage that the other fields describe
}
  claim every tile: Tile {
    @needed.get(tile) == if @corridor.tiles.has(tile) { @held.get(tile) } else { none }
  }
  claim every spare in @spare { @held.get(spare.tile) == spare.edition }
  claim every tile: Tile {
    if @held.has(tile) { @corridor.tiles.has(tile) or has_spare(@spare, tile) }
  }
  claim are_distinct(@spare)
  claim @needed_bytes + @spare_bytes == used_bytes(@held)
  claim every spare in @spare { not @corridor.tiles.has(spare.tile) }
  claim @needed_bytes == @needed.values().sum(edition => edition.size)
  claim @spare_bytes == @spare.sum(spare => spare.edition.size)

spec fn are_distinct(spare: [Spare]) -> Bool {
  every later in 0..spare.size {
    every earlier in 0..later { spare[earlier].tile != spare[later].tile }
  }
}

spec fn has_spare(spare: [Spare], tile: Tile) -> Bool {
  any each in spare { each.tile == tile }
}

// `held` begins with the tiles that the drone would rather lose.
pub fn Inventory.new(take corridor: Corridor, capacity: Size, held: Editions) -> Inventory {
  claim identical(result.corridor, old corridor) and result.capacity == capacity
  claim identical(result.held, SpecMap.of(held))

  var needed: Editions = Map(), spare = List<Spare>()
  for tile, edition in held {
    // Each spare is a tile that has been passed, so the next one is new.
    invariant every each in spare {
      not _rest.has(each.tile) and held.get(each.tile) == each.edition
    }

    invariant are_distinct(spare)  // so discarding one leaves the others held
    invariant every each: Tile {
      needed.get(each)
        == if corridor.tiles.has(each) and not _rest.has(each) { held.get(each) } else { none }
    }

    invariant needed.values().sum(each => each.size)
        + spare.sum(each => each.edition.size)
        + used_bytes(_rest)
      == used_bytes(SpecMap.of(held))

    if corridor.tiles.has(tile) {
      needed[tile] = edition
    } else {
      spare.push(Spare { tile, edition })
    }
  }

  spare.reverse()
  needed_bytes = needed.values().sum(edition => Int(edition.size))
  spare_bytes = spare.sum(each => Int(each.edition.size))
  Inventory {
    corridor,
    capacity,
    needed,
    spare,
    needed_bytes,
    spare_bytes,
    held: proof_only(SpecMap.of(held)),
  }
}

// The bytes that the corridor's tiles would take, with a copy of this size in place of any old one.
pub spec fn Inventory.needed_with(self, tile: Tile, size: Int) -> Int {
  replaced = if @needed.has(tile) { @needed[tile].size } else { 0 }
  @needed.values().sum(edition => edition.size) - replaced + size
}

pub spec fn Inventory.has_room(self, tile: Tile, size: Int) -> Bool {
  @needed_with(tile, size) + @spare.sum(spare => spare.edition.size) <= @capacity
}

// Whether it would fit once all the spare tiles had gone.
pub fn Inventory.could_fit(self, tile: Tile, size: u32) -> Bool {
  claim result == (@needed_with(tile, size) <= @capacity)

  size <= @room_for(tile) + @spare_bytes
}

fn Inventory.room_for(self, tile: Tile) -> Int {
  @capacity - @needed_bytes - @spare_bytes + @size_of(tile)
}

pub fn Inventory.size_of(self, tile: Tile) -> u32 {
  if @needed.get(tile) is some(edition) { edition.size } else { 0 }
}

// Returns the spares that are next to go for this tile to fit, and counts them as gone. It stops at
// `max_count`, so more may have to follow.
pub fn Inventory.remove_next_spares(
  edit self,
  tile: Tile,
  size: u32,
  max_count: Size = Size.largest(),
) -> List<Tile> {
  proved require @corridor.tiles.has(tile), @could_fit(tile, size)
  claim identical(self, Inventory {
    ..old self,
    spare: @spare,
    spare_bytes: @spare_bytes,
    held: @held,
  })

  claim identical(@held, after_discards(old @held, result))

  // **No needed tile is discarded,** not even an outdated copy.
  claim every gone in result {
    every leg in @corridor.route { not needs(leg, gone, @corridor.grid) }
  }

  // **There's room,** unless the result is full, and every tile that's counted as gone is in it.
  claim result.size <= max_count
  claim if result.size < max_count { @has_room(tile, size) }
  claim every edition: Edition {
    if result.size < max_count and edition.size == size {
      used_bytes(after_load(@held, tile, edition)) <= @capacity
    }
  }

  claim @spare.size + result.size == old @spare.size and @spare.is_prefix_of(old @spare)
  claim every at, gone in result { gone == (old @spare)[old @spare.size - 1 - at].tile }
  claim if (old self).has_room(tile, size) { result.is_empty() }

  var discarded = List<Tile>()
  while @room_for(tile) < size and discarded.size < max_count {
    spare = @spare.pop() else panic("it fits without the spare tiles")
    @spare_bytes -= spare.edition.size
    @held = proof_only(@held.without(spare.tile))
    discarded.push(spare.tile)
  }

  discarded
}

// Returns the spare tiles that are among these, in the drone's order, and counts them as gone.
pub fn Inventory.remove_spares(edit self, tiles: Set<Tile>) -> List<Tile> {
  claim identical(self, Inventory {
    ..old self,
    spare: @spare,
    spare_bytes: @spare_bytes,
    held: @held,
  })

  claim identical(@held, after_discards(old @held, result))

  // **No needed tile is discarded,** even if it's among them.
  claim every gone in result {
    every leg in @corridor.route { not needs(leg, gone, @corridor.grid) }
  }

  // The rest of them all go, and nothing else does.
  claim every gone in result { tiles.has(gone) }
  claim every tile: Tile {
    @held.get(tile)
      == if tiles.has(tile) and not @corridor.tiles.has(tile) {
        none
      } else {
        (old @held).get(tile)
      }
  }

  var discarded = List<Tile>(), kept = List<Spare>()
  while @spare.pop() is some(spare) {
    invariant @spare.is_prefix_of(old @spare)
    invariant identical(@held, after_discards(old @held, discarded))
    invariant every gone in discarded { tiles.has(gone) and not @corridor.tiles.has(gone) }
    invariant every each in @spare { @held.get(each.tile) == each.edition }

    invariant every each in kept {
      @held.get(each.tile) == each.edition
        and not tiles.has(each.tile)
        and not @corridor.tiles.has(each.tile)
        and not has_spare(@spare, each.tile)
    }

    invariant are_distinct(kept)
    invariant every tile: Tile {
      @held.get(tile) == (old @held).get(tile)
        or (not @held.has(tile) and tiles.has(tile) and not @corridor.tiles.has(tile))
    }

    invariant every tile: Tile {
      if @held.has(tile) {
        @corridor.tiles.has(tile) or has_spare(@spare, tile) or has_spare(kept, tile)
      }
    }

    invariant @needed_bytes + @spare_bytes == used_bytes(@held)
    invariant @spare_bytes
      == @spare.sum(each => each.edition.size) + kept.sum(each => each.edition.size)

    if tiles.has(spare.tile) {
      @spare_bytes -= spare.edition.size
      @held = proof_only(@held.without(spare.tile))
      discarded.push(spare.tile)
    } else {
      kept.push(spare)
    }
  }

  kept.reverse()
  @spare = kept
  discarded
}

// Records what the drone says that it now holds of one of the corridor's tiles.
pub fn Inventory.record(edit self, tile: Tile, stored: Edition?) {
  proved require @corridor.tiles.has(tile)
  claim identical(@corridor, old @corridor)
  claim identical(@held, after_load(old @held, tile, stored))
  claim @needed.get(tile) == stored
  claim every other: Tile {
    other == tile or @needed.get(other) == (old @needed).get(other)
  }

  @needed_bytes -= @size_of(tile)
  @held = proof_only(after_load(@held, tile, stored))
  if stored is some(edition) {
    @needed[tile] = edition
    @needed_bytes += edition.size
  } else {
    _ = @needed.swap_remove(tile)
  }
}
