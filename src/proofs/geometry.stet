part of geometry

// If the triangle ends at `end` in the direction (nx, ny), and the tile begins no sooner than
// (near_x, near_y), which is more than the margin further on, then they aren't near.
proof fn gap_keeps_apart(
  triangle: Triangle,
  tile: Tile,
  grid: Grid,
  nx: Int,
  ny: Int,
  end: Int,
  near_x: Int,
  near_y: Int,
) {
  require nx * triangle.a.x + ny * triangle.a.y <= end
  require nx * triangle.b.x + ny * triangle.b.y <= end
  require nx * triangle.c.x + ny * triangle.c.y <= end
  require begins_after(nx, near_x, tile.x * grid.tile_size, (tile.x + 1) * grid.tile_size)
  require begins_after(ny, near_y, tile.y * grid.tile_size, (tile.y + 1) * grid.tile_size)
  require exceeds(nx * near_x + ny * near_y - end, grid.margin, nx, ny)
  claim not is_near(triangle, tile, grid)

  prove every pair: PointPair { not shows_near(pair, triangle, tile, grid) } by {
    if shows_near(pair, triangle, tile, grid) {
      total = pair.a + pair.b + pair.c
      px = pair.a * triangle.a.x + pair.b * triangle.b.x + pair.c * triangle.c.x
      py = pair.a * triangle.a.y + pair.b * triangle.b.y + pair.c * triangle.c.y

      // The triangle's point is no further on than its furthest corner.
      prove nx * px + ny * py <= total * end
      point_is_after(
        nx,
        near_x,
        tile.x * grid.tile_size,
        (tile.x + 1) * grid.tile_size,
        total,
        pair.x,
      )
      point_is_after(
        ny,
        near_y,
        tile.y * grid.tile_size,
        (tile.y + 1) * grid.tile_size,
        total,
        pair.y,
      )
      too_far(nx, ny, pair.x - px, pair.y - py, nx * near_x + ny * near_y - end, grid.margin, total)
    }
  }
}

// Along one axis, whether `low..=high` begins no sooner than `start`, going the way that `n` does.
spec fn begins_after(n: Int, start: Int, low: Int, high: Int) -> Bool {
  n == 0 or (n > 0 and start <= low) or (n < 0 and high <= start)
}

// Whether `gap` is more than `margin` times the length of (nx, ny).
spec fn exceeds(gap: Int, margin: Int, nx: Int, ny: Int) -> Bool {
  gap > 0 and gap * gap > margin * margin * (nx * nx + ny * ny)
}

proof fn point_is_after(n: Int, start: Int, low: Int, high: Int, total: Int, point: Int) {
  require begins_after(n, start, low, high), total > 0, total * low <= point <= total * high
  claim n * point >= n * start * total
}

// A step is at least as long as its part in any one direction (the Cauchy-Schwarz inequality).
proof fn too_far(nx: Int, ny: Int, dx: Int, dy: Int, gap: Int, margin: Int, total: Int) {
  require exceeds(gap, margin, nx, ny), total > 0, nx * dx + ny * dy >= total * gap
  claim dx * dx + dy * dy > (total * margin) * (total * margin)

  along = nx * dx + ny * dy
  across = nx * dy - ny * dx
  length = nx * nx + ny * ny

  // The step splits into a part along the direction and a part across it.
  prove along * along + across * across == length * (dx * dx + dy * dy)
  square_is_nonnegative(across)
  product_grows(total * gap, total * gap, along, along)
  mul_monotonic(margin * margin * length + 1, gap * gap, total * total)
}

proof fn square_is_nonnegative(n: Int) { claim n * n >= 0 }

proof fn near_tile_is_within_bounds(triangle: Triangle, tile: Tile, grid: Grid) {
  require is_near(triangle, tile, grid)

  spec left = min(triangle.a.x, min(triangle.b.x, triangle.c.x))
  spec right = max(triangle.a.x, max(triangle.b.x, triangle.c.x))
  spec bottom = min(triangle.a.y, min(triangle.b.y, triangle.c.y))
  spec top = max(triangle.a.y, max(triangle.b.y, triangle.c.y))
  spec west = tile.x * grid.tile_size
  spec east = (tile.x + 1) * grid.tile_size
  spec south = tile.y * grid.tile_size
  spec north = (tile.y + 1) * grid.tile_size
  claim west <= right + grid.margin and east >= left - grid.margin
  claim south <= top + grid.margin and north >= bottom - grid.margin

  if west > right + grid.margin { gap_keeps_apart(triangle, tile, grid, 1, 0, right, west, 0) }
  if east < left - grid.margin { gap_keeps_apart(triangle, tile, grid, -1, 0, -left, east, 0) }
  if south > top + grid.margin { gap_keeps_apart(triangle, tile, grid, 0, 1, top, 0, south) }
  if north < bottom - grid.margin {
    gap_keeps_apart(triangle, tile, grid, 0, -1, -bottom, 0, north)
  }
}
