import sha256
import ./coverage { Edition }
import ./drone { Drone }
import ./geometry { Tile }
import ./samples { point }

fn sample() -> Drone {
  Drone {
    pad_seconds: 90,
    capacity: 5,
    start: (-1, 2),
    legs: [
      drone.Leg { to: (3, 4), spots: [(5, 6), (7, -8)] },
      drone.Leg { to: (9, 0), spots: [(9, 0)] },
    ],
    tiles: Map.of_pairs([((-2, 1), copy "hills".bytes)]),
  }
}

test "each leg begins where the last one ended" {
  expect parse(sample().plan()) == Plan {
    pad_time: 90s,
    capacity: 5,
    route: [
      Leg { from: point(-1, 2), to: point(3, 4), spots: [point(5, 6), point(7, -8)] },
      Leg { from: point(3, 4), to: point(9, 0), spots: [point(9, 0)] },
    ],
    held: Map.of_pairs([
      (Tile { x: -2, y: 1 }, Edition { size: 5, sha256: sha256.sha256("hills") }),
    ]),
  }
}

test "a plan that's cut short, or runs on, is refused" {
  bytes = sample().plan()
  for size in 0..bytes.size { expect parse(bytes[..size]) fails :bad_plan }
  expect parse(concat([bytes, [0]])) fails :bad_plan
}

test "a plan that makes no sense is refused" {
  odd = each(
    Drone { ..sample(), pad_seconds: 0 },
    Drone { ..sample(), pad_seconds: 3601 },
    Drone { ..sample(), capacity: 4 },
    Drone { ..sample(), start: (30_000_001, 0) },
    Drone { ..sample(), start: (0, -30_000_001) },
    Drone { ..sample(), legs: [] },
    Drone { ..sample(), legs: [drone.Leg { to: (1, 1), spots: [] }] },
  )
  expect parse(odd.plan()) fails :bad_plan
}

test "a tile can't be listed twice" {
  bytes = Drone { ..sample(), capacity: 100 }.plan()
  entry = bytes.last_items(44)
  expect parse(concat([bytes[..bytes.size - 48], [0, 0, 0, 2], entry, entry])) fails :bad_plan
}

test "a plan's lists have limits" {
  leg = sample().legs[0]
  expect parse(Drone { ..sample(), legs: List.filled(512, leg) }.plan()).route.size == 512
  expect parse(Drone { ..sample(), legs: List.filled(513, leg) }.plan()) fails :too_large

  bytes = sample().plan()
  expect parse(concat([bytes[..bytes.size - 48], u32(100_001).be_bytes()])) fails :too_large
}

test "the capacity may be as much as 2^56" {
  bytes = sample().plan()
  expect parse(concat([bytes[..2], u64(1 << 56).be_bytes(), bytes[10..]])).capacity == 1 << 56
  expect parse(concat([bytes[..2], u64((1 << 56) + 1).be_bytes(), bytes[10..]])) fails :bad_plan
}
