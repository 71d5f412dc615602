// What a drone is sent, told to discard and told at the end, through the real main.
import server/scenarios { wait }
import ./drone { Drone }
import ./scene { drone_through, finish, run_until, with_tiles }

with scenarios

fn text_of(drone: Drone, x: Int) -> Text? {
  drone.tiles.get((x, 0)).map(bytes => bytes.utf8_lossy())
}

fn columns(tiles: [drone.Xy]) -> List<Int> { tiles.map(tile => tile.0) }

// No two of its fragments are alike.
fn terrain(size: Int, name: Str = "hill") -> Text {
  List.filled_by(size / 4 + 1, i => "{name} {i}").join(",").first_bytes(size)
}

test "only missing and outdated tiles are sent" {
  with_tiles(["a", "b", "c", "d"], () => {
    var drone = drone_through([0, 2], holding: [(0, "a"), (1, "old"), (3, "old")])
    expect finish(edit drone) == :ready
    expect columns(drone.loads) == [1, 2] and drone.discards.is_empty()
    expect text_of(drone, 1) == "b" and text_of(drone, 2) == "c" and text_of(drone, 3) == "old"
  })
}

test "a tile of any size arrives whole" {
  text = terrain(each(1, 1023, 1024, 1025, 32 * 1024, 32 * 1024 + 1))
  with_tiles([text], () => {
    var drone = drone_through([0, 0])
    expect finish(edit drone) == :ready and text_of(drone, 0) == text
  })
}

test "spare tiles make way, and needed ones don't" {
  with_tiles(["aa", "bb", "cc"], () => {
    held = [(2, "xx"), (7, "yy"), (0, "aa"), (8, "zz")]
    var drone = Drone { ..drone_through([0, 2], holding: held), capacity: 8 }
    expect finish(edit drone) == :ready and columns(drone.discards) == [7]
  })
}

test "a drone that's too small gets its earliest legs, and loses nothing in vain" {
  with_tiles(["aa", "bb", "cccc", "dd"], () => {
    var drone = Drone { ..drone_through([0, 1, 2, 3], holding: [(9, "z")]), capacity: 7 }
    expect finish(edit drone) == :uncovered([1, 2])
    expect columns(drone.loads) == [0, 1, 3] and drone.discards.is_empty()
  })
}

test "a copy that's stored badly is sent again, three times in all" {
  with_tiles(["a", "b"], () => {
    var lucky = Drone { ..drone_through([0, 0]), bad_writes: 2 }
    expect finish(edit lucky, "lucky") == :ready and lucky.loads.size == 3

    var broken = Drone { ..drone_through([0, 0]), bad_writes: 9 }
    expect finish(edit broken, "broken") == :uncovered([0]) and broken.loads.size == 3
  })
}

test "when the pad time is up, the drone hears which legs are left" {
  with_tiles(["a", "b", "c", "d"], () => {
    var drone = Drone { ..drone_through([0, 1, 2, 3], holding: [(2, "old")]), pad_seconds: 10 }
    run_until(edit drone, it => it.loads.size == 3)
    wait(10s)
    expect finish(edit drone) == :uncovered([1, 2])
    expect drone.loads.size == 3 and text_of(drone, 2) == "old"
  })
}
