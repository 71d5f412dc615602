// A server that's short of open files, through the real main. test/files.stet has a real shortage.
import server/scenarios { write_file }
import ./drone { Report }
import ./scene { contents, drone_through, finish, page, path, run_until, send_plan, with_tiles }

with scenarios

fn run_short_of_files() {
  for _ in 0..50 { Disk.open.answer_next(:failed(:too_many)) }
}

test "a long shortage of open files only delays a report, the look at spares, a load or a verdict" {
  with_tiles([], discard_outdated: true, () => {
    for tile in [(0, 0), (1, 0), (5, 5)] { write_file(path(tile), contents(1000)) }
    var drone = drone_through([0, 1])
    drone.tiles = Map.of_pairs([((5, 5), contents(1000, "old")), ((0, 0), contents(1000))])
    send_plan(edit drone)
    run_short_of_files()
    expect page(drone, 1) == Report { loads: 1, bytes: 1000, discards: 1 }
    for order in 1..=2 {
      run_short_of_files()
      run_until(edit drone, it => it.order == u32(order))
    }

    run_short_of_files()
    expect finish(edit drone) == :ready and drone.discards == [(5, 5)] and drone.loads == [(1, 0)]
  })
}
