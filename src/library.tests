import system { FakeDisk, FakeLog }
import ./samples { tile, time_to_settle }

with Fs, Disk, FileInfo, FileControl = FakeDisk.new(),
  Hashes = hashes.new(1 << 20),
  Log = FakeLog {}

fn library() -> Library { Library { folder: "tiles" } }

fn edition_of(text: Str) -> Edition {
  Edition { size: u32(text.size), sha256: sha256.sha256(text) }
}

fn surveyed(x: i32) -> Edition? { copy library().survey(Set.of([tile(x)])).get(tile(x)) }

test "a tile is its file, unless that's missing, empty, too large or a folder" {
  Fs.files["tiles/-1_0.tile"] = copy "hills".bytes
  Fs.files["tiles/1_0.tile"] = []
  Fs.files["tiles/2_0.tile"] = List.filled(max_tile_size + 1, u8(1))
  io.make_folders("tiles/3_0.tile")
  expect library().read(tile(-1))
    == Snapshot { edition: edition_of("hills"), bytes: copy "hills".bytes }

  all = Set.of([-1, 0, 1, 2, 3].map(x => tile(i32(x))))
  expect library().survey(all) == Map.of_pairs([(tile(-1), edition_of("hills"))])
  expect Log.line.calls.size == 1

  expect library().size(tile(-1)) == 5
  for x in 0..=3 { expect library().size(tile(i32(x))) fails io.Error { .. } }
}

test "a revision is noticed, even if it keeps the file's size and time" {
  io.make_folders("tiles")
  for text in ["hills", "lakes", "roads"] {
    io.open_to_write("tiles/0_0.tile").write_at(0, text)
    file_details.set_times("tiles/0_0.tile", FileTime.from_seconds(0), FileTime.from_seconds(0))
    _ = tasks.sleep(each(0s, time_to_settle))
    expect surveyed(0) == edition_of(text)
  }

  io.remove("tiles/0_0.tile")
  expect surveyed(0) is none
}

test "a revision is noticed when the whole folder is swapped for one that's just as old" {
  Fs.files["tiles/0_0.tile"] = copy "hills".bytes
  Fs.files["next/0_0.tile"] = copy "lakes".bytes
  _ = tasks.sleep(time_to_settle)
  expect surveyed(0) == edition_of("hills")

  io.rename("tiles", "past")
  io.rename("next", "tiles")
  expect surveyed(0) == edition_of("lakes")
}

test "a file that's rewritten as it's read is read again, and doesn't count as missing" {
  io.make_folders("tiles")
  io.save("tiles/0_0.tile", "a")
  file = io.open_to_write("tiles/0_0.tile")
  (_, edition) = simulate(
    only: [],
    () => tasks.all(
      () => for text in ["bb", "ccc", "dddd"] { file.write_at(0, text) },
      () => surveyed(0),
    ),
  )

  expect ["a", "bb", "ccc", "dddd"].any(text => edition == edition_of(text))
}

// How a real system fails to find a file, when a link is replaced as it's being followed, or the
// server has too many open.
type Hiccup = stat_denied | open_denied | open_missing | stat_too_many | open_too_many
type Hiccups = List<Hiccup> where it.size <= 8

fn suffer(hiccups: [Hiccup]) {
  for hiccup in hiccups {
    match hiccup {
      :stat_denied => FileInfo.stat.answer_next(:failed(:denied))
      :open_denied => Disk.open.answer_next(:failed(:denied))
      :open_missing => Disk.open.answer_next(:failed(:missing))
      :stat_too_many => FileInfo.stat.answer_next(:failed(:too_many))
      :open_too_many => Disk.open.answer_next(:failed(:too_many))
    }
  }
}

test "a sound file is found, whatever happens on the way to it" (hiccups: Hiccups) {
  io.make_folders("tiles")
  io.save("tiles/0_0.tile", "hills")
  suffer(hiccups)
  match each(0..3) {
    0 => expect library().edition(tile(0)) == edition_of("hills")
    1 => expect library().read(tile(0)).edition == edition_of("hills")
    else => expect library().size(tile(0)) == 5
  }
}

test "a file that's denied is believed after two looks if it has settled, and otherwise after 20" {
  (age, looks) = each((time_to_settle, 2), (0s, 20))
  io.make_folders("tiles")
  io.save("tiles/0_0.tile", "hills")
  _ = tasks.sleep(age)

  suffer(List.filled(looks - 1, Hiccup.open_denied))
  expect library().size(tile(0)) == 5
  suffer(List.filled(looks, Hiccup.open_denied))
  expect library().size(tile(0)) fails io.Error { reason: :denied, .. }
}

test "a file that has settled is only read once" {
  io.make_folders("tiles")
  io.save("tiles/0_0.tile", "hills")
  _ = tasks.sleep(time_to_settle)
  expect surveyed(0) == edition_of("hills")
  opened = Disk.open.calls.size
  expect opened > 0
  expect surveyed(0) == edition_of("hills") and Disk.open.calls.size == opened
}

test "drones that ask about a settled file at once don't each read it" {
  Fs.files["tiles/0_0.tile"] = copy "hills".bytes
  _ = tasks.sleep(time_to_settle)
  expect tasks.map_index(64, _ => surveyed(0)).all(edition => edition == edition_of("hills"))
  expect Disk.open.calls.size == 1
}

type Column = Int where 0 <= it <= 3
type Milliseconds = Int where 0 <= it <= 30
data Visit { delay: Milliseconds, columns: List<Column> }
type Visits = List<Visit> where it.size <= 8

// The first round is as after a restart, and the second as after a new release of the map.
test "however surveys overlap, they're right, and each revision is read just once" (
  visits: Visits,
) {
  io.make_folders("tiles")
  for release in ["old", "new"] {
    for x in 0..=3 { io.save("tiles/{x}_0.tile", "{release} {x}") }
    _ = tasks.sleep(time_to_settle)

    opened = Disk.open.calls.size
    _ = tasks.map(visits, visit => {
      _ = tasks.sleep(Duration.from_ms(visit.delay))
      expected = Map.of(visit.columns, x => (tile(i32(x)), edition_of("{release} {x}")))
      expect library().survey(Set.of(expected.keys())) == expected
    })

    expect Disk.open.calls.size - opened == Set.of(visits.flat_map(visit => visit.columns)).size
  }
}

test "a survey that's stopped doesn't hold up another that's waiting for the same file" {
  Fs.files["tiles/0_0.tile"] = copy "hills".bytes
  _ = tasks.sleep(time_to_settle)
  patience = 1ms * each(0..10)
  (_, edition) = tasks.all(
    () => {
      _ = tasks.limit_waits(patience, () => surveyed(0) catch NoAnswer(_) { none })
    },
    () => surveyed(0),
  )

  expect edition == edition_of("hills")
}

test "a survey that's stopped as it reads a file doesn't take that tile for missing" {
  Fs.files["tiles/0_0.tile"] = copy "hills".bytes
  expect tasks.limit_waits(1ms, () => surveyed(0)) fails NoAnswer {}
  expect Log.line never called
}

test "whenever it's stopped, the library gives the right answer or none at all" {
  for x in 0..2 { Fs.files["tiles/{x}_0.tile"] = copy "hills".bytes }
  _ = tasks.sleep(each(0s, time_to_settle))
  (patience, is_survey) = (1ms * each(0..20), each(true, false))
  are_right = tasks.map_index(2, _ => {
    tasks.limit_waits(patience, () => finds_hills(is_survey)) catch NoAnswer(_) { true }
  })

  expect not are_right.has(false)
}

fn finds_hills(is_survey: Bool) -> Bool {
  if is_survey {
    return library().survey(Set.of([tile(0), tile(1)])).size == 2
  }

  library().read(tile(0)).edition == edition_of("hills")
}
