# Notes

## Rules that must always hold
1. No tile that the corridor touches is overlooked, even if it only touches at a corner.
2. A drone is told that it's ready only if it has a verified, current copy of every such tile.
3. A drone that isn't ready is told exactly which legs are uncovered.
4. A tile that's revised during loading is loaded again, if there's time and room.
5. A drone is never told to discard a tile that its route needs, with or without
   `--discard-outdated`. An outdated copy stays until its replacement has arrived, so a drone may
   still hold one on a leg that's uncovered.
6. A drone is never sent a tile that it has no room for.
7. A report is true, whatever the drone's pace. If things go as it assumes, loading takes exactly its
   loads, bytes and discards, and leaves just the legs of its gaps uncovered. (See Known limits.)
8. A check gives no order and uses no try. Apart from the time that it takes, the session goes on as
   it would have.
9. All pages with one number are of one report.
10. With `--discard-outdated`, a drone that's ready within its pad time has no copy left that was
    outdated at the look after its first DONE 0, unless it's of a needed tile whose file has since
    been changed back to match it.
11. A current copy is only ever discarded to make room.
12. The number of tiles that the server has seen never stops it from answering.
13. Once the pad time is up, no new order loads a tile or discards a current copy.
14. A tile whose file is sound throughout is never taken for missing. (See Known limits.)
15. A lost, damaged, repeated, late or stranger's datagram never breaks any of these.

## Other rules
### Routes and tiles
- Each leg has at least one emergency landing spot.
- A tile whose file is missing, empty, unreadable or too large has no current copy, so its legs are
  uncovered even if the drone holds one. The log names one such file for each survey.
- A tile's file may be a symbolic link, but one whose path leaves the folder counts as unreadable, even
  if it comes back in. With `--tiles t`, that includes a link to `../t/v/a`.
- If a file or a link is renamed over a tile during a look, the look goes by the old one or the new.

### Loading
- Tiles are loaded leg by leg, so a drone that's short of time or room gets its earliest legs first.
- Spares make way in the order that the drone listed them.
- If a tile wouldn't fit even with every spare gone, outdated copies that are larger than their
  revisions are replaced first, whichever leg they're on, until it would. If it still wouldn't, it's
  skipped, nothing is discarded for it, and later tiles are loaded.
- A transfer that fails is tried again at once. After three tries of one revision, the tile is given up
  on, and its legs are uncovered. Other contents get three tries of their own, and replace that count.
- A LOAD that's given uses a try, and so does a file that can't be read for one. A wait for a free
  file doesn't, however long it takes, and nor does a LOAD that the pad time cuts off.
- A tile that's revised while it's being sent is finished in the old revision, and then sent again.
- While later legs load, earlier tiles are checked for revisions every 10 seconds. If that and its
  loads are slow, the next waits four times as long as they took. It makes no room for a revision
  that was given up on before the server last began again from the first leg, as after a verdict. So
  a slow drone discards as many spares as a quick one, whether or not it has asked for a report.
- If the pad time runs out while room is being made, the spares that weren't named yet are still held.
  An order that's been given is still repeated if it's lost, and its DONE gets the verdict.
- The verdict comes as soon as nothing more can be loaded. It doesn't wait for a missing tile.

### With `--discard-outdated`
- Outdated spares go even if there's room for them. They go in the drone's order, 128 to a DISCARD,
  with the rest in the last. Once the first DISCARD is given, they all are, even if the pad time runs
  out between two.
- A spare is outdated even if the drone's copy is the newer, or the server's file is half written.
  The log doesn't name a spare's file that can't be read.
- There's one look at the spares in a session, even if it found nothing and DONE 0 comes again. A spare
  that's revised after its file was looked at stays, unless its room is needed.
- The look stops as soon as the pad time is up.

### Checks
- A check is answered between the whole plan and DONE 0, and between a verdict and the next order. If
  that order is lost, it's up to the drone to send its last DONE again, after 10 seconds.
- A plan that DONE 0 would get refused is refused at a check, and from then on. A check that has no
  session, as before the first part of the plan, gets REFUSED 1.
- Any check keeps its session alive, and the pad time runs on. The number 0 isn't a check.
- The latest number gets the same report, even after loading, and lower ones get nothing.
- A report says what loading would do from here if no file changed, every transfer worked, and any
  pad time that's left were enough. Before the first DONE 0, that includes discarding outdated spares.
- A tile that would be left out is a gap on every leg that needs it: once if it's within the leg's own
  margin, and otherwise once for each spot that needs it.
- A gap's reason is the first that's true at that end: the server has no current copy, it wouldn't
  fit with every spare gone, its revision has been tried three times, or the pad time is up.
- A tile that's revised after a verdict, and could be loaded, counts as a load and not as a gap. A
  report never makes a drone ready.

### The log and the exit code
- The line for an uncovered verdict counts each tile once, and its example for each reason is from the
  earliest leg that has any. A check logs no verdict.
- Once the pad time is up, a verdict doesn't wait for a look at the tiles that the drone lacks. Their
  reasons are found after it's sent, and are left out of the log if the server is stopped meanwhile.
  The session's next request waits for that, which takes under a second for 100,000 tiles.
- The exit code is 0 after SIGTERM, 2 for a bad option or folder, and 1 for any other failure.

### Known limits
- A tile that isn't renamed into place can leave a drone ready with a half-written file, or after a
  write through `mmap`, with the old copy.
- A drone can be told that it's ready though a tile was revised after the survey looked at it, and it
  isn't called back. That window is usually under a second, but about a second more for each GB that
  has to be hashed, as when the whole map has just been copied in again.
- Rule 7 has one exception. If a drone has said that it holds more than its capacity, its report goes
  by a load that's over within 10 seconds. A slower one may use its room differently.
- Rule 14 has one too. If a tile's link leads through another link, and that one is replaced twice
  within the microseconds of a look, the look can still find the tile unreadable.
- Whoever can reach the port can read the tiles, and whoever can read a drone's traffic can forge the
  server's answers. Four addresses can take all 256 sessions, and keep every drone out.
- With no memory limit, 256 drones that are each being sent a 16 MiB tile take 4.2 GB.
- All hashes are forgotten when a tile that has to be read wouldn't fit in memory beside them.
- A token that hasn't been used is forgotten after 65,536 later ones. Under a memory limit of less
  than 60 MB, that's about 1,000 for each MB.
