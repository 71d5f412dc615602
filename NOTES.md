# Notes

## Open questions about the spec
None.

## Rules that must always hold
1. No tile that the corridor touches is overlooked, even if it only touches at a corner.
2. A drone is told that it's ready only if it has a verified, current copy of every such tile.
3. A drone that isn't ready is told exactly which legs are uncovered.
4. A tile that's revised during loading is loaded again, if there's time and room.
5. A drone is never told to discard a tile that its route needs, even if its copy is outdated.
6. A drone is never sent a tile that it has no room for.
7. A report is true, whatever the drone's pace. If things go as it assumes, loading takes exactly its
   loads, bytes and discards, and leaves just the legs of its gaps uncovered. (The last line under
   Checks has the one exception.)
8. A check gives no order and uses no try. Apart from the time that it takes, the session goes on as
   it would have.
9. All pages with one number are of one report.
10. With `--discard-outdated`, a drone that's ready within its pad time has no copy left that was
    outdated at the look after its first DONE 0. A needed tile that's since been changed back to the
    drone's copy is current again, and stays by rule 5.
11. A current copy is only ever discarded to make room.
12. The number of tiles that the server has seen never stops it from answering.
13. Once the pad time is up, no new order loads a tile or discards a current copy.
14. A tile whose file is sound throughout is never taken for missing.
15. A lost, damaged, repeated, late or stranger's datagram never breaks any of these.

## Other rules
### Routes, tiles and limits
- The drone names the emergency landing spots, as part of its route, and at least one for each leg.
- A path to a spot is straight, and may begin at any point of the leg, and not just at its ends.
- Tiles are files in a folder, and the operator revises a tile by replacing its file. A copy is
  current if it has the same size and SHA-256 as that file.
- Tiles have to be renamed into place. A file that's half written is sent as a revision, and its
  drone is ready. A write through `mmap` may leave the file's times alone, and then drones are ready
  with the old copy.
- A verdict or a report rests on one survey, which looks at the tiles one by one. So a drone can be
  told that it's ready though a tile was revised after its look. That's usually under a second, but
  about a second more for each GB that has to be hashed, as when the whole map has just been copied
  in again.
- Drones don't sign in. Whoever can reach the port can read the tiles, and whoever can read a
  drone's traffic can forge the server's answers. Four addresses can take all 256 sessions, and keep
  every drone out.
- Each session holds the tile that it's sending, so 256 drones with 16 MiB tiles take 4.2 GB. Under
  a smaller limit, sessions that don't fit end, and their drones have to begin again.
- All hashes are forgotten when a tile that has to be read wouldn't fit in memory beside them.
- A token that hasn't been used is forgotten after 65,536 later ones. Under a memory limit of less
  than 60 MB, that's about 1,000 for each MB.

### Loading
- Tiles are loaded leg by leg, so a drone that's short of time or room gets its earliest legs first.
- If a tile doesn't fit, outdated copies that are larger than their revisions are replaced first,
  whichever leg they're on, until it does.
- A tile that still can't fit is skipped, nothing is discarded for it, and later tiles are loaded.
- A transfer that fails is tried again at once.
- While later legs load, earlier tiles are checked for revisions every 10 seconds. If that check and
  its loads are slow, the next waits four times as long as they took. It makes no room for a revision
  that was given up on before the server last began again from the first leg, as after a verdict. So
  a slow drone discards as many spares as a quick one, whether or not it has asked for a report.
- Spare tiles are discarded when room is needed, in the order that the drone listed them. Only
  `--discard-outdated` discards any sooner.
- If the pad time runs out while room is being made, the spares that weren't named yet are still held,
  and the LOAD that's never given uses no try. An order that's been given is still repeated if it's
  lost, and its DONE gets the verdict.
- An outdated copy of a needed tile is never discarded, even with `--discard-outdated`. It stays until
  its replacement has arrived, so a drone may still hold one on a leg that's uncovered.
- One revision of a tile is tried three times in a session, and then its legs are uncovered. A new
  revision gets three tries of its own.
- A tile whose file is missing, empty, unreadable or too large has no current copy, so its legs are
  uncovered even if the drone holds one. The log names one such file for each look at the folder.
- A server that's short of open files waits for one, however long that takes, and the pad time runs on.
  The wait uses no try, but a file that can't be read for a LOAD for any other reason does.
- A tile's file may be a symbolic link, but one whose path leaves the folder counts as unreadable, even
  if it comes back in. With `--tiles t`, that includes a link to `../t/v/a`.
- If a file or a link is renamed over a tile during a look, the look goes by the old one or the new.
  Rule 14 has one known gap: if a tile's link leads through another link, and that one is replaced
  twice within the microseconds of a look, the look can still find the tile unreadable.
- A tile that's revised while it's being sent is finished in the old revision, and then sent again.
- "Current" means when the server looked, which is after the drone's last order was done. A drone
  isn't called back for a revision that comes later.
- The verdict comes as soon as nothing more can be loaded. It doesn't wait for a missing tile.

### With `--discard-outdated`
- At a session's first DONE 0, the server looks at the file of each spare tile that the plan lists.
  Before any LOAD, it has every outdated copy among them discarded, even if there's room to spare.
  They go in the drone's order, 128 to a DISCARD, with the rest in the last.
- A copy is outdated if the server's differs from it in size or hash, even if the drone's is the
  newer, or the file is half written. If the server has no current copy, the drone's isn't outdated,
  and the log doesn't name that file.
- There's one look in a session, even if it found nothing and DONE 0 comes again. A spare that's
  revised after its file was looked at stays, unless its room is needed.
- The look uses pad time, and stops when that's up. If it's up by the end of the look, nothing is
  discarded. Otherwise all the discards are ordered, even if it runs out between two of them.
- A report that's made before the first DONE 0 counts these discards, from a look of its own.

### Checks
- A check is answered between the whole plan and DONE 0, and between a verdict and the next order.
  A plan that DONE 0 would get refused is refused at a check, and from then on.
- The server can't know that an order was lost, so it goes on ignoring checks. It's up to the drone to
  send its last DONE again, after 10 seconds.
- A check that has no session, as before the first part of the plan, gets REFUSED 1, as DONE does.
- Any check keeps its session alive, and the pad time runs on. The number 0 isn't a check.
- A higher number than any that was answered gets a new report, from a fresh look at every tile of
  the corridor. The latest number gets the same report, even after loading, and others get nothing.
- A report says what loading would do from here if no file changed, every transfer worked, and any
  pad time that's left were enough. If it's up when the look ends, nothing would be loaded or
  discarded.
- Each needed tile that would then have no current copy on the drone is a gap, on every leg that
  needs it: once if it's within the leg's own margin, and otherwise once for each spot that needs it.
- A gap's reason is the first that's true at that end: the server has no current copy, it wouldn't
  fit with every spare gone, its revision has been tried three times, or the pad time is up.
- A tile that's revised after a verdict, and could be loaded, counts as a load and not as a gap. A
  report never makes a drone ready.
- If a drone has said that it holds more than its capacity, its report goes by a load that's over
  within 10 seconds. A slower one may use its room differently.

### The log and the exit code
- The line for an uncovered verdict gives, for each reason that applies, how many distinct tiles
  have it, and one from the earliest leg that has any. A check logs no verdict.
- Once the pad time is up, a verdict doesn't wait for a look at the tiles that the drone lacks. Their
  reasons are found after it's sent, and are left out of the log if the server is stopped meanwhile.
  The session's next request waits for that, which takes under a second for 100,000 tiles.
- The exit code is 0 after SIGTERM, 2 for a bad option or folder, and 1 for any other failure.
