# Notes

## Open questions about the spec
- **Who names the emergency landing spots?** The spec doesn't say. Here they're part of the planned
  route, at least one for each leg, since only the drone knows where it would divert to.
- **Where does a path to a spot begin?** An emergency can come anywhere on a leg, so every straight
  path from any point of the leg counts, and not just those from its ends.
- **Where do tiles come from?** Here they're files in a folder, and the operator revises a tile by
  replacing its file. A copy is current if it has the same size and SHA-256 as that file.
- **Must drones sign in?** The spec asks for no sign-in, so there's none. Whoever can reach the port
  can read the tiles, and whoever can read a drone's traffic can forge the server's answers. Four
  addresses can also take all 256 sessions, and keep every drone out.
- **How fresh must "current" be?** The last survey looks at the tiles one by one, so a drone can be
  told that it's ready though a tile was revised after its look. That's usually under a second, but
  about a second more for each GB that has to be hashed, as when the whole map has just been copied
  in again. Surveying until nothing changes would narrow it, but hold up verdicts during an update.
- **Will tiles ever be written in place?** Here they have to be renamed into place. A file that's
  half written is sent as a revision, and its drone is ready. A write through `mmap` may leave the
  file's times alone, and then drones are ready with the old copy. Hashes that the map's publisher
  supplies would catch the first, and hashing every file for each verdict the second.
- **How much memory may it use?** Each session holds the tile that it's sending, so 256 drones with
  16 MiB tiles take 4.2 GB. Under a smaller limit, sessions that don't fit end, and their drones
  have to begin again. They could instead wait their turn, or share one copy of a tile.

## Rules that must always hold
1. No tile that the corridor touches is overlooked, even if it only touches at a corner.
2. A drone is told that it's ready only if it has a verified, current copy of every such tile.
3. A drone that isn't ready is told exactly which legs are uncovered.
4. A tile that's revised during loading is loaded again, if there's time and room.
5. A drone is never told to discard a tile that its route needs.
6. A drone is never sent a tile that it has no room for.
7. A lost, damaged, repeated, late or stranger's datagram never breaks any of these.

## Other rules
- Tiles are loaded leg by leg, so a drone that's short of time or room gets its earliest legs first.
- If a tile doesn't fit, outdated copies that are larger than their revisions are replaced first,
  whichever leg they're on, until it does.
- A tile that still can't fit is skipped, nothing is discarded for it, and later tiles are loaded.
- A transfer that fails is tried again at once.
- While later legs load, earlier tiles are checked for revisions every 10 seconds. If that check and
  its loads are slow, the next waits four times as long as they took.
- Spare tiles are discarded only when room is needed, in the order that the drone listed them.
- An outdated copy of a needed tile is never discarded. It stays until its replacement has arrived.
- One revision of a tile is tried three times in a session, and then its legs are uncovered. A new
  revision gets three tries of its own.
- A tile whose file is missing, empty, unreadable or too large has no current copy, so its legs are
  uncovered even if the drone holds one. The log names one such file for each look at the folder.
- A tile's file may be a symbolic link, but one that leads out of the folder counts as unreadable.
- A tile that's revised while it's being sent is finished in the old revision, and then sent again.
- "Current" means when the server looked, which is after the drone's last order was done. A drone
  isn't called back for a revision that comes later.
- The verdict comes as soon as nothing more can be loaded. It doesn't wait for a missing tile.
- The exit code is 0 after SIGTERM, 2 for a bad option or folder, and 1 for any other failure.
