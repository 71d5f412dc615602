# Reviews

## 2027-01-07, a second review, at 9debc5a
**Three bugs found.** I ran the built server on loopback, against a drone written from PROTOCOL.md,
and looked where the review below didn't. Tiles are 100 m, and the margin is 10 m.

These three, and the two for the owner to decide, have since been fixed.

### Bugs, worst first
1. **After enough different tiles, a server with a memory limit stops answering for good.**
   - *Input:* `STET_MEMORY=128M`, and a map of 1,000 by 1,000 files of 1 byte (mine were hard links),
     all over 3 s old. Drones come one at a time. Drone y flies from tile (0, y) to (999, y), holds
     current copies of those 1,000 tiles, and says BYE after its verdict.
   - *Right answer:* READY for each. README.md only asks for memory for one tile for each drone
     that's loading, and NOTES.md says that under a limit just the sessions that don't fit end.
   - *What it did:* drones 0 to 745 were ready. Drone 746 got REFUSED 1, and the log had a panic, "the
     shared state can't grow". From then on even HELLO panicked and got no answer, also after 65 s of
     quiet. The process stayed up, so nothing would restart it. After a restart, that route got READY.
   - With 64M it stopped at drone 373. With no limit, it grew by 120 MB over the million tiles.
2. **Good tiles go on being discarded after the pad time is up, for a tile that's then not sent.**
   - *Input:* the route needs just (0, 0), of 400,000 bytes. The capacity is 400,000, and the drone
     holds 400 current spares of 1,000 bytes. It has 1 s of pad time, and takes 2 s over each DISCARD.
   - *Right answer:* DISCARD 1, and then UNCOVERED for DONE 1, with 272 spares left. NOTES.md says
     that "the verdict comes as soon as nothing more can be loaded", and that a current copy only goes
     to make room. Nothing can use that room by then. Its exception is only for outdated copies.
   - *What it did:* it gave new DISCARDs at 2, 4 and 6 s. At 8 s it gave the LOAD, answered the first
     ACK with TIME_UP, and said UNCOVERED. The drone left with no tiles. It's the same with the option.
   - With a tile of 16 MiB, 4,096 spares of 4 KiB, 2 s of pad time and 0.5 s for a DISCARD, 3,584
     current tiles were discarded after the time was up, and the verdict came 14 s late.
3. **Renaming a file over a tile that's a link can give a wrong verdict.** It's a narrow race.
   - *Input:* each `X_0.tile` is a link to `v/a`, inside the folder. Each in turn is revised as
     README.md says, by renaming a plain file into place, here with the same bytes. Meanwhile drones
     that hold a current copy of that one tile, and need no other, ask one after another.
   - *Right answer:* READY, since NOTES.md allows such links, and the tile is readable at every moment.
   - *What it did:* over 1,000 renames and 45,000 sessions, 42 drones got UNCOVERED. The log said
     "access is denied" and "no current copy".
   - With `--discard-outdated`, and an outdated copy of that tile as a spare, 39 drones in 36,000 got
     READY and kept it, with nothing in the log. That breaks rule 10 in NOTES.md.
   - I never saw it with a file over a file, a link over a link, or a link over a file.

### What else I tried, and found right
- 159,000 sessions of 16 drones at once, with tight storage, while tiles were revised and rolled back
  80 times a second. Every READY was true at some moment after its DONE, tile by tile. No needed tile
  was discarded, and no drone was overfilled. Three of them met bug 3.
- 60,000 sessions on the same tiles, with no growth in memory or open files. Forty drones with a
  16 MiB tile under a limit of 256M: 27 had to begin again, as NOTES.md says, and the server recovered.
- Inventories of 100,000 tiles with patterned or extreme numbers, beside a diagonal corridor of 90,000.
  Each session took under 2 s.
- IPv6, a port in use, bad options, odd names and paths for the folder, SIGTERM and SIGINT during a
  look, and a server that was paused for 33 s while loading.

### For the owner to decide
I saw each of these, and don't count them as bugs. The list in the review below still stands.
- **A server that's short of file descriptors grounds drones that have the right tiles.** With
  `ulimit -n 256`, 250 drones asked at once, each holding a different current tile of 2 MiB, and 11 got
  UNCOVERED. The log says to raise the limit, but README.md doesn't say how many are needed.
- **A late copy of DONE can leave a check unanswered.** After UNCOVERED, the missing file appeared, a
  copy of the last DONE arrived, and the LOAD that it earned was lost. CHECK then got nothing for the
  35 s that I repeated it, as PROTOCOL.md allows. Sending DONE again ended that.

## 2027-01-07, at 3fa9e80
**No bug found.** I ran the built server on loopback, against a drone written from PROTOCOL.md.

### What I tried
- About 11,500 drawn sessions, with and without `--discard-outdated`, against a separate model in
  exact arithmetic. They had grazed corners, the map's edges, tight storage, bad writes, revisions
  after a verdict, and lost and replayed datagrams. Verdicts, reports, gaps and the order of discards
  all agreed.
- The folder swapped by a link, by a rename, and by deleting it. Tiles that are pipes, folders, looped
  links or over 16 MiB. Tiles of 16 MiB, revised during and after their transfer.
- Empty and oversized datagrams, a stranger with a real token, a restart while loading, a slow drone
  against its report, and 40 drones at once with 20,000 spares each.
- Corridors of up to 99,000 tiles with no files, beside 100,000 spares. Each check or verdict took
  about a second at most.

### For the owner to decide
These could hurt a user, and I saw each one. The notes or the tests allow them, so I don't count them
as bugs. The worst are first. Unless it says otherwise, the route needs (0, 0) and (1, 0).

1. **A drone can be READY with a wrong tile, and nothing warns of it.**
   - With 400 of a file's 1,000 bytes written in place, the drone's good copy was replaced by those
     400. With `--discard-outdated`, a good spare was discarded for the same reason.
   - After a second write through one `mmap`, a drone with the old copy was READY, with no LOAD.
   - A drone held a corridor of 120 tiles of 16 MiB that the server hadn't hashed, and its pad time
     was up. The first tile was renamed into place 0.3 s after DONE 0. READY came 2.4 s after that.
2. **Anyone who can reach the port can keep every drone out,** and can read the tiles. With 64 plans
   from each of four addresses, a fifth address got REFUSED 2. It got in after 31 s of their silence.
   256 sessions that were each sent the LOAD of one 16 MiB tile took 4.2 GB.
3. **`--discard-outdated` can ground a drone that's short of time.** A drone with 1 s of pad time held
   120 current spares of 16 MiB, just after a restart, and lacked two tiles of 1 byte. The look used
   up the time, and it got UNCOVERED with no orders.
4. **`--discard-outdated` leaves an outdated copy of a needed tile that can't be replaced.** With a
   capacity of 1,500, a current (0, 0) of 1,000 bytes and an old (1, 0) of 500, whose file has 1,000,
   the drone got UNCOVERED and kept the old copy. This is NOTES.md's open question.
5. **`--discard-outdated` discards a spare that's newer than the server's file,** as it would be at a
   depot whose map is behind. The ticket asks for this.
6. **A current spare can go though there's room for it at the end.** The capacity is 3,000, and each
   file has 1,000 bytes. The drone holds a current (7, 7) and an old (1, 0) of 2,000. It's told to
   discard (7, 7), load (0, 0) and load (1, 0). Loading (1, 0) first would have saved the spare.
7. **A link to a file inside the folder is unreadable if its path goes outside on the way.** With
   `--tiles t`, a link `t/1_0.tile` to `../t/sub/1_0.tile` left its leg uncovered, and the log said
   "access is denied". So did a full path through another name for the folder.
8. **A report can be wrong for a slow drone that has said it holds more than its capacity.** The
   route needs (0, 0) to (3, 0), and the capacity is 100. The drone holds (1, 0) at 40 bytes, and has
   said that it stored (2, 0) as 100. The four files then become 70, 10, 10 and 60 bytes. The report
   gave 80 bytes and gaps on legs 0 and 1. At 6 s a load, it took 90 bytes, and leg 3 was uncovered.
