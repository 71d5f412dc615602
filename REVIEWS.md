# Reviews

## 2027-01-07, at 3fa9e80
**No bug found.** I ran the built server on loopback, against a drone written from PROTOCOL.md.

### What I tried
- About 11,500 drawn sessions, with and without `--discard-outdated`, against a separate model in
  exact arithmetic. They had grazed corners, the map's edges, tight storage, bad writes, revisions
  after a verdict, and lost and replayed datagrams. Verdicts, reports, gaps and the order of discards
  all agreed.
- The folder swapped by a link, by a rename, and by deleting it. Tiles that are pipes, folders, looped
  links or over 16 MiB. Tiles of 16 MiB, revised during and after their transfer.
- Empty and oversized datagrams, a stranger with a real token, a restart while loading, a slow drone
  against its report, and 40 drones at once with 20,000 spares each.
- Corridors of up to 99,000 tiles with no files, beside 100,000 spares. Each check or verdict took
  about a second at most.

### For the owner to decide
These could hurt a user, and I saw each one. The notes or the tests allow them, so I don't count them
as bugs. The worst are first. Unless it says otherwise, the route needs (0, 0) and (1, 0).

1. **A drone can be READY with a wrong tile, and nothing warns of it.**
   - With 400 of a file's 1,000 bytes written in place, the drone's good copy was replaced by those
     400. With `--discard-outdated`, a good spare was discarded for the same reason.
   - After a second write through one `mmap`, a drone with the old copy was READY, with no LOAD.
   - A drone held a corridor of 120 tiles of 16 MiB that the server hadn't hashed, and its pad time
     was up. The first tile was renamed into place 0.3 s after DONE 0. READY came 2.4 s after that.
2. **Anyone who can reach the port can keep every drone out,** and can read the tiles. With 64 plans
   from each of four addresses, a fifth address got REFUSED 2. It got in after 31 s of their silence.
   256 sessions that were each sent the LOAD of one 16 MiB tile took 4.2 GB.
3. **`--discard-outdated` can ground a drone that's short of time.** A drone with 1 s of pad time held
   120 current spares of 16 MiB, just after a restart, and lacked two tiles of 1 byte. The look used
   up the time, and it got UNCOVERED with no orders.
4. **`--discard-outdated` leaves an outdated copy of a needed tile that can't be replaced.** With a
   capacity of 1,500, a current (0, 0) of 1,000 bytes and an old (1, 0) of 500, whose file has 1,000,
   the drone got UNCOVERED and kept the old copy. This is NOTES.md's open question.
5. **`--discard-outdated` discards a spare that's newer than the server's file,** as it would be at a
   depot whose map is behind. The ticket asks for this.
6. **A current spare can go though there's room for it at the end.** The capacity is 3,000, and each
   file has 1,000 bytes. The drone holds a current (7, 7) and an old (1, 0) of 2,000. It's told to
   discard (7, 7), load (0, 0) and load (1, 0). Loading (1, 0) first would have saved the spare.
7. **A link to a file inside the folder is unreadable if its path goes outside on the way.** With
   `--tiles t`, a link `t/1_0.tile` to `../t/sub/1_0.tile` left its leg uncovered, and the log said
   "access is denied". So did a full path through another name for the folder.
8. **A report can be wrong for a slow drone that has said it holds more than its capacity.** The
   route needs (0, 0) to (3, 0), and the capacity is 100. The drone holds (1, 0) at 40 bytes, and has
   said that it stored (2, 0) as 100. The four files then become 70, 10, 10 and 60 bytes. The report
   gave 80 bytes and gaps on legs 0 and 1. At 6 s a load, it took 90 bytes, and leg 3 was uncovered.
